// Checks that finding the losses costs a few runs, when a filter guards a many-to-many join.

import whynot { Condition, JoinKind, Step }
import ./measuring { costs_a_few_runs }
import ./shops { shop }
import ./writing { join }

// No change is suggested for this kind of filter, so all of the time goes on finding the losses.
fn only_gold() -> Step {
  :filter_any([Condition { column: "plan", test: :equals(:text("gold")) }])
}

fn filtered_rows_are_not_joined() {
  steps = [only_gold(), join("offers", "region", "region"), join("accounts", "id", "id")]
  costs_a_few_runs(shop(24_000), steps, `{"plan": "basic", "kind": 1, "team": 0}`)
}

// Whichever tables the description draws on, and whether it picks out one record or many.
fn any_losses_cost_a_few_runs() {
  sources = shop(24_000)
  for kind in [JoinKind.inner, :left] {
    steps = [
      only_gold(),
      join("offers", "region", "region", kind),
      join("accounts", "id", "id", kind),
    ]
    for of_offer in ["", `, "kind": 1`, `, "offer": 23999`, `, "offer": null`] {
      if kind == :inner and of_offer.ends_with("null") { continue }
      for of_account in ["", `, "team": 0`, `, "team": 0, "id": 11`] {
        expected = `{"plan": "basic"` + of_offer + of_account + "}"
        costs_a_few_runs(sources, steps, expected)
      }
    }
  }
}

fn main() {
  filtered_rows_are_not_joined()
  any_losses_cost_a_few_runs()
}
