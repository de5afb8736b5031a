// Checks that asking in full costs the ordinary question and a few more runs, when the lost rows
// are duplicates of rows that have many partners.

import json
import random { Rng }
import whynot {
  Condition, Keep, Overwrite, Pipeline, Record, Report, Step, Table, Tables, Value, int,
}
import ./checking { check_answer, report_of }
import ./drawing { one }
import ./measuring { check_limit, cpu_ms }
import ./writing { at_least, deduplicate, join, numbers }

// Asks about the customers in Hull.
fn ask(what: Str, sources: Tables, steps: [Step]) -> Report {
  pipeline = Pipeline { from: "customers", steps }
  expected: Record = Map.of_pairs([("town", :text("Hull"))])
  started = cpu_ms()
  _ = whynot.explain(sources, pipeline, expected)
  _ = whynot.run(sources, pipeline)
  asked = cpu_ms()
  answer = whynot.explain_in_full(sources, pipeline, expected)
  check_limit(what, cpu_ms() - asked, 15 * (asked - started) + 100, "ms")
  report_of(answer)
}

// The walk-in account has most of the orders, and like the guests it has no email.
fn guests_cost_little(guests: Size) {
  customers: List<List<Value>> = List.filled_by(guests + 1, id => if id == 0 {
    [int(0), :null, int(5000), :text("York")]
  } else {
    [int(id), :null, int(50), :text("Hull")]
  })

  sources: Tables = Map.of_pairs([
    ("customers", Table.new(["id", "email", "spend", "town"], customers)),
    ("orders", numbers(["order", "customer"], 5 * guests, at => [at, max(at + 1 - 4 * guests, 0)])),
  ])
  steps = [
    at_least("spend", 100),
    deduplicate("email", :last),
    join("orders", "id", "customer"),
    deduplicate("id", :last),
  ]
  report = ask("{guests} guests", sources, steps)
  is_right = report.losses.map(loss => loss.step) == List.filled(guests, Size(0))
    and report.routes is some(routes)
    and routes.size == guests
    and routes.flat_map(route => route.obstacles) == report.losses
    and report.suggestions is [only]
    and only.replacement == at_least("spend", 50)
    and (only.expected_rows, only.other_rows, only.displaced_rows) == (1, 0, 1)
  check_answer("{guests} guests", is_right)
}

const accounts = 4

// A few accounts have most of the orders and visits, and come before or after the guests. A guest's
// email and phone are each an account's, another guest's or her own, in no order. The last account
// is a duplicate of the one before it, so displacing that one can bring it back.
fn drawn_shop(edit rng: Rng, guests: Size) -> Tables {
  contacts =
    List.filled_by(2 * guests, at => one(edit rng, [rng.below(accounts), 9 + at / 8, -1 - at]))
  var customers: List<List<Value>> = List.filled_by(accounts + guests, id => if id < accounts {
    [int(id), int(id), int(min(id, accounts - 2)), int(5000), int(1), :text("York")]
  } else {
    at = 2 * (id - accounts)
    [int(id), int(contacts[at]), int(contacts[at + 1]), int(50), int(rng.below(2)), :text("Hull")]
  })

  if rng.below(2) == 0 { customers.reverse() }
  var sources = Tables()
  sources["customers"] = Table.new(["id", "email", "phone", "spend", "active", "town"], customers)
  for name in ["order", "visit"] {
    sources["{name}s"] = numbers([copy name, "customer", "{name}_day"], 5 * guests, at => {
      [at, if at < guests { accounts + at } else { at % accounts }, at / accounts % 300]
    })
  }

  sources
}

// Duplicates are removed before and after the orders are joined, by keys that a guest's orders may
// or may not share with an account's.
fn drawn_steps(edit rng: Rng) -> List<Step> {
  inactive = Condition { column: "active", test: :equals(int(0)) }
  obstacles: List<List<Step>> = [
    [],
    [at_least("active", 1)],
    [:overwrite(Overwrite { column: "town", to: :value(:null), when: inactive })],
    [:overwrite(Overwrite { column: "email", to: :column("phone"), when: inactive })],
  ]
  var steps = [at_least("spend", 100)] + one(edit rng, obstacles)
  steps.push(deduplicate("email", one(edit rng, Keep.all)))
  if rng.below(2) == 0 { steps.push(deduplicate("phone", one(edit rng, Keep.all))) }
  steps.push(join("orders", "id", "customer", one(edit rng, [:inner, :left])))
  keys: List<Text> = ["id", "order", "order_day", "email"]
  for _ in 0..1 + rng.below(2) {
    steps.push(deduplicate(one(edit rng, keys), one(edit rng, Keep.all)))
  }

  if rng.below(2) == 0 {
    steps.append([deduplicate("id", :last), join("visits", "id", "customer")])
    steps.push(deduplicate(if rng.below(2) == 0 { "id" } else { "visit_day" }, :last))
  }

  steps
}

fn any_displaced_rows_cost_little(guests: Size) {
  for seed in 0..100 {
    var rng = random.new(u64(seed))
    sources = drawn_shop(edit rng, guests)
    steps = drawn_steps(edit rng)
    _ = ask("seed {seed}: {json.encode(Pipeline { from: "customers", steps })}", sources, steps)
  }
}

// The small shop comes first, so that a cost which multiplies fails quickly.
fn main() {
  guests_cost_little(500)
  guests_cost_little(5000)
  any_displaced_rows_cost_little(2000)
}
