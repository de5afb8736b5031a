// Checks that a question costs about as much as a yardstick of the same size. It compares CPU
// times, so that a slow or busy machine gives the same verdict.

import json
import whynot { Answer, Condition, JoinKind, Pipeline, Record, Step, Table, Tables, Value, int }
import ./checking { check_answer, report_of }
import ./measuring { check_limit, cpu_ms, peak_mb }
import ./writing { at_least, deduplicate, filter, join }

// The ten customers who spend the most are on the gold plan, and the rest are on the basic one.
fn customers(size: Size, regions: Size) -> Table {
  rows: List<List<Value>> = List.filled_by(size, id => {
    [int(id), int(id % regions), int(id), :text(if id >= size - 10 { "gold" } else { "basic" })]
  })

  Table.new(["id", "region", "spend", "plan"], rows)
}

// Each customer has a quarter of the offers, so only a pipeline that filters first can join them.
fn shop(size: Size) -> Tables {
  offers: List<List<Value>> = List.filled_by(size, id => [int(id), int(id % 4), int(id % 3)])
  accounts: List<List<Value>> = List.filled_by(size, id => [int(id), int(id / 4 % 2)])
  Map.of_pairs([
    ("customers", customers(size, 4)),
    ("offers", Table.new(["offer", "region", "kind"], offers)),
    ("accounts", Table.new(["id", "team"], accounts)),
  ])
}

data Timed { answer: Answer, ms: Int }

fn ask(sources: Tables, steps: [Step], expected: Str) -> Timed {
  pipeline = Pipeline { from: "customers", steps }
  started = cpu_ms()
  answer = whynot.explain(sources, pipeline, json.decode<Record>(expected))
  Timed { answer, ms: cpu_ms() - started }
}

// The yardstick is a run of the pipeline that's asked about.
fn costs_a_few_runs(sources: Tables, steps: [Step], expected: Str) {
  pipeline = Pipeline { from: "customers", steps }
  started = cpu_ms()
  _ = whynot.run(sources, pipeline)
  limit = 30 * (cpu_ms() - started) + 100
  asked = ask(sources, steps, expected)
  what = "{expected} in {json.encode(pipeline)}"
  check_limit(what, asked.ms, limit, "ms")
  check_answer(what, asked.answer is :lost(_))
}

// No change is suggested for this kind of filter, so all of the time goes on finding the losses.
fn only_gold() -> Step {
  :filter_any([Condition { column: "plan", test: :equals(:text("gold")) }])
}

fn filtered_rows_are_not_joined() {
  steps = [only_gold(), join("offers", "region", "region"), join("accounts", "id", "id")]
  costs_a_few_runs(shop(24_000), steps, `{"plan": "basic", "kind": 1, "team": 0}`)
}

// Whichever tables the description draws on, and whether it picks out one record or many.
fn any_losses_cost_a_few_runs() {
  sources = shop(24_000)
  for kind in [JoinKind.inner, :left] {
    steps = [
      only_gold(),
      join("offers", "region", "region", kind),
      join("accounts", "id", "id", kind),
    ]
    for of_offer in ["", `, "kind": 1`, `, "offer": 23999`, `, "offer": null`] {
      if kind == :inner and of_offer.ends_with("null") { continue }
      for of_account in ["", `, "team": 0`, `, "team": 0, "id": 11`] {
        expected = `{"plan": "basic"` + of_offer + of_account + "}"
        costs_a_few_runs(sources, steps, expected)
      }
    }
  }
}

fn top_ten(size: Size) -> Step { at_least("spend", size - 10) }

fn a_small_change_is_cheap_to_find() {
  costs_a_few_runs(
    shop(4000),
    [top_ten(4000), join("offers", "region", "region")],
    `{"plan": "basic"}`,
  )
}

// With each kind of change, whether the smallest one works or a later step stops them all.
fn any_suggestion_costs_a_few_runs() {
  sources = shop(3000)
  listed = filter("id", :one_of(List.filled_by(10, at => int(2990 + at))))
  gold = filter("plan", :equals(:text("gold")))
  endings: List<List<Step>> = [
    [],
    [gold],
    [filter("offer", :below(int(9)))],
    [filter("kind", :equals(int(0)))],
    [join("accounts", "id", "id")],
    [deduplicate("id", :last)],
    [deduplicate("offer", :first)],
    [deduplicate("id", :first), gold],
  ]

  for first in [top_ten(3000), listed] {
    for ending in endings {
      for expected in [`{"plan": "basic"}`, `{"plan": "basic", "kind": 2}`] {
        steps = [first, join("offers", "region", "region")] + copy ending
        costs_a_few_runs(sources, steps, expected)
      }
    }
  }
}

// The gold customers come last and so win every offer, which only trying each change can show. The
// two million pairs mustn't be held at once. This has to run first, as it reads the process's peak.
fn changes_that_all_fail_need_little_memory() {
  steps = [top_ten(3000), join("offers", "region", "region"), deduplicate("offer", :last)]
  report = report_of(ask(shop(3000), steps, `{"plan": "basic"}`).answer)
  check_limit("trying every change", peak_mb(), 200, "MB")
  check_answer("trying every change", report.suggestions.is_empty())
}

fn keeping_last_costs_what_keeping_first_does() {
  sources: Tables = Map.of_pairs([("customers", customers(600_000, 2))])
  listed = filter("id", :one_of([int(599_999)]))
  first = ask(sources, [listed, deduplicate("region", :first)], `{"plan": "basic"}`)
  last = ask(sources, [listed, deduplicate("region", :last)], `{"plan": "basic"}`)
  check_limit("keeping the last", last.ms, 3 * first.ms, "ms")
  offered = report_of(last.answer).suggestions.map(it => it.replacement)
  check_answer("keeping the last", offered == [filter("id", :one_of([int(599_999), int(0)]))])
}

fn main() {
  changes_that_all_fail_need_little_memory()
  keeping_last_costs_what_keeping_first_does()
  filtered_rows_are_not_joined()
  any_losses_cost_a_few_runs()
  a_small_change_is_cheap_to_find()
  any_suggestion_costs_a_few_runs()
}
