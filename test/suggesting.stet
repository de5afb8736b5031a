// Checks that finding a suggestion costs about as much as the changed pipeline, or a run without
// the filter, whichever joins and duplicate removals follow it.

import json
import random { Rng }
import whynot { Condition, Keep, Overwrite, Pipeline, Report, Step, Table, Tables, Value, int }
import ./checking { check_answer, report_of }
import ./drawing { one }
import ./measuring { check_limit, costs_a_few_runs, cpu_ms, peak_mb, timed }
import ./shops { shop }
import ./writing { at_least, deduplicate, filter, join, numbers }

// The limit is set by runs of the pipeline as it is, as it's changed, and without the filter, which
// is its first step.
fn ask(sources: Tables, steps: [Step], expected: Str) -> Report {
  asked = timed(sources, steps, expected)
  report = report_of(asked.answer)

  pipeline = Pipeline { from: "customers", steps }
  started = cpu_ms()
  _ = whynot.run(sources, pipeline)
  _ = whynot.run(sources, Pipeline { from: "customers", steps: steps[1..] })
  for found in report.suggestions { _ = whynot.run(sources, found.applied_to(copy pipeline)) }
  limit = 20 * (cpu_ms() - started) + 100
  check_limit("{expected} in {json.encode(pipeline)}", asked.ms, limit, "ms")
  report
}

const histories: List<Text> = ["orders", "visits", "emails", "payments"]

// Exports each customer's latest record in each table.
fn a_change_that_works_is_cheap(each: Size) {
  var sources = Tables(), steps: List<Step> = [at_least("spend", 100)]
  sources["customers"] = numbers(["id", "spend"], 2, id => [id, if id == 0 { 250 } else { 80 }])
  for name in histories {
    sources[name] = numbers(["customer", "{name}_no"], 2 * each, at => [at / each, at % each])
    steps.append([join(name, "id", "customer"), deduplicate("id", :last)])
  }

  before = peak_mb()
  report = ask(sources, steps, `{"id": 1}`)
  what = "the latest of {each} records"
  check_limit(what, peak_mb() - before, 100, "MB")
  is_right = report.losses.map(loss => loss.step) == [0]
    and report.suggestions is [only]
    and only.replacement == at_least("spend", 80)
    and (only.expected_rows, only.other_rows, only.displaced_rows) == (1, 0, 0)
  check_answer(what, is_right)
}

fn top_ten(size: Size) -> Step { at_least("spend", size - 10) }

fn a_small_change_is_cheap_to_find() {
  costs_a_few_runs(
    shop(4000),
    [top_ten(4000), join("offers", "region", "region")],
    `{"plan": "basic"}`,
  )
}

// With each kind of change, whether the smallest one works or a later step stops them all.
fn any_suggestion_costs_a_few_runs() {
  sources = shop(3000)
  listed = filter("id", :one_of(List.filled_by(10, at => int(2990 + at))))
  gold = filter("plan", :equals(:text("gold")))
  endings: List<List<Step>> = [
    [],
    [gold],
    [filter("offer", :below(int(9)))],
    [filter("kind", :equals(int(0)))],
    [join("accounts", "id", "id")],
    [deduplicate("id", :last)],
    [deduplicate("offer", :first)],
    [deduplicate("id", :first), gold],
  ]

  for first in [top_ten(3000), listed] {
    for ending in endings {
      for expected in [`{"plan": "basic"}`, `{"plan": "basic", "kind": 2}`] {
        steps = [first, join("offers", "region", "region")] + copy ending
        costs_a_few_runs(sources, steps, expected)
      }
    }
  }
}

// The gold customers come last and so win every offer, which only trying each change can show. The
// two million pairs mustn't be held at once.
fn changes_that_all_fail_need_little_memory() {
  steps = [top_ten(3000), join("offers", "region", "region"), deduplicate("offer", :last)]
  report = report_of(timed(shop(3000), steps, `{"plan": "basic"}`).answer)
  check_limit("trying every change", peak_mb(), 200, "MB")
  check_answer("trying every change", report.suggestions.is_empty())
}

fn keeping_last_costs_what_keeping_first_does() {
  rows: List<List<Value>> = List.filled_by(600_000, id => {
    [int(id), int(id % 2), int(id), :text(if id >= 599_990 { "gold" } else { "basic" })]
  })

  var sources = Tables()
  sources["customers"] = Table.new(["id", "region", "spend", "plan"], rows)
  listed = filter("id", :one_of([int(599_999)]))
  first = timed(sources, [listed, deduplicate("region", :first)], `{"plan": "basic"}`)
  last = timed(sources, [listed, deduplicate("region", :last)], `{"plan": "basic"}`)
  check_limit("keeping the last", last.ms, 3 * first.ms, "ms")
  offered = report_of(last.answer).suggestions.map(it => it.replacement)
  check_answer("keeping the last", offered == [filter("id", :one_of([int(599_999), int(0)]))])
}

fn changes_that_fail_are_cheap(size: Size) {
  steps = [
    top_ten(size),
    deduplicate("region", :last),
    join("offers", "region", "region"),
    at_least("age", size - 10),
  ]
  report = ask(shop(size), steps, `{"plan": "basic"}`)
  is_right = report.losses.map(loss => loss.step) == List.filled(size - 10, Size(0))
    and report.suggestions.is_empty()
  check_answer("changes that fail", is_right)
}

// Adds tables that have one record for a customer or an offer, and some that have many.
fn with_details(take sources: Tables, size: Size) -> Tables {
  sources["prices"] = numbers(["offer", "price"], size, offer => [offer, offer % 100])
  sources["opted_out"] = numbers(["id"], size - 10, id => [id])
  for name in histories {
    sources[name] = numbers(["region", "{name}_no"], 4 * 30, at => [at % 4, at / 4])
    sources["{name}_notes"] = numbers(["no", "{name}_note"], 30, no => [no, no])
  }

  sources
}

// Steps that only look at the customer, most of which stop every candidate or nearly so.
fn about_customers(size: Size) -> List<List<Step>> {
  young = Condition { column: "age", test: :below(int(size - 10)) }
  [
    [at_least("age", size - 10)],
    [filter("age", :below(int(5)))],
    [join("opted_out", "id", "id", :anti)],
    [join("accounts", "id", "id"), at_least("team", 2)],
    [:overwrite(Overwrite { column: "plan", to: :value(:text("closed")), when: young })],
    [deduplicate("id", :first)],
    [deduplicate("id", :last)],
  ]
}

fn about_offers(size: Size) -> List<List<Step>> {
  old_or_rare = [
    Condition { column: "age", test: :at_least(int(size - 10)) },
    Condition { column: "offer", test: :below(int(0)) },
  ]
  [
    [filter("offer", :below(int(9)))],
    [at_least("offer", size / 2)],
    [at_least("kind", 3)],
    [:filter_any(old_or_rare)],
    [deduplicate("kind", :first)],
    [deduplicate("kind", :last)],
  ]
}

// Only the removal of duplicates keeps the offers' join small. If it keeps the first row, each
// change to a bound gives the region to a different customer.
fn with_offers(edit rng: Rng, size: Size) -> List<Step> {
  keep = one(edit rng, Keep.all)
  var choices = about_customers(size) + about_offers(size)
  if keep == :last {
    choices.push([join("prices", "offer", "offer"), at_least("price", 100)])
    choices.push([deduplicate("offer", one(edit rng, Keep.all))])
  }

  rng.shuffle(edit choices)
  [deduplicate("region", keep), join("offers", "region", "region")]
    + choices[..rng.below(4)].flat_map(steps => steps)
}

// Each join is undone by a removal, and the last steps may look at all of the joined records.
fn with_histories(edit rng: Rng, size: Size) -> List<Step> {
  var steps = List<Step>()
  for name in histories {
    steps.push(join(name, "region", "region"))
    steps.push(
      deduplicate(if rng.below(2) == 0 { "id" } else { "region" }, one(edit rng, Keep.all))
    )
  }

  suffix = one(edit rng, ["_no", "_note"])
  if suffix == "_note" {
    steps.append(histories.map(name => join("{name}_notes", "{name}_no", "no")))
  }

  bound = int(one(edit rng, [0, 29, 30]))
  conditions = histories.map(name => Condition { column: name + suffix, test: :at_least(bound) })
  endings: List<List<Step>> =
    [[:filter_any(conditions)], conditions.map(it => :filter(it))] + about_customers(size)
  steps + one(edit rng, endings)
}

// Whichever steps follow the filter, and whether the first change works, a later one or none.
fn any_later_steps_are_cheap(size: Size) {
  sources = with_details(shop(size), size)
  listed = filter("id", :one_of(List.filled_by(10, at => int(size - 10 + at))))
  for seed in 0..200 {
    var rng = random.new(u64(seed))
    first: List<Step> = [one(edit rng, [top_ten(size), copy listed])]
    if rng.below(4) == 0 {
      _ = ask(sources, first + with_histories(edit rng, size), `{"plan": "basic"}`)
    } else {
      expected = if rng.below(2) == 0 {
        `{"plan": "basic"}`
      } else {
        `{"plan": "basic", "kind": 1}`
      }

      _ = ask(sources, first + with_offers(edit rng, size), expected)
    }
  }
}

// Each change gives a region's offers to a different customer, and the last removal keeps them all.
// Half of the customers pass, so the changes let few rows past for each that's already there.
fn only_promising_changes_are_tried(size: Size) {
  sources = shop(size)
  steps = [
    at_least("spend", size / 2),
    deduplicate("region", :first),
    join("offers", "region", "region"),
    deduplicate("offer", :last),
  ]
  var found = List<List<Step>>()
  for age in [size / 2, 5, 0] {
    report = ask(sources, steps[..] + [filter("age", :below(int(age)))], `{"plan": "basic"}`)
    found.push(report.suggestions.filter(it => it.step == 0).map(it => it.replacement))
  }

  is_right = found == [[at_least("spend", size / 2 - 1)], [at_least("spend", 4)], []]
  check_answer("promising changes", is_right)
}

// The checks of memory come first, since they read the process's peak. Small questions come before
// large ones, so that a cost which multiplies fails before it fills the memory.
fn main() {
  a_change_that_works_is_cheap(25)
  a_change_that_works_is_cheap(100)
  changes_that_all_fail_need_little_memory()
  a_small_change_is_cheap_to_find()
  any_suggestion_costs_a_few_runs()
  changes_that_fail_are_cheap(4000)
  only_promising_changes_are_tried(4000)
  changes_that_fail_are_cheap(64_000)
  any_later_steps_are_cheap(3000)
  keeping_last_costs_what_keeping_first_does()
}
