// Checks that finding a suggestion costs about as much as the changed pipeline, or a run without
// the filter, when joins and duplicate removals follow it.

import whynot { Pipeline, Record, Report, Step, Tables, int }
import ./measuring { cpu_ms, is_within, peak_mb }
import ./writing { at_least, deduplicate, join, numbers }

data Question { sources: Tables, steps: List<Step>, expected: Record }

data TooCostly {}

// The filter is the first step.
fn ask(what: Str, question: Question) -> Report {
  pipeline = Pipeline { from: "customers", steps: question.steps }
  started = cpu_ms()
  answer = whynot.explain(question.sources, pipeline, question.expected)
  answered = cpu_ms()
  :lost(report) = answer else panic("the row should be lost")

  _ = whynot.run(question.sources, pipeline)
  _ = whynot.run(question.sources, Pipeline { ..pipeline, steps: pipeline.steps[1..] })
  if report.suggestions is [only] { _ = whynot.run(question.sources, only.applied_to(pipeline)) }

  if not is_within(what, answered - started, 20 * (cpu_ms() - answered) + 100, "ms") {
    fail TooCostly {}
  }

  report
}

const histories: List<Text> = ["orders", "visits", "emails", "payments"]

// Exports each customer's latest record in each table.
fn latest_records(each: Size) -> Question {
  var sources = Tables(), steps: List<Step> = [at_least("spend", 100)]
  sources["customers"] = numbers(["id", "spend"], 2, id => [id, if id == 0 { 250 } else { 80 }])
  for name in histories {
    sources[name] = numbers(["customer", "{name}_no"], 2 * each, at => [at / each, at % each])
    steps.append([join(name, "id", "customer"), deduplicate("id", :last)])
  }

  Question { sources, steps, expected: Map.of_pairs([("id", int(1))]) }
}

fn a_change_that_works_is_cheap(each: Size) -> Bool {
  what = "the latest of {each} records"
  report = ask(what, latest_records(each))
  is_within(what, peak_mb(), 100, "MB")
    and report.losses.map(loss => loss.step) == [0]
    and report.suggestions is [only]
    and only.replacement == at_least("spend", 80)
    and (only.expected_rows, only.other_rows, only.displaced_rows) == (1, 0, 0)
}

// The last ten customers are on plan 1. Each region has a quarter of the offers.
fn shop(size: Size) -> Tables {
  Map.of_pairs([
    (
      "customers",
      numbers(["id", "spend", "age", "region", "plan"], size, id => {
        [id, id, id, id % 4, if id >= size - 10 { 1 } else { 0 }]
      }),
    ),
    ("offers", numbers(["offer", "region"], size, offer => [offer, offer % 4])),
  ])
}

fn changes_that_fail_are_cheap(size: Size) -> Bool {
  steps = [
    at_least("spend", size - 10),
    deduplicate("region", :last),
    join("offers", "region", "region"),
    at_least("age", size - 10),
  ]
  question = Question { sources: shop(size), steps, expected: Map.of_pairs([("plan", int(0))]) }
  report = ask("{size} customers", question)
  report.losses.map(loss => loss.step) == List.filled(size - 10, Size(0))
    and report.suggestions.is_empty()
}

// Small questions come first, so that a cost which multiplies fails before it fills the memory.
fn main() -> u8 {
  passed = a_change_that_works_is_cheap(25)
    and a_change_that_works_is_cheap(100)
    and changes_that_fail_are_cheap(4000)
    and changes_that_fail_are_cheap(64_000)
  if passed { 0 } else { 1 }
}
