// Checks that a question costs about as much as a yardstick of the same size. It compares CPU
// times, so that a slow or busy machine gives the same verdict.

import json
import unix
import whynot {
  Answer, Condition, Deduplicate, Keep, Pipeline, Record, Step, Table, Tables, Test, Value, int,
}

// The ten customers who spend the most are on the gold plan, and the rest are on the basic one.
fn shop(size: Size) -> Tables {
  customers: List<List<Value>> = List.filled_by(size, id => {
    [int(id), int(id), int(id % 2), :text(if id >= size - 10 { "gold" } else { "basic" })]
  })

  Map.of_pairs([("customers", Table.new(["id", "spend", "region", "plan"], customers))])
}

fn filter(column: Str, test: Test) -> Step { :filter(Condition { column, test }) }

fn deduplicate(column: Str, keep: Keep) -> Step {
  :deduplicate(Deduplicate { key: [column], keep })
}

fn cpu_ms() -> Int {
  :ok(user, system, _) = Process.resource_usage() else panic("a process can measure itself")
  (user + system) / 1000
}

data Timed { answer: Answer, ms: Int }

fn ask(sources: Tables, steps: [Step], expected: Str) -> Timed {
  pipeline = Pipeline { from: "customers", steps }
  started = cpu_ms()
  answer = whynot.explain(sources, pipeline, json.decode<Record>(expected))
  Timed { answer, ms: cpu_ms() - started }
}

fn is_within(what: Str, ms: Int, limit: Int) -> Bool {
  if ms > limit {
    Log.line("{what} took {ms} ms, and should take at most {limit}")
  }

  ms <= limit
}

fn keeping_last_costs_what_keeping_first_does() -> Bool {
  sources = shop(600_000)
  listed = filter("id", :one_of([int(599_999)]))
  first = ask(sources, [listed, deduplicate("region", :first)], `{"plan": "basic"}`)
  last = ask(sources, [listed, deduplicate("region", :last)], `{"plan": "basic"}`)
  is_within("keeping the last", last.ms, 3 * first.ms)
    and last.answer is :lost(report)
    and report.suggestions.map(it => it.replacement)
      == [filter("id", :one_of([int(599_999), int(0)]))]
}

fn main() -> u8 {
  results = [keeping_last_costs_what_keeping_first_does()]
  if results.has(false) { Log.line("passed: {results}") }
  if results.has(false) { 1 } else { 0 }
}
