// Checks that asking in full costs the ordinary question and a few more runs, when the lost rows
// are duplicates of rows that have many partners.

import whynot { Pipeline, Record, Report, Step, Table, Tables, Value, int }
import ./measuring { cpu_ms, is_within }
import ./writing { at_least, deduplicate, join, numbers }

data TooCostly {}

// Asks about the customers in Hull.
fn ask(what: Str, sources: Tables, steps: [Step]) -> Report {
  pipeline = Pipeline { from: "customers", steps }
  expected: Record = Map.of_pairs([("town", :text("Hull"))])
  started = cpu_ms()
  _ = whynot.explain(sources, pipeline, expected)
  _ = whynot.run(sources, pipeline)
  asked = cpu_ms()
  answer = whynot.explain_in_full(sources, pipeline, expected)
  if not is_within(what, cpu_ms() - asked, 15 * (asked - started) + 100, "ms") { fail TooCostly {} }
  :lost(report) = answer else panic("the row should be lost")
  report
}

// The walk-in account has most of the orders, and like the guests it has no email.
fn guests_cost_little(guests: Size) -> Bool {
  customers: List<List<Value>> = List.filled_by(guests + 1, id => if id == 0 {
    [int(0), :null, int(5000), :text("York")]
  } else {
    [int(id), :null, int(50), :text("Hull")]
  })

  sources: Tables = Map.of_pairs([
    ("customers", Table.new(["id", "email", "spend", "town"], customers)),
    ("orders", numbers(["order", "customer"], 5 * guests, at => [at, max(at + 1 - 4 * guests, 0)])),
  ])
  steps = [
    at_least("spend", 100),
    deduplicate("email", :last),
    join("orders", "id", "customer"),
    deduplicate("id", :last),
  ]
  report = ask("{guests} guests", sources, steps)
  report.losses.map(loss => loss.step) == List.filled(guests, Size(0))
    and report.routes is some(routes)
    and routes.size == guests
    and routes.flat_map(route => route.obstacles) == report.losses
    and report.suggestions is [only]
    and only.replacement == at_least("spend", 50)
    and (only.expected_rows, only.other_rows, only.displaced_rows) == (1, 0, 1)
}

// The small shop comes first, so that a cost which multiplies fails quickly.
fn main() -> u8 {
  if guests_cost_little(500) and guests_cost_little(5000) { 0 } else { 1 }
}
