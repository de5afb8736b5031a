// Checks that steps which have no bearing on a join don't multiply the cost of its table. This
// measures the process's peak memory, so it's a script of its own.

import json
import whynot { Condition, Overwrite, Pipeline, Record, Step, Table, Tables, Value, int }
import ./measuring { cpu_ms, is_within, peak_mb }
import ./writing { at_least, join }

const spare_columns = 100

fn tables(postcodes: Size) -> Tables {
  columns: List<Text> = ["name", "postcode", "spend"]
  customers: List<List<Value>> = List.filled_by(100, at => {
    own: List<Value> = [:text("n{at}"), :text("P{at}"), int(if at == 1 { 50 } else { 200 })]
    own + List.filled(spare_columns, Value.text("N/A"))
  })

  places: List<List<Value>> = List.filled_by(postcodes, at => {
    [:text("P{at}"), :text(if at % 10 == 0 { "Wales" } else { "England" })]
  })

  Map.of_pairs([
    ("customers", Table.new(columns + List.filled_by(spare_columns, at => "c{at}"), customers)),
    ("postcodes", Table.new(["postcode", "country"], places)),
  ])
}

fn cleaning(column: Str) -> Step {
  when = Condition { column, test: :equals(:text("N/A")) }
  :overwrite(Overwrite { column, to: :value(:null), when })
}

data Cost { ms: Int, peak_mb: Int }

// Asks about the customer who spends too little, with these steps before the join.
fn ask(sources: Tables, earlier: [Step]) -> Cost {
  steps = copy earlier + [join("postcodes", "postcode", "postcode"), at_least("spend", 100)]
  expected = json.decode<Record>(`{"name": "n1", "country": "England"}`)
  started = cpu_ms()
  answer = whynot.explain(sources, Pipeline { from: "customers", steps }, expected)
  cost = Cost { ms: cpu_ms() - started, peak_mb: peak_mb() }
  is_right = answer is :lost(report)
    and report.losses.map(loss => loss.step) == [steps.size - 1]
    and report.suggestions is [only]
    and only.replacement == at_least("spend", 50)
    and (only.expected_rows, only.other_rows, only.displaced_rows) == (1, 0, 0)
  if not is_right { panic("the answer is wrong") }
  cost
}

fn adds_little(what: Str, with_steps: Cost, without: Cost) -> Bool {
  is_within(what, with_steps.ms, 2 * without.ms + 200, "ms")
    and is_within(what, with_steps.peak_mb, without.peak_mb * 3 / 2 + 50, "MB")
}

fn cleaning_and_renaming_add_little(postcodes: Size) -> Bool {
  sources = tables(postcodes)
  without = ask(sources, [])
  cleaned = List.filled_by(spare_columns, at => cleaning("c{at}"))
  renamed: List<Step> = List.filled_by(spare_columns, at => :rename("c{at}", "d{at}"))
  adds_little("cleaning", ask(sources, cleaned), without)
    and adds_little("renaming", ask(sources, renamed), without)
}

// The small table comes first, so that a cost which multiplies fails before it fills the memory.
fn main() -> u8 {
  passed = cleaning_and_renaming_add_little(50_000) and cleaning_and_renaming_add_little(1_000_000)
  if passed { 0 } else { 1 }
}
