// Checks that steps which have no bearing on a join don't multiply the cost of its table. This
// measures the process's peak memory, so it's a script of its own.

import json
import whynot {
  Condition, Join, JoinKind, Overwrite, Pipeline, Record, Step, Table, Tables, Value, int,
}
import ./checking { check_answer }
import ./measuring { check_limit, cpu_ms, peak_mb }
import ./writing { at_least, deduplicate, filter, join }

const spare_columns = 100

fn tables(postcodes: Size) -> Tables {
  columns: List<Text> = ["name", "postcode", "spend"]
  customers: List<List<Value>> = List.filled_by(100, at => {
    own: List<Value> = [:text("n{at}"), :text("P{at}"), int(if at == 1 { 50 } else { 200 })]
    own + List.filled(spare_columns, Value.text("N/A"))
  })

  places: List<List<Value>> = List.filled_by(postcodes, at => {
    [:text("P{at}"), :text(if at % 10 == 0 { "Wales" } else { "England" })]
  })

  Map.of_pairs([
    ("customers", Table.new(columns + List.filled_by(spare_columns, at => "c{at}"), customers)),
    ("postcodes", Table.new(["postcode", "country"], places)),
  ])
}

fn cleaning(column: Str) -> Step {
  when = Condition { column, test: :equals(:text("N/A")) }
  :overwrite(Overwrite { column, to: :value(:null), when })
}

data Cost { ms: Int, peak_mb: Int }

fn look_up() -> List<Step> { [join("postcodes", "postcode", "postcode")] }

// Asks about the customer who spends too little, with these steps before the filter.
fn ask(sources: Tables, earlier: [Step], described: Str = `"country": "England"`) -> Cost {
  steps = copy earlier + [at_least("spend", 100)]
  expected = json.decode<Record>(`{"name": "n1", ` + described + "}")
  started = cpu_ms()
  answer = whynot.explain(sources, Pipeline { from: "customers", steps }, expected)
  cost = Cost { ms: cpu_ms() - started, peak_mb: peak_mb() }
  is_right = answer is :lost(report)
    and report.losses.map(loss => loss.step) == [steps.size - 1]
    and report.suggestions is [only]
    and only.replacement == at_least("spend", 50)
    and (only.expected_rows, only.other_rows, only.displaced_rows) == (1, 0, 0)
  check_answer("{described} after {earlier.size} steps", is_right)
  cost
}

// `alone` is what the steps cost with small tables.
fn adds_little(what: Str, with_steps: Cost, without: Cost, alone: Cost) {
  check_limit(what, with_steps.ms, 2 * (without.ms + alone.ms) + 200, "ms")
  check_limit(what, with_steps.peak_mb, without.peak_mb * 3 / 2 + 50, "MB")
}

fn cleaning_and_renaming_add_little(postcodes: Size) {
  sources = tables(postcodes)
  without = ask(sources, look_up())
  cleaned = List.filled_by(spare_columns, at => cleaning("c{at}")) + look_up()
  renamed = List.filled_by(spare_columns, at => Step.rename("c{at}", "d{at}")) + look_up()
  adds_little("cleaning", ask(sources, cleaned), without, ask(tables(100), cleaned))
  adds_little("renaming", ask(sources, renamed), without, ask(tables(100), renamed))
}

fn join_codes(ours: Str, kind: JoinKind, prefix: Str) -> Step {
  :join(Join { table: "codes", on: [(ours, "code")], kind, prefix })
}

// One step of every kind, none of which loses a row or changes a column that matters.
fn unrelated_steps(columns: [Text], at: Size) -> List<Step> {
  column = "c{at}"
  fresh = "d{at}"
  [
    filter(column, :not_equals(:null)),
    :filter_any([Condition { column, test: :not_equals(:null) }]),
    :rename(column, fresh),
    :select(copy columns[at % 2..] + columns[..at % 2]),
    cleaning(column),
    :overwrite(Overwrite { column: fresh, to: :value(int(0)) }),
    :overwrite(Overwrite { column, to: :column("postcode") }),
    deduplicate("name", :last),
    join_codes(column, :inner, fresh),
    join_codes("postcode", :left, fresh),
    join_codes("name", :anti, fresh),
  ]
}

// Each postcode leads to a plot, and each plot to its details.
fn linked_tables(size: Size) -> Tables {
  var sources = tables(size)
  sources["codes"] = Table.from_csv("code,meaning\nN/A,missing\n")
  sources["links"] =
    Table.new(["postcode", "plot"], List.filled_by(size, at => { [Value.text("P{at}"), int(at)] }))

  sources["plots"] = Table.new(["plot", "country", "soil"], List.filled_by(size, at => {
    [int(at), :text("England"), :text("clay")]
  }))

  sources
}

// Before the join, after it, or before a second one that it gives a key to, and however many of the
// table's columns are described.
fn any_unrelated_steps_add_little(size: Size) {
  sources = linked_tables(size)
  small = linked_tables(100)
  joins = [join("links", "postcode", "postcode"), join("plots", "plot", "plot")]
  for described in [`"soil": "clay"`, `"soil": "clay", "country": "England"`] {
    without = ask(sources, joins, described)
    for place in 0..=joins.size {
      columns =
        whynot.run(sources, Pipeline { from: "customers", steps: copy joins[..place] }).columns
      choices = List.filled_by(spare_columns, at => unrelated_steps(columns, at))
      for kind in 0..choices[0].size {
        steps = copy joins[..place] + choices.map(all => all[kind]) + joins[place..]
        what = "{described} with steps of kind {kind} after {place} joins"
        alone = ask(small, steps, described)
        adds_little(what, ask(sources, steps, described), without, alone)
      }
    }
  }
}

// The small tables come first, so that a cost which multiplies fails before it fills the memory.
fn main() {
  any_unrelated_steps_add_little(30_000)
  cleaning_and_renaming_add_little(50_000)
  cleaning_and_renaming_add_little(1_000_000)
}
