// The model's account of which columns a described value could come from. It works forward and by
// name, where the package works backward and by position.

import whynot { Pipeline, Record, Step, Tables, Value }
import ./model

pub type Origin =
  | column(Text)
  | constant(Value)
  | elsewhere(key: List<Text>)  // Another table supplies it, and these columns help to look it up.

// For each of the output's columns.
pub type Origins = Map<Text, List<Origin>>

// In terms of the rows that the step at this position receives.
pub fn in_rows(sources: Tables, pipeline: Pipeline, position: Int) -> Origins {
  var origins = Origins()
  for name in model.columns_before(sources, pipeline, position) { origins[name] = [:column(name)] }
  carried(sources, pipeline.steps[position..], origins)
}

// In terms of the table that the step at this position joins.
pub fn in_table(sources: Tables, pipeline: Pipeline, position: Int) -> Origins {
  :join(join) = pipeline.steps[position] else panic("it's a join")
  var origins = Origins()
  for name in model.columns_before(sources, pipeline, position) { origins[name] = [:elsewhere([])] }
  for (ours, theirs) in join.on { origins[ours] = [:column(theirs)] }
  for name in model.added_columns(sources, join) { origins[join.prefix + name] = [:column(name)] }
  carried(sources, pipeline.steps[position + 1..], origins)
}

fn carried(sources: Tables, steps: [Step], take origins: Origins) -> Origins {
  for step in steps {
    match step {
      :filter(_) | :filter_any(_) | :deduplicate(_) => {}
      :rename(from, to) => {
        moved = origins.swap_remove(from) else panic("the question is valid")
        origins[to] = moved
      }
      :select(names) => origins.retain((name, _) => names.has(name))
      :overwrite(overwrite) => {
        written: List<Origin> = match overwrite.to {
          :value(value) => [:constant(value)]
          :column(name) => origins[name]
        }

        origins.get_or_insert(overwrite.column, [:constant(:null)]).append(written)
      }
      :join(join) => {
        key = join.on.flat_map(pair => origins[pair.0].flat_map(columns_of))
        for name in model.added_columns(sources, join) {
          origins[join.prefix + name] = [:elsewhere(key)]
        }
      }
    }
  }

  origins
}

table columns_of(origin: Origin) -> List<Text> {
  :column(name)   => [name]
  :constant(_)    => []
  :elsewhere(key) => key
}

// Each described value, with each column that it could be copied from.
pub fn sought(origins: Origins, expected: Record) -> Set<(Text, Value)> {
  var found = Set<(Text, Value)>()
  for name, value in expected {
    for origin in origins[name] {
      if origin is :column(column) { found.add((column, value)) }
    }
  }

  found
}

// The record has one of the described values, and each of the others too, unless it needn't.
pub fn holds_part(origins: Origins, record: Record, expected: Record) -> Bool {
  sought(origins, expected).any(((column, value)) => record[column] == value)
    and expected.all((name, value) => origins[name].any(origin => match origin {
      :column(column) => record[column] == value
      :constant(written) => written == value
      :elsewhere(_) => true
    }))
}

// One of these columns has a described value, or helps to look one up.
pub fn draws_on(origins: Origins, columns: [Text], record: Record, expected: Record) -> Bool {
  expected.any((name, value) => origins[name].any(origin => match origin {
    :column(column) => columns.has(column) and record[column] == value
    :constant(_) => false
    :elsewhere(key) => key.any(column => columns.has(column))
  }))
}
