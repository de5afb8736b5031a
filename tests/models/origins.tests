// The model's account of which columns a described value could come from. It works forward and by
// name, where the package works backward and by position.

import whynot { Pipeline, Record, Step, Tables, Value }
import ./model { Line }

pub type Origin =
  | column(Text)
  | constant(Value)
  | elsewhere(key: List<Text>)  // Another table supplies it, and these columns help to look it up.

// For each of the output's columns.
pub type Origins = Map<Text, List<Origin>>

// In terms of the rows that the step at this position receives.
pub fn in_rows(sources: Tables, pipeline: Pipeline, position: Int) -> Origins {
  var origins = Origins()
  for name in model.columns_before(sources, pipeline, position) { origins[name] = [:column(name)] }
  carried(sources, pipeline.steps[position..], origins)
}

// In terms of the table that the step at this position joins.
pub fn in_table(sources: Tables, pipeline: Pipeline, position: Int) -> Origins {
  :join(join) = pipeline.steps[position] else panic("it's a join")
  var origins = Origins()
  for name in model.columns_before(sources, pipeline, position) { origins[name] = [:elsewhere([])] }
  for (ours, theirs) in join.on { origins[ours] = [:column(theirs)] }
  for name in model.added_columns(sources, join) { origins[join.prefix + name] = [:column(name)] }
  carried(sources, pipeline.steps[position + 1..], origins)
}

fn carried(sources: Tables, steps: [Step], take origins: Origins) -> Origins {
  for step in steps {
    match step {
      :filter(_) | :filter_any(_) | :deduplicate(_) => {}
      :rename(from, to) => {
        moved = origins.swap_remove(from) else panic("the question is valid")
        origins[to] = moved
      }
      :select(names) => origins.retain((name, _) => names.has(name))
      :overwrite(overwrite) => {
        written: List<Origin> = match overwrite.to {
          :value(value) => [:constant(value)]
          :column(name) => origins[name]
        }

        origins.get_or_insert(overwrite.column, [:constant(:null)]).append(written)
      }
      :join(join) => {
        key = join.on.flat_map(pair => origins[pair.0].flat_map(columns_of))
        for name in model.added_columns(sources, join) {
          origins[join.prefix + name] = [:elsewhere(key)]
        }
      }
    }
  }

  origins
}

table columns_of(origin: Origin) -> List<Text> {
  :column(name)   => [name]
  :constant(_)    => []
  :elsewhere(key) => key
}

// Each described value, with each column that it could be copied from.
pub fn sought(origins: Origins, expected: Record) -> Set<(Text, Value)> {
  var found = Set<(Text, Value)>()
  for name, value in expected {
    for origin in origins[name] {
      if origin is :column(column) { found.add((column, value)) }
    }
  }

  found
}

// The record has one of the described values, and each of the others too, unless it needn't.
pub fn holds_part(origins: Origins, record: Record, expected: Record) -> Bool {
  sought(origins, expected).any(((column, value)) => record[column] == value)
    and expected.all((name, value) => origins[name].any(origin => match origin {
      :column(column) => record[column] == value
      :constant(written) => written == value
      :elsewhere(_) => true
    }))
}

// This row, or one that it was made from, has held a described value that wasn't just a fixed one.
pub fn has_held_its_own(
  sources: Tables,
  pipeline: Pipeline,
  position: Int,
  line: Line,
  expected: Record,
) -> Bool {
  var earlier = model.records(sources, pipeline.from)[line.sources[0].record], fixed = Set<Text>()
  for at in 0..=position {
    if sought(in_rows(sources, pipeline, at), expected)
        .any(((column, value)) => { earlier.record[column] == value and not fixed.has(column) }) {
      return true
    }

    if at == position { break }
    next = model.children(sources, pipeline.steps[at], [earlier], 0)
        .first_where(child => line.sources.first_items(child.sources.size) == child.sources)
      else panic("the row got this far")
    fixed = fixed_after(pipeline.steps[at], earlier, next, fixed)
    earlier = next
  }

  false
}

// Returns the columns that hold a fixed value once the step has made `next` from `line`.
fn fixed_after(step: Step, line: Line, next: Line, fixed: Set<Text>) -> Set<Text> {
  Set.of(next.record.keys().filter(name => match step {
    :rename(from, to) if name == to => fixed.has(from)
    :overwrite(overwrite) if name == overwrite.column => match (overwrite.when, overwrite.to) {
      (some(condition), _) => fixed.has(name) and not model.meets(line.record, condition)
      (none, :value(_)) => true
      (none, :column(other)) => fixed.has(other)
    }
    // The joined record has the key as a value of its own.
    :join(join) if next.sources != line.sources and join.on.any(pair => pair.0 == name) => false
    else => fixed.has(name)
  }))
}

// One of these columns has a described value, or helps to look one up.
pub fn draws_on(origins: Origins, columns: [Text], record: Record, expected: Record) -> Bool {
  expected.any((name, value) => origins[name].any(origin => match origin {
    :column(column) => columns.has(column) and record[column] == value
    :constant(_) => false
    :elsewhere(key) => key.any(column => columns.has(column))
  }))
}
