// For claims: which names a pipeline may use, and the columns that each step leaves.

import ./plans { Tables }
import ./steps { Join, Pipeline, Step }
import ./tables

// Every table and column that the pipeline names is there, and no step repeats a column's name.
pub spec fn is_valid(sources: Tables, pipeline: Pipeline) -> Bool {
  sources.has(pipeline.from)
    and every step in 0..pipeline.steps.size { is_valid_step(sources, pipeline, step) }
}

pub spec fn is_valid_step(sources: Tables, pipeline: Pipeline, at: Int) -> Bool {
  step = pipeline.steps.get(at) else return false
  columns = columns_before(sources, pipeline, at)
  are_known(sources, columns, step) and tables.are_distinct(columns_after(sources, columns, step))
}

pub spec fn are_known(sources: Tables, columns: [Text], step: Step) -> Bool {
  match step {
    :filter(condition) => columns.has(condition.column)
    :filter_any(conditions) => every condition in conditions { columns.has(condition.column) }
    :rename(from, _) => columns.has(from)
    :select(listed) => every name in listed { columns.has(name) }
    :join(join) => sources.get(join.table) is some(table)
      and every pair in join.on { columns.has(pair.0) and table.columns.has(pair.1) }
    :overwrite(overwrite) => (if overwrite.to is :column(name) { columns.has(name) })
      and (if overwrite.when is some(condition) { columns.has(condition.column) })
    :deduplicate(rule) => every name in rule.key { columns.has(name) }
  }
}

// After the last step, these are the output's.
pub spec fn columns_before(sources: Tables, pipeline: Pipeline, at: Int) -> [Text] {
  if at <= 0 or at > pipeline.steps.size { return columns_of(sources, pipeline.from) }
  columns_after(sources, columns_before(sources, pipeline, at - 1), pipeline.steps[at - 1])
}

pub spec fn columns_after(sources: Tables, columns: [Text], step: Step) -> [Text] {
  match step {
    :filter(_) | :filter_any(_) | :deduplicate(_) => columns
    :rename(from, to) => if columns.find(from) is some(at) {
      columns.with_item_at(at, to)
    } else {
      columns
    }
    :select(listed) => listed
    :join(join) =>
      columns + added_columns(join, columns_of(sources, join.table)).map(name => join.prefix + name)
    :overwrite(overwrite) => if columns.has(overwrite.column) {
      columns
    } else {
      columns + [overwrite.column]
    }
  }
}

pub spec fn added_columns(join: Join, theirs: [Text]) -> [Text] {
  theirs.filter(name => join.kind != :anti and not join.on.any(pair => pair.1 == name))
}

spec fn columns_of(sources: Tables, name: Text) -> [Text] {
  if sources.get(name) is some(table) { table.columns } else { [] }
}
