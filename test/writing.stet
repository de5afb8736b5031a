// Short ways for the scripts to write tables and steps.

import whynot { Condition, Deduplicate, Join, JoinKind, Keep, Step, Table, Test, int }

pub fn numbers(columns: List<Text>, size: Size, row_at: fn(Int) -> List<Int>) -> Table {
  Table.new(columns, List.filled_by(size, at => row_at(at).map(cell => int(cell))))
}

pub fn filter(column: Str, test: Test) -> Step { :filter(Condition { column, test }) }

pub fn at_least(column: Str, bound: Int) -> Step { filter(column, :at_least(int(bound))) }

pub fn join(table: Str, ours: Str, theirs: Str, kind: JoinKind = :inner) -> Step {
  :join(Join { table, on: [(ours, theirs)], kind })
}

pub fn deduplicate(column: Str, keep: Keep) -> Step {
  :deduplicate(Deduplicate { key: [column], keep })
}
