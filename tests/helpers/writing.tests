// Short ways to write pipelines and their steps.

import whynot {
  Condition, Deduplicate, Join, JoinKind, Keep, Operand, Overwrite, Pipeline, Step, Test, int,
}

pub fn customers(steps: [Step]) -> Pipeline { Pipeline { from: "customers", steps } }

pub fn orders(steps: [Step]) -> Pipeline { Pipeline { from: "orders", steps } }

pub fn filter(column: Str, test: Test) -> Step { :filter(Condition { column, test }) }

pub fn at_least(column: Str, bound: Int) -> Step { filter(column, :at_least(int(bound))) }

pub fn at_most(column: Str, bound: Int) -> Step { filter(column, :at_most(int(bound))) }

pub fn join(table: Str, ours: Str, theirs: Str, kind: JoinKind = :inner) -> Step {
  :join(Join { table, on: [(ours, theirs)], kind })
}

pub fn overwrite(column: Str, to: Operand, when: Condition? = none) -> Step {
  :overwrite(Overwrite { column, to, when })
}

pub fn deduplicate(column: Str, keep: Keep) -> Step {
  :deduplicate(Deduplicate { key: [column], keep })
}
