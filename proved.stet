// Claims that compare two questions.

import ./whynot { Answer, Pipeline, Record, Rounding, Tables, explain, explain_in_full }

pub proof fn rounding_only_alters_changes(
  sources: Tables,
  pipeline: Pipeline,
  expected: Record,
  round_to: Rounding,
) {
  claim if explain(sources, pipeline, expected, round_to) returns rounded
      and explain(sources, pipeline, expected) returns unrounded {
    differ_only_in_changes(rounded, unrounded)
  }

  claim if explain_in_full(sources, pipeline, expected, round_to) returns rounded
      and explain_in_full(sources, pipeline, expected) returns unrounded {
    differ_only_in_changes(rounded, unrounded)
  }
}

// The answers are the same, or both are lost with the same losses and routes.
spec fn differ_only_in_changes(rounded: Answer, unrounded: Answer) -> Bool {
  :lost(before) = unrounded else return identical(rounded, unrounded)
  rounded is :lost(after)
    and identical(after.losses, before.losses)
    and identical(after.routes, before.routes)
}
