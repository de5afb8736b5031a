// A slow, plain account of a change's three counts.

import whynot { Pipeline }
import ../helpers/questions { Question }
import ./model { is_described, without }

// Returns the expected, other and displaced rows, if the question's pipeline is changed to this.
pub fn counts(asked: Question, changed: Pipeline) -> (Size, Size, Size) {
  before = model.output(asked.sources, asked.pipeline)
  after = model.output(asked.sources, changed)
  added = without(after, before)
  (
    added.count(row => is_described(row, asked.expected)),
    added.count(row => not is_described(row, asked.expected)),
    without(before, after).size,
  )
}
