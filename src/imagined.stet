// A run that can be changed a few rows at a time.
//
// Only a step that removes duplicates looks at other rows, so the run is kept as just the rows that
// those steps receive.

import ./engine { Row }
import ./plans { Plan }
import ./rivals { Delta, Rivals }

pub type Imagined {
  pub readonly plan: read Plan,
  rivals: Map<Size, Rivals>,  // For each step that removes duplicates.
  end: Size,                  // No step from here on removes any.
}

// The run has no rows at first.
pub fn Imagined.new(plan: Plan) -> Imagined {
  var rivals = Map<Size, Rivals>(), end = Size(0)
  for step, stage in plan.stages {
    :deduplicate(key, keep) = stage.action else continue
    rivals[step] = Rivals.new(key, keep)
    end = step + 1
  }

  Imagined { plan, rivals, end }
}

// Changes the rows that the step `first` receives, and so those that later steps do.
pub fn Imagined.change(edit self, first: Size, take delta: Delta) {
  for step in first..@end {
    if delta.is_empty() { return }
    delta = @update(step, delta)
  }
}

// Changes the rows that just this step receives, and returns the change in those that it passes on.
pub fn Imagined.update(edit self, step: Size, take delta: Delta) -> Delta {
  if edit @rivals.get(step) is some(rivals) { return rivals.update(delta) }
  action = @plan.stages[step].action
  Delta { gone: engine.apply(action, delta.gone), new: engine.apply(action, delta.new) }
}

// Returns what a step makes of one of the rows that it receives.
pub fn Imagined.made_from(self, step: Size, row: Row) -> List<Row> {
  winner = @winner(step, row) else return engine.apply(@plan.stages[step].action, [row])
  if winner.sources == row.sources { [row] } else { [] }
}

// Returns the row that the step keeps for this one's key, if it's a step that removes duplicates.
pub fn Imagined.winner(self, step: Size, row: Row) -> Row? {
  // Calling `map` here would copy all of the rivals, in a build that isn't optimized.
  rivals = try @rivals.get(step)
  rivals.winner(row)
}
