// A run that can be changed a few rows at a time.
//
// Only a step that removes duplicates looks at other rows, so the run is kept as just the rows that
// those steps receive.
//
// One new row can displace a duplicate that has many partners. So a change waits at a join between
// two of those steps until a later step is asked about, by when it may well have been undone.

import sorted { SortedMap }
import ./deltas { Backlog, Delta }
import ./engine { Row }
import ./plans { Plan }
import ./rivals { Rivals }

pub type Imagined {
  pub readonly plan: read Plan,
  rivals: Map<Size, Rivals>,          // For each step that removes duplicates.
  start: Size,                        // No step before this one removes any.
  end: Size,                          // No step from here on removes any.
  waiting: SortedMap<Size, Backlog>,  // The changes that have reached each of some joins.
}

// The run has no rows at first.
pub fn Imagined.new(plan: Plan) -> Imagined {
  var rivals = Map<Size, Rivals>(), end = Size(0)
  for step, stage in plan.stages {
    :deduplicate(key, keep) = stage.action else continue
    rivals[step] = Rivals.new(key, keep)
    end = step + 1
  }

  Imagined { plan, rivals, start: rivals.keys().first() else 0, end, waiting: SortedMap.new() }
}

// Returns the last step that removes duplicates before a join at which changes wait.
pub fn Imagined.last_costly_removal(self) -> Size? {
  join = try @plan.stages[..@end].find_last_where(stage => stage.action.adds_partners())
  @rivals.keys().filter(step => step < join).last()
}

// Changes the rows that the step `first` receives, and so those that later steps do.
pub fn Imagined.change(edit self, first: Size, take delta: Delta) {
  if first >= @end { return }
  @catch_up(first)
  @pass_on(first, delta)
}

fn Imagined.pass_on(edit self, first: Size, take delta: Delta) {
  for step in first..@end {
    if delta.is_empty() { return }
    if step > @start and @plan.stages[step].action.adds_partners() {
      @waiting.get_or_insert(step, Backlog.new()).add(delta)
      return
    }

    delta = @update(step, delta)
  }
}

// Brings the changes that are waiting as far as this step.
fn Imagined.catch_up(edit self, step: Size) {
  while @waiting.first() is some(entry) and entry.key < step {
    join = entry.key
    backlog = @waiting.remove(join) else panic("it's waiting")
    @pass_on(join + 1, @update(join, backlog.total()))
  }
}

// Changes the rows that just this step receives, and returns the change in those that it passes on.
pub fn Imagined.update(edit self, step: Size, take delta: Delta) -> Delta {
  if edit @rivals.get(step) is some(rivals) { return rivals.update(delta) }
  action = @plan.stages[step].action
  Delta { gone: engine.apply(action, delta.gone), new: engine.apply(action, delta.new) }
}

// Returns what a step makes of one of the rows that it receives.
pub fn Imagined.made_from(edit self, step: Size, row: Row) -> List<Row> {
  if not @rivals.has(step) { return engine.apply(@plan.stages[step].action, [row]) }
  if @winner(step, row).sources == row.sources { [row] } else { [] }
}

// Returns the row that a step which removes duplicates keeps for this one's key.
pub fn Imagined.winner(edit self, step: Size, row: Row) -> Row {
  @catch_up(step)
  @rivals[step].winner(row)
}
