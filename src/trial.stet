// Tries many sets of changes to simple filters in one run.
//
// Each filter holds on to the rows that it rejects. Going from one set to the next then costs only
// as much as the rows that the two treat differently.

import sorted { Iter, SortedMap }
import ./deltas { Delta, place_of }
import ./engine { Row }
import ./imagined { Imagined }
import ./loosening { Changes }
import ./patterns { Pattern }
import ./plans { Plan }
import ./spans { Covered, Span }

// One of the changes to the filter at a step, by its number.
pub data Choice { step: Size, change: Size }

pub type Trial {
  run: Imagined,
  goal: read Pattern,
  gates: Map<Size, Gate>,
  described: Int = 0,  // How many rows of the output fit the goal.
}

// `changes` has those that may be chosen, for each of some steps.
pub fn Trial.new(plan: Plan, goal: Pattern, changes: Map<Size, Changes>) -> Trial {
  var gates = Map<Size, Gate>()
  for step, own in changes {
    :filter([check]) = plan.stages[step].action else panic("the step is a simple filter")
    gates[step] = Gate { column: check.column, changes: own, rejected: SortedMap.new() }
  }

  var trial = Trial { run: Imagined.new(plan), goal, gates }
  trial.update([], 0, Delta { new: engine.first_rows(plan) })
  trial
}

// Whether a run with just these changes produces the described row.
pub fn Trial.works(edit self, choices: [Choice]) -> Bool {
  @update(choices, @run.plan.stages.size, Delta {})
  @described > 0
}

// Counts the rows that a change lets past its filter, if the earlier filters have just these ones.
pub fn Trial.extra_rows(edit self, earlier: [Choice], choice: Choice) -> Int {
  @update(earlier, choice.step, Delta {})
  gate = @gates[choice.step]
  gate.rows_in(gate.changes.within(choice.change)).count()
}

// Gives the filters before the step `until` just these changes. Later filters keep the ones that
// they have, since the next set may well want them too.
fn Trial.update(edit self, choices: [Choice], until: Size, take delta: Delta) {
  chosen = Map.of(choices, choice => (choice.step, choice.change))
  for step in 0..@run.plan.stages.size {
    delta = if edit @gates.get(step) is some(gate) {
      open = if step < until {
        chosen.get(step).map(at => gate.changes.within(at))
      } else {
        gate.open
      }

      gate.update(delta, open)
    } else {
      @run.update(step, delta)
    }
  }

  @described += delta.new.count(row => @goal.fits(row.cells))
  @described -= delta.gone.count(row => @goal.fits(row.cells))
}

// A simple filter that may be changed.
type Gate {
  column: Size,
  changes: read Changes,
  // The rows that fail the unchanged filter, by the first change that passes them and their place.
  rejected: SortedMap<(Int, List<Int>), Row>,
  open: Span? = none,  // The rows that are listed under these changes are let past.
}

// Changes the rows that the filter receives and those that it lets past. Returns the change in the
// rows that it passes on.
fn Gate.update(edit self, take delta: Delta, open: Span?) -> Delta {
  var passed = Delta {}
  for row in take delta.gone {
    if @entry_for(row) is some(entry) { _ = @rejected.remove(entry) }
    if @passes(row) { passed.gone.push(row) }
  }

  passed.gone.append(@rows_only_in(@open, open))
  passed.new = @rows_only_in(open, @open)
  @open = open

  for row in take delta.new {
    if @entry_for(row) is some(entry) { _ = @rejected.put(entry, row) }
    if @passes(row) { passed.new.push(row) }
  }

  passed
}

fn Gate.passes(self, row: Row) -> Bool {
  if @changes.matcher.passes(row.cells[@column]) { return true }
  @open is some(open)
    and @changes.passing(row.cells[@column]) is some(span)
    and open.start <= span.start < open.end
}

// Returns none if the row needs no change, or if none would help it.
fn Gate.entry_for(self, row: Row) -> (Int, List<Int>)? {
  if @changes.matcher.passes(row.cells[@column]) { return none }
  ((try @changes.passing(row.cells[@column])).start, place_of(row))
}

fn Gate.rows_only_in(self, span: Span?, other: Span?) -> List<Row> {
  var covered = Covered.new()
  if other is some(both) { _ = covered.cover(both) }
  covered.cover(span else return []).flat_map(part => @rows_in(part).map((_, row) => row))
}

fn Gate.rows_in(self, span: Span) -> Iter<(Int, List<Int>), Row> {
  @rejected.iter().at_least((span.start, [])).less_than((span.end, []))
}
