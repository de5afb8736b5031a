// Splits a description into strands that can be searched for apart.
//
// An overwrite may apply or not, and a join may find any of its partners. Described values have to
// be searched for together while they depend on one such choice, and no longer. So each starts, at
// the output, as a strand of its own, and going back, a step merges the strands that it may change.

import ./backward
import ./patterns { Guess, Pattern, cell }
import ./plans { Plan, Stage }
import ./prospects { could_become, may_give }
import ./relevance { Want, is_as_good, may_change }
import ./values { Value }

pub data Strand {
  step: Size,         // The next step that may change what it wants, or else the output.
  wants: Set<Want>,   // In that step's input.
  needs: List<Size>,  // The needs, in that step's pattern, that its wants are enough to test.
  next: List<Size>,   // The strands that it splits into after that step.
}

pub type Strands {
  pub readonly plan: read Plan,
  pub readonly patterns: [Pattern],     // One for each step's input, and then one for the output.
  pub readonly all: List<Strand>,       // A strand's id is its position here.
  pub readonly open: List<List<Size>>,  // At each of those points, the strands that there are.
}
  claim @patterns.size == @open.size == @plan.stages.size + 1
  claim every id in 0..@all.size { is_sound(@plan, @patterns, @all, id) }
  claim every step, stage in @plan.stages {
    are_linked(@all, step, stage, @open[step], @open[step + 1])
  }
  claim are_ends(@all, @plan.stages.size, @patterns[@plan.stages.size], @open[@plan.stages.size])

pub fn Strands.new(plan: Plan, patterns: [Pattern]) -> Strands {
  require patterns.size == plan.stages.size + 1
  claim identical(result.plan, plan) and identical(result.patterns, patterns)

  last = plan.stages.size
  var all =
    patterns[last].needs.map(need => strand(patterns[last], last, relevance.wants_of(need), []))
  var open: List<List<Size>> = [List.filled_by(all.size, id => Size(id))]
  for step, stage in reverse plan.stages {
    // The list starts at the output.
    invariant open.size == last - step + 1
    invariant every at in step..last {
      are_linked(all, at, plan.stages[at], open[last - at], open[last - at - 1])
    }

    open.push(open_before(patterns[step], edit all, step, stage, open[open.size - 1]))
  }

  open.reverse()
  Strands { plan, patterns, all, open }
}

// Returns the strands of a step's input, and adds those of them that are new to `all`.
fn open_before(
  pattern: Pattern,
  edit all: List<Strand>,
  step: Size,
  stage: Stage,
  after: [Size],
) -> List<Size> {
  proved require every id in after { id < all.size and all[id].step > step }
  claim all.size >= (old all).size and every id, strand in old all { identical(all[id], strand) }
  claim are_linked(all, step, stage, result, after)
  claim every id in (old all).size..all.size {
    all[id].step == step
      and can_test(all[id], pattern)
      and relevance.has_key(all[id].wants, stage)
      and every later in all[id].next {
        later < id and relevance.has_inputs(all[id].wants, stage, all[later].wants)
      }
  }

  changed = after.filter(id => all[id].is_changed_by(stage))
  unchanged = after.filter(id => not all[id].is_changed_by(stage))
  spec kept = unchanged
  added = merged(stage, changed).map(next => strand_before(pattern, all, step, stage, next))
  here = unchanged + List.filled_by(added.size, at => Size(all.size + at))
  spec first = all.size
  spec new = added
  prove every later in after {
    kept.has(later) or any strand in added { strand.next.has(later) }
  }

  all.append(added)
  prove every at, strand in new { here.has(first + at) and identical(all[first + at], strand) }

  here
}

// A selection moves every column, but it has no choice to make.
fn merged(stage: Stage, changed: [Size]) -> List<List<Size>> {
  claim every id in changed {
    any group in result { group.has(id) }
  }

  claim every group in result {
    every id in group { changed.has(id) }
  }

  claim stage.action is :select(_) or result.size <= 1

  if stage.action is :select(_) { return changed.map(id => [id]) }
  if changed.is_empty() { [] } else { [copy changed] }
}

fn strand_before(
  pattern: Pattern,
  all: [Strand],
  step: Size,
  stage: Stage,
  next: [Size],
) -> Strand {
  claim result.step == step and result.next == next and can_test(result, pattern)
  claim relevance.has_key(result.wants, stage)
  claim every id in next { relevance.has_inputs(result.wants, stage, all[id].wants) }

  var wants = Set<Want>()
  for at, id in next {
    invariant every done in next[..at] {
      every want in all[done].wants { wants.has(want) }
    }

    wants.add_all(all[id].wants)
  }

  strand(pattern, step, relevance.wants_before(stage, wants), next)
}

fn strand(pattern: Pattern, step: Size, take wants: Set<Want>, take next: List<Size>) -> Strand {
  claim result.step == step and identical(result.wants, old wants) and result.next == old next
  claim can_test(result, pattern)
  claim every at, need in pattern.needs {
    if relevance.is_wanted(need, result.wants) { result.needs.has(at) }
  }

  var needs = List<Size>()
  for at, need in pattern.needs {
    if relevance.are_enough_for(wants, need) { needs.push(at) }
  }

  Strand { step, wants, needs, next }
}

fn Strand.is_changed_by(self, stage: Stage) -> Bool {
  @wants.any(want => may_change(stage, want.column))
}

// Whether the row meets the needs that this strand can test.
pub fn Strands.fits(self, id: Size, row: Guess) -> Bool {
  claim result == @admits(id, row)

  @all[id].needs.all(at => @patterns[@all[id].step].needs[at].is_met_by_guess(row))
}

// Returns the values that the row holds, of those that the strand wants.
pub fn Strands.held_by(self, id: Size, row: Guess) -> List<Value?> {
  claim @holds(id, row, result)
  claim every other: Guess {
    if @holds(id, other, result) { @is_met(id, other) == @is_met(id, row) }
  } by {
    @stays_met(id, row, other)
  }

  @all[id].wants.keys().map(want => want.held_by(row))
}

// Returns the positions of those outcomes of the strand's step that need to be tried. One that
// gains no wanted value is no better than any other, so a column that's only of use with one value
// never gives the search a choice.
pub fn Strands.worth_trying(self, id: Size, row: Guess, outcomes: [Guess]) -> List<Size> {
  proved require id < @all.size and @all[id].step < @plan.stages.size
  proved require every next in outcomes { may_give(@plan.stages[@all[id].step], row, next) }
  claim every at in result { at < outcomes.size }
  claim (any at in result { @goes_on(id, outcomes[at]) })
    == any next in outcomes { @goes_on(id, next) }

  positions = List.filled_by(outcomes.size, at => Size(at))
  gaining = positions.filter(at => @has_gained(id, outcomes[at]))
  if gaining.is_empty() { return positions }
  prove every at, other in outcomes {
    if @goes_on(id, other) { gaining.has(at) or @goes_on(id, outcomes[gaining[0]]) }
  } by {
    prove positions[at] == at
    if not @gains(id, other) { @any_is_as_good(id, row, outcomes[gaining[0]], other) }
  }

  gaining
}

fn Strands.has_gained(self, id: Size, next: Guess) -> Bool {
  claim result == @gains(id, next)

  stage = @plan.stages[@all[id].step]
  @all[id].next.any(later => @all[later].wants.any(want => {
    may_change(stage, want.column) and want.held_by(next) is not none
  }))
}

// The rest is for claims.

spec fn can_test(strand: Strand, pattern: Pattern) -> Bool {
  every at in strand.needs {
    pattern.needs.get(at) is some(need) and relevance.is_wanted(need, strand.wants)
  }
}

// The strand wants all that its needs read, and all that the strands after it are made from.
spec fn is_sound(plan: Plan, patterns: [Pattern], all: [Strand], id: Int) -> Bool {
  strand = all.get(id) else return false
  patterns.get(strand.step) is some(pattern)
    and can_test(strand, pattern)
    and (if plan.stages.get(strand.step) is some(stage) { relevance.has_key(strand.wants, stage) })
    and every later in strand.next {
      later < id
        and plan.stages.get(strand.step) is some(stage)
        and relevance.has_inputs(strand.wants, stage, all[later].wants)
    }
}

// The output's strands test all of its needs between them.
spec fn are_ends(all: [Strand], last: Int, goal: Pattern, open: [Size]) -> Bool {
  (every id in open { id < all.size and all[id].step == last })
    and every at in 0..goal.needs.size { open.get(at) is some(id) and all[id].needs.has(at) }
}

// Each strand passes the step unchanged or splits there, none is lost, and at most one has a
// choice.
spec fn are_linked(all: [Strand], step: Int, stage: Stage, here: [Size], after: [Size]) -> Bool {
  (every id in here {
    id < all.size
      and if all[id].step == step {
        every later in all[id].next { after.has(later) }
      } else {
        after.has(id) and every want in all[id].wants { not may_change(stage, want.column) }
      }
  })
    and (every later in after {
      any id in here {
        if all[id].step == step { all[id].next.has(later) } else { id == later }
      }
    })
    and (stage.action is :select(_) or every id in here {
      every other in here {
        id == other or all[id].step != step or all[other].step != step
      }
    })
}

pub spec fn Strands.admits(self, id: Int, row: [Value?]) -> Bool {
  strand = @all.get(id) else return false
  every at in strand.needs {
    @patterns.get(strand.step) is some(pattern)
      and pattern.needs.get(at) is some(need)
      and need.admits(row)
  }
}

pub spec fn Strands.holds(self, id: Int, row: [Value?], held: [Value?]) -> Bool {
  @all.get(id) is some(strand) and held == strand.wants.keys().map(want => want.found_in(row))
}

spec fn Strands.gains(self, id: Int, next: [Value?]) -> Bool {
  strand = @all.get(id) else return false
  stage = @plan.stages.get(strand.step) else return false
  any later in strand.next {
    @all.get(later) is some(other) and any want in other.wants {
      may_change(stage, want.column) and want.found_in(next) is not none
    }
  }
}

pub spec fn resized(row: [Value?], width: Int) -> [Value?] {
  claim result.size == max(width, 0) and every at in 0..width { result[at] == cell(row, at) }

  range_list(0, width).map(at => cell(row, at))
}

// The row could end up with this strand's share of the description.
pub spec fn Strands.is_met(self, id: Int, row: [Value?]) -> Bool {
  decreases id

  strand = @all.get(id) else return false
  if not @admits(id, row) { return false }
  stage = @plan.stages.get(strand.step) else return true
  any next: Guess {
    may_give(stage, resized(row, stage.columns.size), next)
      and every later in strand.next { later < id and @is_met(later, next) }
  }
}

// This outcome of the strand's step meets all of the strands that it splits into.
pub spec fn Strands.goes_on(self, id: Int, next: [Value?]) -> Bool {
  @all.get(id) is some(strand) and every later in strand.next { @is_met(later, next) }
}

// Only the wanted values matter, and more of them never hurt.
proof fn Strands.stays_met(self, id: Size, row: Guess, other: Guess) {
  require id < @all.size
  claim if is_as_good(row, other, @all[id].wants) and @is_met(id, other) { @is_met(id, row) }
  decreases id

  strand = @all[id]
  if is_as_good(row, other, strand.wants) and @is_met(id, other) {
    prove every at in strand.needs { @patterns[strand.step].needs[at].admits(row) } by {
      relevance.need_stays_met(@patterns[strand.step].needs[at], strand.wants, row, other)
    }

    if @plan.stages.get(strand.step) is some(stage) {
      ours = resized(row, stage.columns.size)
      theirs = resized(other, stage.columns.size)
      prove every next: Guess {
        if may_give(stage, theirs, next) and (every later in strand.next { @is_met(later, next) }) {
          @is_met(id, row)
        }
      } by {
        twin = relevance.twin_of(stage, theirs, next, ours)
        relevance.twin_is_as_good(stage, strand.wants, Set(), theirs, next, ours)
        prove every later in strand.next { @is_met(later, twin) } by {
          relevance.twin_is_as_good(stage, strand.wants, @all[later].wants, theirs, next, ours)
          @stays_met(later, twin, next)
        }
      }
    }
  }
}

// So an outcome that gains nothing is no better than any other.
proof fn Strands.any_is_as_good(self, id: Size, row: Guess, next: Guess, other: Guess) {
  require id < @all.size and @all[id].step < @plan.stages.size and not @gains(id, other)
  require may_give(@plan.stages[@all[id].step], row, next)
  require may_give(@plan.stages[@all[id].step], row, other)
  claim every later in @all[id].next {
    if @is_met(later, other) { @is_met(later, next) }
  } by {
    @stays_met(later, next, other)
  }
}

// A row could become the described one just if it meets each strand by itself.
pub proof fn Strands.are_independent(self, step: Size, row: Guess) {
  require backward.is_carried(@plan, @patterns)
  require step <= @plan.stages.size and row.size == @plan.width(step)

  spec goal = @patterns[@plan.stages.size]

  claim could_become(@plan, goal, step, row) == every id in @open[step] { @is_met(id, row) }

  decreases @plan.stages.size - step

  backward.rules_out_no_candidate(@plan, @patterns, step, row)
  if step < @plan.stages.size {
    prove every next: Guess {
      if may_give(@plan.stages[step], row, next) {
        could_become(@plan, goal, step + 1, next)
          == every id in @open[step + 1] { @is_met(id, next) }
      }
    } by {
      @are_independent(step + 1, next)
    }

    prove every next: Guess {
      if @patterns[step].admits(row) and @leads_on(step, row, next) {
        every id in @open[step] { @is_met(id, row) }
      }
    } by {
      @each_is_met(step, row, next)
    }

    if every id in @open[step] { @is_met(id, row) } { @one_outcome_meets_all(step, row) }
  }
}

// The step may turn the row into one that meets every strand after it.
spec fn Strands.leads_on(self, step: Int, row: [Value?], next: [Value?]) -> Bool {
  @plan.stages.get(step) is some(stage)
    and may_give(stage, row, next)
    and @open.get(step + 1) is some(after)
    and every id in after { @is_met(id, next) }
}

// A step makes no difference to the strands that pass it unchanged.
proof fn Strands.skips(self, step: Size, row: Guess, next: Guess) {
  require step < @plan.stages.size and may_give(@plan.stages[step], row, next)
  claim every id in @open[step] {
    if @all[id].step != step { @is_met(id, row) == @is_met(id, next) }
  } by {
    @stays_met(id, row, next)
    @stays_met(id, next, row)
  }
}

proof fn Strands.each_is_met(self, step: Size, row: Guess, next: Guess) {
  require @leads_on(step, row, next) and @patterns[step].admits(row)
  claim every id in @open[step] { @is_met(id, row) }

  @skips(step, row, next)
  prove resized(row, row.size) == row
}

proof fn Strands.one_outcome_meets_all(self, step: Size, row: Guess) {
  require step < @plan.stages.size and row.size == @plan.width(step)
  require every id in @open[step] { @is_met(id, row) }
  claim any next: Guess { @leads_on(step, row, next) }

  stage = @plan.stages[step]
  prove resized(row, row.size) == row
  prove every next: Guess {
    if may_give(stage, row, next)
        and (every id in @open[step] {
          if @all[id].step == step {
            every later in @all[id].next { @is_met(later, next) }
          }
        }) {
      @leads_on(step, row, next)
    }
  } by {
    @skips(step, row, next)
  }

  if @open[step].first_where(id => @all[id].step == step) is some(id) {
    // The one strand with a choice picks the outcome, and the others don't mind which.
    prove @is_met(id, row)
  } else {
    idle: Guess = match stage.action {
      :filter(_) | :rename | :deduplicate(_, _) => row
      :select(kept) => kept.map(at => cell(row, at))
      :overwrite(write) => prospects.without_write(write, row)
      :join(lookup) => prospects.without_partner(lookup, row)
    }

    prove @leads_on(step, row, idle)
  }
}
