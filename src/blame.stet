// Follows candidates forward, and finds the step that loses each one.

import ./backward { Trail }
import ./candidates { Finder, Marked }
import ./engine { Row }
import ./fixed_values
import ./losses { Loss, is_about_record, is_about_row, loss_of_record, loss_of_row }
import ./patterns { Pattern, known }
import ./plans { Lookup, Plan, Stage }
import ./prospects { could_become }

// Returns the losses in step order.
pub fn follow(plan: Plan, trail: Trail) -> List<Loss> {
  proved require trail.is_valid(plan)
  claim every loss in result { was_received(plan, loss) }
  claim if trail.is_whole { is_exact(result, plan, trail.goal()) }

  spec goal = trail.goal()
  var finder = Finder.new(plan, trail), losses = List<Loss>()
  var input = finder.marked(0, engine.first_rows(plan))
  for step, stage in plan.stages {
    invariant identical(input.rows[..], engine.received(plan, step))
    invariant if trail.is_whole {
      candidates.are_marked(plan, goal, step, input.rows, input.is_candidate)
    }

    invariant if trail.is_whole {
      every loss in losses { is_deserved(plan, goal, loss) }
    }

    invariant if trail.is_whole {
      every done in 0..step { has_all(losses, plan, goal, done) }
    }

    var output = finder.marked(step + 1, engine.apply(stage.action, input.rows))
    if not trail.is_whole {
      fixed_values.discount(stage, trail.rows[step + 1], input, edit output)
    }

    prove if trail.is_whole {
      every at in 0..input.rows.size {
        is_lost(at, input, output) == is_stopped(plan, goal, step, at)
      }
    }

    losses.append(lost_rows(step, stage, input, output))

    if stage.action is :join(lookup) {
      losses.append(lost_records(step, lookup, finder.mark_records(step, lookup), input, output))
    }

    input = output
  }

  losses
}

// Returns a loss for each candidate that the step receives, and makes no candidate from.
fn lost_rows(step: Size, stage: Stage, input: Marked, output: Marked) -> List<Loss> {
  claim every loss in result {
    loss.step == step and any at, row in input.rows {
      is_lost(at, input, output) and is_about_row(loss, stage, row)
    }
  }

  claim every at, row in input.rows {
    if is_lost(at, input, output) {
      any loss in result { loss.step == step and is_about_row(loss, stage, row) }
    }
  }

  winners = engine.winners_of(stage.action, input.rows)
  lost_positions(input, output).map(at => {
    loss_of_row(step, stage, input.rows[at], () => input.rows[winners[at]])
  })
}

fn lost_positions(input: Marked, output: Marked) -> List<Size> {
  claim every at in result { at < input.rows.size }
  claim every at in 0..input.rows.size { result.has(at) == is_lost(at, input, output) }

  var survives = List.filled(input.rows.size, false)
  for at, row in output.rows {
    invariant every position in 0..input.rows.size {
      survives[position] == any i in 0..at {
        output.rows[i].parent == position and output.is_candidate.get(i) == true
      }
    }

    if output.is_candidate[at] { survives[row.parent] = true }
  }

  var lost = List<Size>()
  for at in 0..input.rows.size {
    if input.is_candidate[at] and not survives[at] { lost.push(at) }
  }

  lost
}

// Returns a loss for each candidate in the join's table that isn't in any candidate that it makes.
fn lost_records(
  step: Size,
  lookup: Lookup,
  is_candidate: [Bool],
  input: Marked,
  output: Marked,
) -> List<Loss> {
  claim every loss in result { loss.step == step and is_about_record(loss, lookup) }
  claim every loss in result {
    every at, child in output.rows {
      not is_joined_from(loss, input.rows, child) or output.is_candidate.get(at) != true
    }
  }

  var made_from = List.filled(lookup.table.rows.size, List<Size>())
  for at, row in output.rows {
    invariant every done, child in output.rows[..at] {
      if input.rows.get(child.parent) is some(parent)
          and child.sources.get(parent.sources.size) is some(source) {
        made_from.get(source.record) is some(children) and children.has(done)
      }
    }

    // A left join's row gains no source if it has no partner.
    if row.sources.get(input.rows[row.parent].sources.size) is some(source) {
      made_from[source.record].push(at)
    }
  }

  var losses = List<Loss>()
  for record in 0..lookup.table.rows.size {
    if not is_candidate[record] or made_from[record].any(at => output.is_candidate[at]) { continue }
    partners = made_from[record].flat_map(at => input.rows[output.rows[at].parent].sources.value)
    losses.push(loss_of_record(step, lookup, record, partners))
  }

  losses
}

// The rest is for claims.

// No step is blamed unfairly, and none that stops a candidate is let off.
pub spec fn is_exact(losses: [Loss], plan: Plan, goal: Pattern) -> Bool {
  (every loss in losses { is_deserved(plan, goal, loss) })
    and every step in 0..plan.stages.size { has_all(losses, plan, goal, step) }
}

// The row that a step receives at this position could become the described one, and nothing that
// the step makes from it could.
spec fn is_stopped(plan: Plan, goal: Pattern, step: Int, at: Int) -> Bool {
  engine.received(plan, step).get(at) is some(row)
    and could_become(plan, goal, step, known(row.cells))
    and every child in engine.received(plan, step + 1) {
      child.parent != at or not could_become(plan, goal, step + 1, known(child.cells))
    }
}

// The blamed step stops this very row, or joins this very record into nothing that could become the
// described row.
spec fn is_deserved(plan: Plan, goal: Pattern, loss: Loss) -> Bool {
  stage = plan.stages.get(loss.step) else return false
  rows = engine.received(plan, loss.step)
  (any at, row in rows {
    is_about_row(loss, stage, row) and is_stopped(plan, goal, loss.step, at)
  })
    or (stage.action is :join(lookup)
      and is_about_record(loss, lookup)
      and every child in engine.received(plan, loss.step + 1) {
        not is_joined_from(loss, rows, child)
          or not could_become(plan, goal, loss.step + 1, known(child.cells))
      })
}

// The join added the loss's record to one of these rows, to make the child.
spec fn is_joined_from(loss: Loss, rows: [Row], child: Row) -> Bool {
  rows.get(child.parent) is some(parent)
    and child.sources.value == parent.sources.value + loss.sources
}

// There's a loss for every row that this step stops.
spec fn has_all(losses: [Loss], plan: Plan, goal: Pattern, step: Int) -> Bool {
  stage = plan.stages.get(step) else return true
  every at, row in engine.received(plan, step) {
    if is_stopped(plan, goal, step, at) {
      any loss in losses { loss.step == step and is_about_row(loss, stage, row) }
    }
  }
}

// Any row that could become the described one, at any step, has a loss that was made from it.
pub spec fn explains_all(losses: [Loss], plan: Plan, goal: Pattern) -> Bool {
  every step in 0..=plan.stages.size { explains(losses, plan, goal, step) }
}

spec fn explains(losses: [Loss], plan: Plan, goal: Pattern, step: Int) -> Bool {
  every row in engine.received(plan, step) {
    if could_become(plan, goal, step, known(row.cells)) {
      any loss in losses { row.sources.value.is_prefix_of(loss.sources) }
    }
  }
}

// A candidate is either stopped or has a child that's one, and the output has none.
pub proof fn none_is_unexplained(losses: [Loss], plan: Plan, goal: Pattern, step: Int) {
  require 0 <= step <= plan.stages.size
  require is_exact(losses, plan, goal)
  require every row in engine.received(plan, plan.stages.size) { not goal.admits(known(row.cells)) }
  claim every later in step..=plan.stages.size { explains(losses, plan, goal, later) }
  decreases plan.stages.size - step

  if step < plan.stages.size { none_is_unexplained(losses, plan, goal, step + 1) }
}

// The blamed step gets this very row from the step before it, or this record from its joined table.
pub spec fn was_received(plan: Plan, loss: Loss) -> Bool {
  stage = plan.stages.get(loss.step) else return false
  (any row in engine.received(plan, loss.step) { is_about_row(loss, stage, row) })
    or (stage.action is :join(lookup) and is_about_record(loss, lookup))
}

// The row is a candidate, and nothing that the step makes from it is one.
spec fn is_lost(position: Int, input: Marked, output: Marked) -> Bool {
  input.is_candidate.get(position) == true and every at, row in output.rows {
    row.parent != position or output.is_candidate.get(at) != true
  }
}
