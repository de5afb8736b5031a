// Follows each lost row on, through the runs in which it alone is let past what stops it.

import json { Json }
import ./backward { Trail }
import ./blame { Loss }
import ./candidates { Finder }
import ./engine { Row, Source }
import ./imagined { Imagined }
import ./plans { Action, Plan }
import ./rivals { Delta }
import ./tables { record_of }

pub data Route {
  // The first is a real loss. Each other is where the row would be lost, if let past those before.
  obstacles: List<Loss>,
  sources: List<Source>,  // The records that the row is made from in the end.
  reaches_output: Bool,   // If it doesn't, its last obstacle is an inner or left join.
}

pub Route is Json

// Returns the routes of a row that's missing, in the order of their losses and then in row order.
pub fn follow(plan: Plan, trail: Trail) -> List<Route> {
  proved require trail.is_valid(plan)

  var finder = Finder.new(plan, trail), run = Imagined.new(plan), routes = List<Route>()
  first_rows = engine.first_rows(plan)
  var obstacles = List<Loss>(), tasks = visits(edit finder, 0, first_rows)
  run.change(0, Delta { new: first_rows })
  while tasks.pop() is some(task) {
    match task {
      :take_back(step, delta) => {
        run.change(step, delta)
        _ = obstacles.pop()
      }
      :visit(step, row) if step == plan.stages.size =>
        routes.push(Route { obstacles, sources: row.sources.value, reaches_output: true })
      :visit(step, row) => {
        made = run.made_from(step, row)
        onward = visits(edit finder, step + 1, made)
        if not onward.is_empty() {
          tasks.append(onward)
        } else if let_past(plan.stages[step].action, row) is some(passed) {
          obstacles.push(loss_of(run, step, row))
          run.change(step + 1, Delta { gone: made, new: [passed] })
          tasks.push(:take_back(step + 1, Delta { gone: [passed], new: made }))
          tasks.push(:visit(step + 1, passed))
        } else {
          routes.push(Route {
            obstacles: obstacles + [loss_of(run, step, row)],
            sources: row.sources.value,
            reaches_output: false,
          })
        }
      }
    }
  }

  routes.sorted_by(route => route.obstacles[0].step)
}

// What's left to do is a stack, so that one route is finished before the next is imagined.
type Task =
  | visit(step: Size, Row)        // The step receives this candidate.
  | take_back(step: Size, Delta)  // Every route past the latest obstacle has been followed.

// Returns a task for each of these rows that's a candidate, with the first row's on top.
fn visits(edit finder: Finder, step: Size, rows: [Row]) -> List<Task> {
  is_candidate = finder.mark_rows(step, rows)
  var tasks = List<Task>()
  for at, row in reverse rows {
    if is_candidate[at] { tasks.push(:visit(step, row)) }
  }

  tasks
}

// Returns what a step would pass on if it let past a row that it stops, or none if it can't.
fn let_past(action: Action, row: Row) -> Row? {
  match action {
    :join(lookup) if lookup.kind != :anti => none
    :overwrite(write) => {
      cells = engine.written_if(not write.applies(row.cells), write, row.cells)
      Row { ..row, cells: Frozen.of(cells) }
    }
    :filter(_) | :join(_) | :deduplicate(_, _) | :rename | :select(_) => row
  }
}

fn loss_of(run: Imagined, step: Size, row: Row) -> Loss {
  stage = run.plan.stages[step]
  Loss {
    step,
    sources: row.sources.value,
    row: record_of(stage.columns, row.cells),
    reason: blame.reason_for(stage, row.cells, run.winner(step, row) else row),
  }
}
