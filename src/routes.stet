// Follows each lost row on, through the runs in which it alone is let past what stops it.

import json { Json }
import ./backward { Trail }
import ./candidates { Finder }
import ./deltas { Delta }
import ./engine { Row, Source }
import ./imagined { Imagined }
import ./losses { Loss, loss_of_row }
import ./plans { Action, Plan, pick }
import ./values { Value }

pub data Route {
  // The first is a real loss. Each other is where the row would be lost, if let past those before.
  obstacles: List<Loss>,
  sources: List<Source>,  // The records that the row is made from in the end.
  reaches_output: Bool,   // If it doesn't, its last obstacle is an inner or left join.
}

pub Route is Json

// Returns the routes of a row that's missing, in the order of their losses and then in row order.
pub fn follow(plan: Plan, trail: Trail) -> List<Route> {
  proved require trail.is_valid(plan)

  var walk = Walk { finder: Finder.new(plan, trail), run: Imagined.new(plan) }
  first_rows = engine.first_rows(plan)
  walk.run.change(0, Delta { new: first_rows })
  walk.visit(0, first_rows)
  while walk.tasks.pop() is some(task) {
    match take task {
      :let_past(Stop { loss, made, passed }) => {
        next = Size(loss.step + 1)
        walk.obstacles.push(loss)
        walk.run.change(next, Delta { gone: made, new: [passed] })
        walk.tasks.push(:take_back(next, Delta { gone: [passed], new: made }))
        walk.visit(next, [passed])
      }
      :take_back(step, delta) => {
        walk.run.change(step, delta)
        _ = walk.obstacles.pop()
      }
    }
  }

  var routes = take walk.routes
  routes.sort_by(route => (route.obstacles[0].step, route.sources.map(source => source.record)))
  routes
}

type Walk {
  finder: Finder,
  run: Imagined,
  obstacles: List<Loss> = [],  // Those that let their row past in that run.
  tasks: List<Task> = [],
  routes: List<Route> = [],
}

// What's left to do is a stack, so that one route is finished before the next is imagined.
type Task =
  | let_past(Stop)
  | take_back(step: Size, Delta)  // Every route past the latest obstacle has been followed.

// A step makes these rows from a candidate, and would make the other if it let the candidate past.
data Stop { loss: Loss, made: List<Row>, passed: Row }

// Follows the candidates among the rows that a step receives, each as far as its next obstacle.
fn Walk.visit(edit self, first: Size, received: [Row]) {
  var rows = candidates_in(edit @finder, first, received), stops = List<Stop>()
  for step in first..@run.plan.stages.size {
    if rows.is_empty() { break }
    stage = @run.plan.stages[step]
    for row in take replace(edit rows, []) {
      made = @run.made_from(step, row)
      onward = candidates_in(edit @finder, step + 1, made)
      if not onward.is_empty() {
        rows.append(onward)
        continue
      }

      loss = loss_of_row(step, stage, row, () => @run.winner(step, row))
      if let_past(stage.action, row) is some(passed) {
        stops.push(Stop { loss, made, passed })
      } else {
        obstacles = @obstacles + [loss]
        @routes.push(Route { obstacles, sources: row.sources.value, reaches_output: false })
      }
    }
  }

  for row in rows {
    @routes.push(Route { obstacles: @obstacles, sources: row.sources.value, reaches_output: true })
  }

  if stops.size > 1 and @run.last_costly_removal() is some(last) {
    stops = sharing_keys(stops, stops.map(stop => keys_ahead(edit @finder, stop, last)))
  }

  stops.reverse()
  for stop in take stops { @tasks.push(:let_past(stop)) }
}

fn candidates_in(edit finder: Finder, step: Size, rows: [Row]) -> List<Row> {
  is_candidate = finder.mark_rows(step, rows)
  var found = List<Row>()
  for at, row in rows {
    if is_candidate[at] { found.push(row) }
  }

  found
}

// A row's key at a step that removes duplicates.
data Key { step: Size, values: List<Value> }

// Returns the keys that the routes from this stop will have, up to and including the step `last`.
fn keys_ahead(edit finder: Finder, stop: Stop, last: Size) -> Set<Key> {
  var rows: List<Row> = [stop.passed], keys = Set<Key>()
  for step in stop.loss.step + 1..=last {
    action = finder.plan.stages[step].action
    if action is :deduplicate(key, _) {
      for row in rows { keys.add(Key { step, values: pick(row.cells, key) }) }
      continue
    }

    for row in take replace(edit rows, []) {
      onward = candidates_in(edit finder, step + 1, engine.apply(action, [row]))
      if onward.is_empty() and let_past(action, row) is some(passed) { rows.push(passed) }
      rows.append(onward)
    }
  }

  keys
}

// Rows with the same key displace the same duplicate, whose partners only have to leave the run
// once if their routes are followed in turn. So this groups the stops by the keys that most share.
fn sharing_keys(take stops: List<Stop>, keys: [Set<Key>]) -> List<Stop> {
  var counts = Map<Key, Int>()
  for own in keys {
    for key in own { counts.increment(key) }
  }

  commonest_first =
    Set.of(counts.keys().filter(key => counts[key] > 1).sorted_by(key => -counts[key]))
  ranks = keys.map(own => own.filter_map(key => commonest_first.position(key)).sorted())
  List.filled_by(stops.size, at => at).sorted_by(at => ranks[at][..]).map(at => stops[at])
}

// Returns what a step would pass on if it let past a row that it stops, or none if it can't.
fn let_past(action: Action, row: Row) -> Row? {
  match action {
    :join(lookup) if lookup.kind != :anti => none
    :overwrite(write) => {
      cells = engine.written_if(not write.applies(row.cells), write, row.cells)
      Row { ..row, cells: Frozen.of(cells) }
    }
    :filter(_) | :join(_) | :deduplicate(_, _) | :rename | :select(_) => row
  }
}
