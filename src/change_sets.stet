// Finds the smallest set of changes to simple filters that gets a route's row through, and tries
// it.

import ./loosening { Changes }
import ./patterns { Pattern }
import ./plans { Plan }
import ./reruns { ChangeSet, Question, Replacement }
import ./rounding { Units }
import ./routes { Route }
import ./steps { Condition, Pipeline }
import ./trial { Choice, Trial }
import ./values { Value }

// Why there's neither a suggestion nor a set.
pub type NoChange =
  | other_obstacles    // No route is stopped by simple filters alone.
  | lost_as_duplicate  // Some are, but with their changes made the row is lost as a duplicate.

// A route's changes get its row past every step that looks at it alone, which leaves duplicates.
pub fn why_none(pipeline: Pipeline, routes: [Route]) -> NoChange {
  if routes.any(route => has_only_filters(pipeline, route)) {
    :lost_as_duplicate
  } else {
    :other_obstacles
  }
}

fn has_only_filters(pipeline: Pipeline, route: Route) -> Bool {
  route.obstacles.all(loss => pipeline.steps[loss.step] is :filter(_))
}

// The question must have no suggestion, which shows that no change to one filter works.
pub fn find(
  question: Question,
  plan: Plan,
  goal: Pattern,
  routes: [Route],
  units: Units,
) -> ChangeSet? {
  claim if result is some(set) { reruns.is_confirmed(question, set) }
  claim if result is some(set) { only_loosens(question.pipeline, set.replacements) }

  pipeline = question.pipeline
  var wishes = Set<List<Wish>>()
  for route in routes {
    if route.obstacles.size == 1 or not has_only_filters(pipeline, route) { continue }
    wishes.add(route.obstacles.map(loss => {
      Wish { step: loss.step, value: loss.row[condition_at(pipeline, loss.step).column] }
    }))
  }

  if wishes.is_empty() { return none }
  changes = changes_for(pipeline, wishes)
  sets = wishes.map(own => own.map(wish => {
    span = changes[wish.step].passing(wish.value) else panic("each value has a change")
    Choice { step: wish.step, change: span.start }
  }))

  var trial = Trial.new(plan, goal, changes)
  best = try smallest(edit trial, sets)
  replacements = best.map(choice => {
    Replacement { step: choice.step, replacement: changes[choice.step].replacement(choice.change) }
  })

  reruns.offer(question, replacements, units)
}

// A value that has to get past the simple filter at a step.
data Wish { step: Size, value: Value }

fn condition_at(pipeline: Pipeline, step: Size) -> read Condition {
  :filter(condition) = pipeline.steps[step] else panic("the step is a simple filter")
  condition
}

fn changes_for(pipeline: Pipeline, wishes: Set<List<Wish>>) -> Map<Size, Changes> {
  claim every step, own in result {
    pipeline.steps.get(step) is some(:filter(condition))
      and own.column == condition.column
      and own.matcher.test == condition.test
  }

  var rejected = Map<Size, List<Value>>(), changes = Map<Size, Changes>()
  for own in wishes {
    for wish in own { rejected.get_or_insert(wish.step, []).push(wish.value) }
  }

  for step, values in rejected {
    changes[step] = Changes.new(condition_at(pipeline, step), values)
  }

  changes
}

// Of the sets that work, returns the one that changes the fewest filters, then lets the fewest
// extra rows past each in turn, and then comes first.
fn smallest(edit trial: Trial, sets: [List<Choice>]) -> List<Choice>? {
  // The ties that are left, with the best on top. A tie is only split once all better ones fail.
  var ties =
    split(sets, sets.map(set => Int(set.size))).map(part => Tie { sets: part.1, extras: [] })
  while ties.pop() is some(tie) {
    depth = tie.extras.size
    if tie.sets.size == 1 or depth == tie.sets[0].size {
      if first_working(edit trial, tie) is some(at) { return tie.sets[at] }
      continue
    }

    var counts = List.filled(tie.sets.size, 0)
    for at in tie.cheap_order() {
      counts[at] = trial.extra_rows(tie.sets[at][..depth], tie.sets[at][depth])
    }

    for (count, part) in take split(tie.sets, counts) {
      ties.push(Tie { sets: part, extras: tie.extras + [count] })
    }
  }

  none
}

// Sets of one size, in their routes' order, whose first few filters let these many extra rows past.
data Tie { sets: List<List<Choice>>, extras: List<Int> }

// Groups the sets by their counts, with the largest count first.
fn split(sets: [List<Choice>], counts: [Int]) -> List<(Int, List<List<Choice>>)> {
  var groups = Map<Int, List<List<Choice>>>()
  for at, set in sets { groups.get_or_insert(counts[at], []).push(set) }
  groups.map((count, group) => (count, group)).sorted_by(part => -part.0)
}

// Orders the sets' positions so that the changes which move the most rows are remade least often.
fn Tie.cheap_order(self) -> List<Int> {
  largest_first = List.filled_by(@extras.size, at => at).sorted_by(at => -@extras[at])
  keys = @sets.map(set => largest_first.map(at => (set[at].step, set[at].change)))
  List.filled_by(@sets.size, at => at).sorted_by(at => keys[at][..])
}

fn first_working(edit trial: Trial, tie: Tie) -> Int? {
  if trial.works(tie.sets[0]) { return 0 }
  tie.cheap_order().filter(at => at > 0 and trial.works(tie.sets[at])).min()
}

// The rest is for claims.

// Each replaces a simple filter with one that reads the same column, and passes all that it did.
pub spec fn only_loosens(pipeline: Pipeline, replacements: [Replacement]) -> Bool {
  every one in replacements {
    pipeline.steps.get(one.step) is some(:filter(condition))
      and loosening.is_looser(one.replacement, condition.column, condition.test)
  }
}
