import random
import ./backward
import ./plans { Tables }
import ./steps { Condition, Deduplicate, Keep, Pipeline, Step }
import ./tables { Table }
import ./values { Record, Value, int }

// The null gives each filter an exception, besides its bounds.
const rejected: List<Value> = [int(0), int(1), int(2), :null]

fn bound_on(column: Str) -> Condition { Condition { column, test: :at_least(int(3)) } }

test "whatever was tried before, a set works and counts as it would in a fresh run" (seed: u64) {
  var rng = random.new(seed)
  values = rejected + [int(-1), int(3), int(3)]
  rows = List.filled_by(20, _ => List.filled_by(4, _ => values[rng.below(values.size)]))
  sources: Tables = Map.of_pairs([("t", Table.new(["a", "b", "c", "key"], rows))])
  steps: List<Step> = [
    :filter(bound_on("a")),
    :deduplicate(Deduplicate { key: ["key"], keep: Keep.all[rng.below(2)] }),
    :filter(bound_on("b")),
    :filter(bound_on("c")),
  ]
  changes: Map<Size, Changes> = Map.of([(0, "a"), (2, "b"), (3, "c")], pair => {
    (Size(pair.0), Changes.new(bound_on(pair.1), rejected))
  })

  expected: Record = Map.of_pairs([("key", int(3))])
  plan = plans.plan(sources, Pipeline { from: "t", steps })
  goal = backward.described(plan, expected)
  var trial = Trial.new(plan, goal, changes)
  for _ in 0..10 {
    var choices = List<Choice>(), changed = Pipeline { from: "t", steps }
    for step, own in changes {
      if rng.below(4) == 0 { continue }
      choice = Choice { step, change: rng.below(own.count()) }
      before = engine.rows_before(plans.plan(sources, changed), step + 1).size
      changed.steps[step] = own.replacement(choice.change)
      after = engine.rows_before(plans.plan(sources, changed), step + 1).size
      if rng.below(2) == 0 { expect trial.extra_rows(choices, choice) == after - before }
      choices.push(choice)
    }

    expect trial.works(choices) == not engine.run(sources, changed).matching(expected).is_empty()
  }
}
