import random
import whynot { Condition, Loss, Pipeline, Record, Source, Step, Test, Value }
import ./model { Line, children, could_become, is_described, lines_before }
import ./questions { Question, question }

// Each seed makes several questions, since any one kind of answer is fairly rare.
fn questions_from(seed: u64) -> List<Question> {
  var rng = random.new(seed)
  List.filled_by(20, _ => question(edit rng))
}

test "each test passes the values that the model's does" {
  a = questions.all_values()[each(0..questions.all_values().size)]
  for test in questions.tests_of(a, :null) {
    for value in questions.all_values() {
      record: Record = Map.of_pairs([("a", value)])
      expect test.passes(value) == model.meets(record, Condition { column: "a", test })
    }
  }
}

test "the output is the model's, and exactly its described rows are reported as present" (
  seed: u64,
) {
  for asked in questions_from(seed) {
    output = model.output(asked.sources, asked.pipeline)
    table = whynot.run(asked.sources, asked.pipeline)
    expect table.records() == output
    expect table.columns
      == model.columns_before(asked.sources, asked.pipeline, asked.pipeline.steps.size)
    described = output.filter(record => is_described(record, asked.expected))
    answer = whynot.explain(asked.sources, asked.pipeline, asked.expected)
    expect if described.is_empty() {
      answer is not :present(_)
    } else {
      answer == :present(described)
    }
  }
}

test "a blamed step receives the candidate, and passes on nothing that could be the row" (
  seed: u64,
) {
  for asked in questions_from(seed) {
    for loss in whynot.explain(asked.sources, asked.pipeline, asked.expected).losses() {
      if loss.sources[0].table == "main" {
        check_row(asked, loss)
      } else {
        check_record(asked, loss)
      }
    }
  }
}

fn is_on_track(asked: Question, step: Int, line: Line) -> Bool {
  could_become(asked.sources, asked.pipeline.steps[step..], line, asked.expected)
}

fn check_row(asked: Question, loss: Loss) {
  step = asked.pipeline.steps[loss.step]
  lines = lines_before(asked.sources, asked.pipeline, loss.step)
  at = lines.find(Line { record: loss.row, sources: loss.sources }) else panic("never received")
  passed = children(asked.sources, step, lines, at)
  expect not passed.any(line => is_on_track(asked, loss.step + 1, line))

  match (step, loss.reason) {
    (:filter(_) | :filter_any(_), :filtered) => expect passed.is_empty()
    (:join(join), :no_partner(key)) => {
      expect partners(asked, loss).is_empty() and is_described(loss.row, key)
      expect join.on.all(pair => key.has(pair.0))
    }
    (:join(_), :wrong_partners(found)) =>
      expect found == partners(asked, loss) and passed.size == found.size
    (:join(_), :excluded_by(found)) => expect passed.is_empty() and partners(asked, loss).has(found)
    (:overwrite(_), :overwritten(column, old_value, new_value)) => {
      expect (loss.row.get(column) else :null) == old_value
        and passed[0].record[column] == new_value
      expect old_value != new_value
    }
    (:overwrite(overwrite), :not_overwritten(_)) => {
      expect overwrite.when is some(condition) and not model.meets(loss.row, condition)
    }
    (:deduplicate(rule), :replaced_by(winner)) => {
      expect passed.is_empty()
      expect lines_before(asked.sources, asked.pipeline, loss.step + 1).any(line => {
        line.sources == winner and rule.key.all(name => line.record[name] == loss.row[name])
      })
    }
    else => panic("the reason doesn't suit the step")
  }
}

fn partners(asked: Question, loss: Loss) -> List<Source> {
  :join(join) = asked.pipeline.steps[loss.step] else panic("it's a join")
  model.records(asked.sources, join.table)
    .filter(other => model.are_partners(join, loss.row, other.record))
    .map(other => other.sources[0])
}

fn check_record(asked: Question, loss: Loss) {
  :join(join) = asked.pipeline.steps[loss.step] else panic("only a join receives another table")
  expect model.records(asked.sources, join.table)
    .has(Line { record: loss.row, sources: loss.sources })
  lines = lines_before(asked.sources, asked.pipeline, loss.step)
  var paired = List<Source>()
  for at, line in lines {
    if not model.are_partners(join, line.record, loss.row) { continue }
    paired.extend(line.sources)
    for child in children(asked.sources, :join(join), lines, at) {
      expect child.sources.last() != loss.sources[0] or not is_on_track(asked, loss.step + 1, child)
    }
  }

  expect if paired.is_empty() {
    loss.reason is :no_partner(_)
  } else {
    loss.reason == :wrong_partners(paired)
  }
}

test "just the rows that could have become the expected one are followed" (seed: u64) {
  for asked in questions_from(seed) {
    answer = whynot.explain(asked.sources, asked.pipeline, asked.expected)
    if answer is :present(_) { continue }
    var ended = List<(Size, List<Source>)>()
    for position, step in asked.pipeline.steps {
      lines = lines_before(asked.sources, asked.pipeline, position)
      for at, line in lines {
        goes_on = children(asked.sources, step, lines, at)
          .any(child => is_on_track(asked, position + 1, child))
        if is_on_track(asked, position, line) and not goes_on {
          ended.push((position, line.sources))
        }
      }
    }

    found = if answer is :lost(report) { report.losses } else { [] }
    reported =
      found.filter(loss => loss.sources[0].table == "main").map(loss => (loss.step, loss.sources))
    expect reported == ended
  }
}

test "a joined record that could supply the whole description is followed too" (seed: u64) {
  for asked in questions_from(seed) {
    answer = whynot.explain(asked.sources, asked.pipeline, asked.expected)
    if answer is :present(_) { continue }
    for position, step in asked.pipeline.steps {
      :join(join) = step else continue
      if join.kind == :anti { continue }
      for other in model.records(asked.sources, join.table) {
        (with_it, with_its_key) = model.lone_record(asked.sources, asked.pipeline, position, other)
        if is_on_track(asked, position + 1, with_it)
            and not is_on_track(asked, position + 1, with_its_key) {
          expect answer is :lost(report)
            and report.losses.any(loss => loss.sources.has(other.sources[0]))
        }
      }
    }
  }
}

test "a filter gets a suggestion just if one works, and it's the smallest and counted right" (
  seed: u64,
) {
  for asked in questions_from(seed) { check_suggestions(asked) }
}

test "suggestions are right when the rows that they admit displace each other" (seed: u64) {
  var rng = random.new(seed)
  for _ in 0..10 { check_suggestions(questions.with_duplicates(edit rng)) }
}

fn check_suggestions(asked: Question) {
  :lost(report) = whynot.explain(asked.sources, asked.pipeline, asked.expected) else return
  expect report.suggestions.all(suggestion => asked.pipeline.steps[suggestion.step] is :filter(_))
  for position, step in asked.pipeline.steps {
    :filter(condition) = step else continue
    working = report.losses
      .filter(loss => loss.step == position)
      .map(loss => with_step(asked, position, letting_in(condition, loss.row[condition.column])))
      .filter(
        changed => model.output(asked.sources, changed)
          .any(row => is_described(row, asked.expected))
      )
    offered = report.suggestions.filter(suggestion => suggestion.step == position)
    expect offered.size == min(working.size, 1)

    suggestion = offered.first() else continue
    changed = suggestion.applied_to(asked.pipeline)
    let_past = lines_before(asked.sources, changed, position + 1)
    others = working.map(other => lines_before(asked.sources, other, position + 1))
    expect others.has(let_past) and others.all(other => other.size >= let_past.size)
    expect lines_before(asked.sources, asked.pipeline, position + 1).all(line => let_past.has(line))

    before = model.output(asked.sources, asked.pipeline)
    after = model.output(asked.sources, changed)
    added = without(after, before)
    expect suggestion.expected_rows == added.count(row => is_described(row, asked.expected))
    expect suggestion.other_rows == added.count(row => not is_described(row, asked.expected))
    expect suggestion.displaced_rows == without(before, after).size
  }
}

// Keeps what the condition did and the value, and for a bound, everything between the two.
fn letting_in(condition: Condition, value: Value) -> Step {
  extra: Test = match condition.test {
    :at_least(bound) | :above(bound) if model.comes_before(value, bound) => :at_least(value)
    :at_most(bound) | :below(bound) if model.comes_before(bound, value) => :at_most(value)
    else => :equals(value)
  }

  :filter_any([condition, Condition { ..condition, test: extra }])
}

fn with_step(asked: Question, position: Int, step: Step) -> Pipeline {
  var changed = copy asked.pipeline
  changed.steps[position] = step
  changed
}

fn without(take rows: List<Record>, others: [Record]) -> List<Record> {
  for other in others {
    if rows.find(other) is some(at) { _ = rows.remove(at) }
  }

  rows
}
