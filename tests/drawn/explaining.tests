// Compares the answers to random questions with the models'.

import random
import whynot { Answer, Condition, Conflict, Loss, Pipeline, Record, Search, Source, Step }
import ../helpers/questions { Question, question }
import ../helpers/writing
import ../models/counts_model { counts }
import ../models/model {
  Line, children, could_become, is_described, letting_in, lines_before, without,
}
import ../models/origins

// Each seed makes several questions, since any one kind of answer is fairly rare.
fn questions_from(seed: u64) -> List<Question> {
  var rng = random.new(seed)
  List.filled_by(20, _ => question(edit rng))
    + List.filled_by(10, _ => questions.with_overwrites(edit rng))
}

test "each test passes the values that the model's does" {
  a = questions.all_values[each(0..questions.all_values.size)]
  for test in questions.tests_of(a, :null) {
    for value in questions.all_values {
      record: Record = Map.of_pairs([("a", value)])
      expect test.passes(value) == model.meets(record, Condition { column: "a", test })
    }
  }
}

test "the output is the model's, and exactly its described rows are reported as present" (
  seed: u64,
) {
  for asked in questions_from(seed) {
    output = model.output(asked.sources, asked.pipeline)
    table = whynot.run(asked.sources, asked.pipeline)
    expect table.records() == output
    expect table.columns
      == model.columns_before(asked.sources, asked.pipeline, asked.pipeline.steps.size)
    described = output.filter(record => is_described(record, asked.expected))
    answer = whynot.explain(asked.sources, asked.pipeline, asked.expected)
    expect if described.is_empty() {
      answer is not :present(_)
    } else {
      answer == :present(described)
    }
  }
}

test "a blamed step receives the candidate, and passes on nothing that could be the row" (
  seed: u64,
) {
  for asked in questions_from(seed) {
    answer = whynot.explain(asked.sources, asked.pipeline, asked.expected)
    (of_rows, of_records) = split_losses(asked, answer)
    for loss in of_rows { check_row(asked, loss) }
    for loss in of_records { check_record(asked, loss) }
  }
}

// Parts the losses of rows from those of joined records, which come last at each step. A table's
// name can't tell them apart, since it may be joined with itself.
fn split_losses(asked: Question, answer: Answer) -> (List<Loss>, List<Loss>) {
  expect answer.losses().map(loss => loss.step).is_sorted()
  var of_rows = List<Loss>(), of_records = List<Loss>()
  for position, losses in answer.losses().group_by(loss => loss.step) {
    rows = ended_rows(asked, position, answer is :lost(_)).size
    of_rows.extend(losses.first_items(rows))
    of_records.extend(losses[min(rows, losses.size)..])
  }

  (of_rows, of_records)
}

fn lines_at(losses: [Loss], position: Int) -> List<Line> {
  losses
    .filter(loss => loss.step == position)
    .map(loss => Line { record: loss.row, sources: loss.sources })
}

// Returns the candidates that a step receives and makes no candidate from.
fn ended_rows(asked: Question, position: Int, is_whole: Bool) -> List<Line> {
  lines = lines_before(asked.sources, asked.pipeline, position)
  var ended = List<Line>()
  for at, line in lines {
    if not is_candidate(asked, position, line, is_whole) { continue }
    passed = children(asked.sources, asked.pipeline.steps[position], lines, at)
    if not passed.any(child => is_candidate(asked, position + 1, child, is_whole)) {
      ended.push(line)
    }
  }

  ended
}

// Returns the records of a joined table that are in none of the candidates which the join makes.
fn unused_records(asked: Question, position: Int, is_whole: Bool) -> List<Line> {
  :join(join) = asked.pipeline.steps[position] else return []
  if join.kind == :anti { return [] }
  lines = lines_before(asked.sources, asked.pipeline, position)
  model.records(asked.sources, join.table).filter(other => not lines.any(line => {
    model.are_partners(join, line.record, other.record)
      and is_candidate(asked, position + 1, model.merged(join, line, other), is_whole)
  }))
}

fn is_candidate(asked: Question, position: Int, line: Line, is_whole: Bool) -> Bool {
  if is_whole { return is_on_track(asked, position, line) }
  origins.holds_part(
    origins.in_rows(asked.sources, asked.pipeline, position),
    line.record,
    asked.expected,
  ) and origins.has_held_its_own(asked.sources, asked.pipeline, position, line, asked.expected)
}

fn is_on_track(asked: Question, step: Int, line: Line) -> Bool {
  could_become(asked.sources, asked.pipeline.steps[step..], line, asked.expected)
}

fn check_row(asked: Question, loss: Loss) {
  step = asked.pipeline.steps[loss.step]
  lines = lines_before(asked.sources, asked.pipeline, loss.step)
  at = lines.find(Line { record: loss.row, sources: loss.sources }) else panic("never received")
  passed = children(asked.sources, step, lines, at)
  expect not passed.any(line => is_on_track(asked, loss.step + 1, line))

  match (step, loss.reason) {
    (:filter(_) | :filter_any(_), :filtered) => expect passed.is_empty()
    (:join(join), :no_partner(key)) => {
      expect partners(asked, loss).is_empty() and is_described(loss.row, key)
      expect Set.of(key.keys()) == Set.of(join.on.map(pair => pair.0))
    }
    (:join(_), :wrong_partners(found)) =>
      expect found == partners(asked, loss) and passed.size == found.size
    (:join(_), :excluded_by(found)) => expect passed.is_empty() and partners(asked, loss).has(found)
    (:overwrite(overwrite), :overwritten(column, old_value, new_value)) => {
      expect column == overwrite.column
      expect (loss.row.get(column) else :null) == old_value
        and passed[0].record[column] == new_value
      expect old_value != new_value
    }
    (:overwrite(overwrite), :not_overwritten(column)) => {
      expect column == overwrite.column
      expect overwrite.when is some(condition) and not model.meets(loss.row, condition)
    }
    (:deduplicate(rule), :replaced_by(winner)) => {
      expect passed.is_empty()
      expect lines_before(asked.sources, asked.pipeline, loss.step + 1).any(line => {
        line.sources == winner and rule.key.all(name => line.record[name] == loss.row[name])
      })
    }
    else => panic("the reason doesn't suit the step")
  }
}

fn partners(asked: Question, loss: Loss) -> List<Source> {
  :join(join) = asked.pipeline.steps[loss.step] else panic("it's a join")
  model.records(asked.sources, join.table)
    .filter(other => model.are_partners(join, loss.row, other.record))
    .map(other => other.sources[0])
}

fn check_record(asked: Question, loss: Loss) {
  :join(join) = asked.pipeline.steps[loss.step] else panic("only a join receives another table")
  expect model.records(asked.sources, join.table)
    .has(Line { record: loss.row, sources: loss.sources })
  lines = lines_before(asked.sources, asked.pipeline, loss.step)
  var paired = List<Source>()
  for at, line in lines {
    if not model.are_partners(join, line.record, loss.row) { continue }
    paired.extend(line.sources)
    for child in children(asked.sources, :join(join), lines, at) {
      expect child.sources.last() != loss.sources[0] or not is_on_track(asked, loss.step + 1, child)
    }
  }

  expect if paired.is_empty() {
    loss.reason == :no_partner(Map.of(join.on, pair => (pair.1, loss.row[pair.1])))
  } else {
    loss.reason == :wrong_partners(paired)
  }
}

test "just the rows that could have become the expected one are followed" (seed: u64) {
  for asked in questions_from(seed) {
    answer = whynot.explain(asked.sources, asked.pipeline, asked.expected)
    if answer is :present(_) { continue }
    (of_rows, _) = split_losses(asked, answer)
    for position in 0..asked.pipeline.steps.size {
      reported = if answer is :lost(_) { lines_at(of_rows, position) } else { [] }
      expect reported == ended_rows(asked, position, true)
    }
  }
}

test "a joined record that could supply the whole description is followed too" (seed: u64) {
  for asked in questions_from(seed) {
    answer = whynot.explain(asked.sources, asked.pipeline, asked.expected)
    if answer is :present(_) { continue }
    for position, step in asked.pipeline.steps {
      :join(join) = step else continue
      if join.kind == :anti { continue }
      for other in model.records(asked.sources, join.table) {
        (with_it, with_its_key) = model.lone_record(asked.sources, asked.pipeline, position, other)
        if is_on_track(asked, position + 1, with_it)
            and not is_on_track(asked, position + 1, with_its_key) {
          expect answer is :lost(report)
            and report.losses.any(loss => loss.sources.has(other.sources[0]))
        }
      }
    }
  }
}

test "a join loses the records that could supply the description and give more than the key" (
  seed: u64,
) {
  for asked in questions_from(seed) {
    answer = whynot.explain(asked.sources, asked.pipeline, asked.expected)
    if answer is not :lost(_) { continue }
    (_, of_records) = split_losses(asked, answer)
    for position, step in asked.pipeline.steps {
      :join(join) = step else continue
      reported = lines_at(of_records, position)
      in_table = origins.in_table(asked.sources, asked.pipeline, position)
      var allowed = List<Line>()
      for other in unused_records(asked, position, true) {
        (with_it, with_its_key) = model.lone_record(asked.sources, asked.pipeline, position, other)
        if not is_on_track(asked, position + 1, with_it) { continue }
        if not is_on_track(asked, position + 1, with_its_key) { expect reported.has(other) }
        added = model.added_columns(asked.sources, join)
        if origins.draws_on(in_table, added, other.record, asked.expected) { allowed.push(other) }
      }

      expect reported == allowed.filter(other => reported.has(other))
    }
  }
}

test "failing those, just the rows and records that hold their part are followed" (seed: u64) {
  for asked in questions_from(seed) {
    answer = whynot.explain(asked.sources, asked.pipeline, asked.expected)
    if answer is :present(_) | :lost(_) { continue }
    expect (answer is :no_source(_)) == answer.losses().is_empty()
    for position in 0..asked.pipeline.steps.size {
      records = unused_records(asked, position, false).filter(other => {
        origins.holds_part(
          origins.in_table(asked.sources, asked.pipeline, position),
          other.record,
          asked.expected,
        )
      })

      expect lines_at(answer.losses(), position) == ended_rows(asked, position, false) + records
    }
  }
}

test "describing a column that's the same in every row never hides that there's no source" (
  seed: u64,
) {
  for asked in questions_from(seed) {
    if whynot.explain(asked.sources, asked.pipeline, asked.expected) is not :no_source(_) {
      continue
    }

    for position in 0..=asked.pipeline.steps.size {
      var pipeline = copy asked.pipeline, expected = copy asked.expected
      for edit step in pipeline.steps[position..] {
        if edit step is :select(names) { names.push("fixed") }
      }

      pipeline.steps.insert(position, writing.overwrite("fixed", :value(:text("UK"))))
      expected["fixed"] = :text("UK")
      expect whynot.explain(asked.sources, pipeline, expected) is :no_source(_)
    }
  }
}

test "with no source, each value is counted in every column that it could come from" (seed: u64) {
  for asked in questions_from(seed) {
    :no_source(clues) = whynot.explain(asked.sources, asked.pipeline, asked.expected) else continue
    found = clues.searches
    var wanted =
      searches(asked, asked.pipeline.from, origins.in_rows(asked.sources, asked.pipeline, 0))
    for position, step in asked.pipeline.steps {
      if step is :join(join) and join.kind != :anti {
        wanted.append(
          searches(asked, join.table, origins.in_table(asked.sources, asked.pipeline, position))
        )
      }
    }

    expect found.map(search => search.table) == wanted.map(search => search.table)
    expect without(found, wanted).is_empty()
  }
}

test "with no source, each overwrite that could give a column another value is listed" (seed: u64) {
  for asked in questions_from(seed) {
    :no_source(clues) = whynot.explain(asked.sources, asked.pipeline, asked.expected) else continue
    var wanted = List<Conflict>()
    for position, step in asked.pipeline.steps {
      :overwrite(overwrite) = step else continue
      :value(value) = overwrite.to else continue
      later = origins.in_rows(asked.sources, asked.pipeline, position + 1)
      for column in asked.expected.keys().sorted() {
        if later[column].has(:column(overwrite.column)) and asked.expected[column] != value {
          wanted.push(Conflict { step: position, column, value })
        }
      }
    }

    expect clues.overwrites == wanted
  }
}

fn searches(asked: Question, table: Text, from: origins.Origins) -> List<Search> {
  origins.sought(from, asked.expected).map(((column, value)) => Search {
    table,
    column,
    value,
    matches: model.records(asked.sources, table).count(line => line.record[column] == value),
  })
}

test "a filter gets a suggestion just if one works, and it's the smallest and counted right" (
  seed: u64,
) {
  for asked in questions_from(seed) { check_suggestions(asked) }
}

test "suggestions are right when the rows that they admit displace each other" (seed: u64) {
  var rng = random.new(seed)
  for _ in 0..10 { check_suggestions(questions.with_duplicates(edit rng)) }
}

test "suggestions are right when joins and the removal of duplicates take turns" (seed: u64) {
  var rng = random.new(seed)
  for _ in 0..5 { check_suggestions(questions.with_partners(edit rng)) }
}

fn check_suggestions(asked: Question) {
  :lost(report) = whynot.explain(asked.sources, asked.pipeline, asked.expected) else return
  expect report.suggestions.all(suggestion => asked.pipeline.steps[suggestion.step] is :filter(_))
  expect report.suggestions.map(suggestion => (suggestion.other_rows, suggestion.step)).is_sorted()
  for position, step in asked.pipeline.steps {
    :filter(condition) = step else continue

    // The changes are in the order that settles a tie: bounds, and then exceptions by candidate.
    working = report.losses
      .filter(loss => loss.step == position)
      .map(loss => letting_in(condition.test, loss.row[condition.column]))
      .sorted_by(extra => extra is :equals(_))
      .map(extra => with_step(asked, position, :filter_any([
        condition,
        Condition { ..condition, test: extra },
      ])))
      .filter(
        changed => model.output(asked.sources, changed)
          .any(row => is_described(row, asked.expected))
      )
    offered = report.suggestions.filter(suggestion => suggestion.step == position)
    expect offered.size == min(working.size, 1)

    suggestion = offered.first() else continue
    changed = suggestion.applied_to(asked.pipeline)
    let_past = lines_before(asked.sources, changed, position + 1)
    others = working.map(other => lines_before(asked.sources, other, position + 1))
    expect others.min_by(other => other.size) == let_past
    expect lines_before(asked.sources, asked.pipeline, position + 1).all(line => let_past.has(line))
    expect (suggestion.expected_rows, suggestion.other_rows, suggestion.displaced_rows)
      == counts(asked, changed)
  }
}

fn with_step(asked: Question, position: Int, step: Step) -> Pipeline {
  var changed = copy asked.pipeline
  changed.steps[position] = step
  changed
}
