// Reads the words of the answers to random questions.

import json
import random
import whynot { Answer, Loss, Pipeline, Record, Report, Table }
import ../helpers/questions { Question }
import ../helpers/reports { routes_of }
import ../models/counts_model { counts }

fn questions_from(seed: u64) -> List<Question> {
  var rng = random.new(seed)
  List.filled_by(5, _ => questions.with_obstacles(edit rng))
    + List.filled_by(2, _ => questions.with_many_sets(edit rng))
    + List.filled_by(2, _ => questions.with_duplicates(edit rng))
}

// Reads the number that follows these words, as a person would.
fn count_after(line: Str, words: Str) -> Int {
  (_, rest) = line.cut_text(words)
  (count, _) = (rest else return 0).cut(' ')
  if count == "the" { 1 } else { count.replace(",", "").to_int() else panic("it's a count") }
}

test "the words alone say how many rows each change adds to the output and takes away" (seed: u64) {
  for asked in questions_from(seed) {
    answer = whynot.explain_in_full(asked.sources, asked.pipeline, asked.expected)
    :lost(report) = answer else continue
    var changed: List<Pipeline> = report.suggestions.map(it => it.applied_to(asked.pipeline))
    if report.change_set is some(set) { changed.push(set.applied_to(copy asked.pipeline)) }

    words = answer.describe(asked.pipeline)
    lines = words.lines().filter(line => line.starts_with("  a rerun "))
    expect lines.size == changed.size
    for at, line in lines {
      (expected_rows, other_rows, displaced_rows) = counts(asked, changed[at])
      expect count_after(line, "produces ") == expected_rows
      expect count_after(line, "admits ") == other_rows
      expect count_after(line, "pushes out ") == displaced_rows
    }
  }
}

// Makes the column "a" longer, so that any kind of step that names it has about 200 bytes or more.
fn with_long_name(take asked: Question, extra: Size) -> Question {
  long = "a" + "_".repeat(extra)
  for name in asked.sources.keys() {
    table = asked.sources[name]
    columns = table.columns.map(column => if column == "a" { copy long } else { column })
    asked.sources[name] = Table.new(columns, table.rows)
  }

  asked.pipeline = Pipeline.from_json(json.encode(asked.pipeline).replace(`a"`, long + `"`))
  asked.expected = json.decode<Record>(json.encode(asked.expected).replace(`a"`, long + `"`))
  asked
}

// Returns the words for the loss's step, from the heading of an answer that has only that loss.
fn words_for(loss: Loss, pipeline: Pipeline) -> Text {
  alone = Answer.lost(Report { losses: [loss], suggestions: [] }).describe(pipeline)
  alone.lines()[1].trim_prefix("Lost at steps[{loss.step}], ").trim_suffix(":")
}

test "the routes write out a long step once and a short one always, and headings are whole" (
  seed: u64,
) {
  var rng = random.new(seed)
  for _ in 0..5 {
    asked = with_long_name(questions.with_obstacles(edit rng), 160 + rng.below(40))
    answer = whynot.explain_in_full(asked.sources, asked.pipeline, asked.expected)
    :lost(report) = answer else continue
    var later = List<Text>()
    for route in routes_of(report) {
      for loss in route.obstacles[1..] {
        own = words_for(loss, asked.pipeline)
        whole = "      steps[{loss.step}], {own}:"
        is_repeat = own.size > 200 and later.has(whole)
        later.push(if is_repeat { "      steps[{loss.step}], as above:" } else { whole })
      }
    }

    words = answer.describe(asked.pipeline)
    expect words.lines().filter(line => line.starts_with("      steps[")).map(line => copy line)
      == later
    for loss in report.losses {
      expect words.contains("Lost at steps[{loss.step}], {words_for(loss, asked.pipeline)}:\n")
    }
  }
}
