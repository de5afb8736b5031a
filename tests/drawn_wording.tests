import random
import whynot { Pipeline }
import ./model { is_described, without }
import ./questions { Question }

fn questions_from(seed: u64) -> List<Question> {
  var rng = random.new(seed)
  List.filled_by(5, _ => questions.with_obstacles(edit rng))
    + List.filled_by(2, _ => questions.with_many_sets(edit rng))
    + List.filled_by(2, _ => questions.with_duplicates(edit rng))
}

// Reads the number that follows these words, as a person would.
fn count_after(line: Str, words: Str) -> Int {
  (_, rest) = line.cut_text(words)
  (count, _) = (rest else return 0).cut(' ')
  if count == "the" { 1 } else { count.replace(",", "").to_int() else panic("it's a count") }
}

test "the words alone say how many rows each change adds to the output and takes away" (seed: u64) {
  for asked in questions_from(seed) {
    answer = whynot.explain_in_full(asked.sources, asked.pipeline, asked.expected)
    :lost(report) = answer else continue
    var changed: List<Pipeline> = report.suggestions.map(it => it.applied_to(asked.pipeline))
    if report.change_set is some(set) { changed.push(set.applied_to(copy asked.pipeline)) }

    words = answer.describe(asked.pipeline)
    lines = words.lines().filter(line => line.starts_with("  a rerun "))
    expect lines.size == changed.size
    before = model.output(asked.sources, asked.pipeline)
    for at, line in lines {
      after = model.output(asked.sources, changed[at])
      expect count_after(line, "produces ") == after.count(row => is_described(row, asked.expected))
      expect count_after(line, "produces ") + count_after(line, "admits ")
        == without(after, before).size
      expect count_after(line, "pushes out ") == without(before, after).size
    }
  }
}
