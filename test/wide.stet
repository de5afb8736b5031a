// Checks that columns which have no bearing on one another add to a question's cost, and don't
// multiply it. This measures the process's peak memory, so it's a script of its own.

import json
import unix
import whynot {
  Answer, Condition, Loss, Operand, Overwrite, Pipeline, Record, Source, Step, Table, Tables, Test,
  Value, int,
}

data Question { sources: Tables, pipeline: Pipeline, expected: Record }

data Measured { answer: Answer, ms: Int, peak_mb: Int }

fn usage() -> (Int, Int) {
  :ok(user, system, bytes) = Process.resource_usage() else panic("a process can measure itself")
  ((user + system) / 1000, bytes / 1_000_000)
}

fn ask(question: Question) -> Measured {
  (started, _) = usage()
  answer = whynot.explain(question.sources, question.pipeline, question.expected)
  (ended, peak_mb) = usage()
  Measured { answer, ms: ended - started, peak_mb }
}

fn overwrite(column: Str, to: Operand, tested: Str, test: Test) -> Step {
  :overwrite(Overwrite { column, to, when: Condition { column: tested, test } })
}

// Each column is cleaned twice. The email is hidden before it's copied, so the contact can't be
// had.
fn cleaned_twice(columns: Size) -> Question {
  names = List.filled_by(columns, at => "c{at}")
  var record = json.decode<Record>(`{"spend": 80, "email": "bo@x"}`)
  var expected = json.decode<Record>(`{"email": "?", "contact": "bo@x"}`)
  for name in names {
    record[name] = :text("N/A")
    expected[name] = :text("none")
  }

  var steps = names.map(name => overwrite(name, :value(:null), name, :equals(:text("N/A"))))
  steps.append(names.map(name => overwrite(name, :value(:text("none")), name, :equals(:null))))
  steps.push(overwrite("email", :value(:text("?")), "spend", :below(int(100))))
  steps.push(:overwrite(Overwrite { column: "contact", to: :column("email") }))
  sources: Tables = Map.of_pairs([("customers", Table.of_records([record]))])
  Question { sources, pipeline: Pipeline { from: "customers", steps }, expected }
}

// A backup could have supplied the contact, had it not been cleared.
fn with_backup(take question: Question) -> Question {
  var record = question.sources["customers"].records()[0]
  record["backup"] = :text("bo@x")
  question.sources["customers"] = Table.of_records([record])
  question.pipeline.steps.insert(0, overwrite("backup", :value(:null), "spend", :below(int(100))))
  question.pipeline.steps.push(
    overwrite("contact", :column("backup"), "email", :equals(:text("?")))
  )
  question
}

fn is_overwritten(losses: [Loss], step: Size, column: Str, new_value: Value) -> Bool {
  losses is [loss]
    and loss.step == step
    and loss.sources == [Source { table: "customers", record: 0 }]
    and loss.reason == :overwritten(column, :text("bo@x"), new_value)
}

fn is_cheap(what: Str, asked: Measured) -> Bool {
  if asked.ms < 1000 and asked.peak_mb < 200 { return true }
  Console.print("{what} took {asked.ms} ms and {asked.peak_mb} MB")
  false
}

fn a_cleaned_record_is_cheap(columns: Size) -> Bool {
  without = ask(cleaned_twice(columns))
  backed_up = ask(with_backup(cleaned_twice(columns)))
  is_cheap("{columns} columns", without)
    and is_cheap("{columns} columns and a backup", backed_up)
    and without.answer is :partial_matches(losses)
    and is_overwritten(losses, 2 * columns, "email", :text("?"))
    and backed_up.answer is :lost(report)
    and is_overwritten(report.losses, 0, "backup", :null)
    and report.suggestions.is_empty()
}

// The narrow questions come first, so that a cost which doubles fails before it fills the memory.
fn main() -> u8 {
  if a_cleaned_record_is_cheap(18) and a_cleaned_record_is_cheap(200) { 0 } else { 1 }
}
