// Checks that columns which have no bearing on one another add to a question's cost, and don't
// multiply it. This measures the process's peak memory, so it's a script of its own.

import json
import random { Rng }
import whynot {
  Answer, Condition, Join, Loss, Operand, Overwrite, Pipeline, Record, Source, Step, Table, Tables,
  Test, Value, int,
}
import ./checking { check_answer, report_of }
import ./drawing { one }
import ./measuring { check_limit, cpu_ms, peak_mb }
import ./writing { join }

data Question { sources: Tables, pipeline: Pipeline, expected: Record }

// Each question has to take less than a second, and less than 200 MB.
fn ask(what: Str, question: Question) -> Answer {
  started = cpu_ms()
  answer = whynot.explain(question.sources, question.pipeline, question.expected)
  check_limit(what, cpu_ms() - started, 999, "ms")
  check_limit(what, peak_mb(), 199, "MB")
  answer
}

fn overwrite(column: Str, to: Operand, tested: Str, test: Test) -> Step {
  :overwrite(Overwrite { column, to, when: Condition { column: tested, test } })
}

// Each column is cleaned twice. The email is hidden before it's copied, so the contact can't be
// had.
fn cleaned_twice(columns: Size) -> Question {
  names = List.filled_by(columns, at => "c{at}")
  var record = json.decode<Record>(`{"spend": 80, "email": "bo@x"}`)
  var expected = json.decode<Record>(`{"email": "?", "contact": "bo@x"}`)
  for name in names {
    record[name] = :text("N/A")
    expected[name] = :text("none")
  }

  var steps = names.map(name => overwrite(name, :value(:null), name, :equals(:text("N/A"))))
  steps.append(names.map(name => overwrite(name, :value(:text("none")), name, :equals(:null))))
  steps.push(overwrite("email", :value(:text("?")), "spend", :below(int(100))))
  steps.push(:overwrite(Overwrite { column: "contact", to: :column("email") }))
  sources: Tables = Map.of_pairs([("customers", Table.of_records([record]))])
  Question { sources, pipeline: Pipeline { from: "customers", steps }, expected }
}

// A backup could have supplied the contact, had it not been cleared.
fn with_backup(take question: Question) -> Question {
  var record = question.sources["customers"].records()[0]
  record["backup"] = :text("bo@x")
  question.sources["customers"] = Table.of_records([record])
  question.pipeline.steps.insert(0, overwrite("backup", :value(:null), "spend", :below(int(100))))
  question.pipeline.steps.push(
    overwrite("contact", :column("backup"), "email", :equals(:text("?")))
  )
  question
}

fn is_overwritten(losses: [Loss], step: Size, column: Str, new_value: Value) -> Bool {
  losses is [loss]
    and loss.step == step
    and loss.sources == [Source { table: "customers", record: 0 }]
    and loss.reason == :overwritten(column, :text("bo@x"), new_value)
}

fn a_cleaned_record_is_cheap(columns: Size) {
  without = ask("{columns} columns", cleaned_twice(columns))
  report = report_of(ask("{columns} columns and a backup", with_backup(cleaned_twice(columns))))
  is_right = without is :partial_matches(losses)
    and is_overwritten(losses, 2 * columns, "email", :text("?"))
    and is_overwritten(report.losses, 0, "backup", :null)
    and report.suggestions.is_empty()
  check_answer("{columns} columns", is_right)
}

const palette: List<Value> = [:text("N/A"), :null, :text("none")]

// Some columns that may depend on one another. Each group of them has its own number in its names.
fn group_columns(group: Size) -> List<Text> { ["a{group}", "b{group}", "c{group}"] }

// Draws what an export does to one group. All groups may read the customer's spend and default.
fn group_steps(seed: u64, group: Size) -> List<Step> {
  var rng = random.new(seed), columns = group_columns(group), steps = List<Step>()
  for at in 0..5 {
    column = one(edit rng, columns)
    fresh = "new{at}_{group}"
    when = Test.below(int(one(edit rng, [50, 100, 200])))
    match rng.below(8) {
      0..=3 => steps.push(overwrite(column, :value(one(edit rng, palette)), "spend", when))
      4 => steps.push(
        overwrite(column, :column(one(edit rng, copy columns + ["default"])), "spend", when)
      )
      5..=6 => {
        steps.push(overwrite(fresh, :column(column), "spend", when))
        columns.push(fresh)
      }
      else => {
        steps.push(:join(Join {
          table: "labels",
          on: [(column, "code")],
          kind: :left,
          prefix: fresh,
        }))

        columns.push(fresh + "label")
      }
    }
  }

  steps
}

// Treats many groups alike, a step at a time. Their values are the customer's, or else an
// account's.
fn drawn_groups(seed: u64, groups: Size) -> Question {
  var rng = random.new(seed), account = json.decode<Record>(`{"id": 1}`)
  held = List.filled_by(3, _ => one(edit rng, palette))
  for group in 0..groups {
    for at, name in group_columns(group) { account[name] = held[at] }
  }

  each_group = List.filled_by(groups, group => group_steps(seed, group))
  var steps = List<Step>()
  for at in 0..each_group[0].size { steps.append(each_group.map(own => own[at])) }

  if rng.below(2) == 0 { return with_trouble(account, Record(), steps) }
  with_trouble(json.decode<Record>(`{"id": 1}`), account, [join_accounts()] + steps)
}

// Cleans each column, and only then fills it from a value or a record that they all draw on.
fn filled_late(seed: u64, columns: Size) -> Question {
  var rng = random.new(seed), steps = List<Step>()
  var customer = json.decode<Record>(`{"id": 1}`), account = json.decode<Record>(`{"id": 1}`)
  names = List.filled_by(columns, at => "c{at}")
  for name in names {
    customer[name] = :text("N/A")
    account["other_{name}"] = :text("none")
  }

  for _ in 0..2 {
    value = one(edit rng, palette)
    steps.append(names.map(name => overwrite(name, :value(value), name, :not_equals(value))))
  }

  steps.push(join_accounts())
  steps.push(overwrite("default", :value(:text("none")), "default", :equals(:text("?"))))
  is_from_account = rng.below(2) == 0
  for name in names {
    from: Text = if is_from_account { "other_{name}" } else { "default" }
    steps.push(overwrite(name, :column(from), name, :not_equals(:text("none"))))
  }

  // The email could come from there too, so that its trouble can't be ruled out by itself.
  shared_column: Text = if is_from_account { "other_c0" } else { "default" }
  steps.push(overwrite("email", :column(shared_column), "email", :equals(:null)))
  with_trouble(customer, account, steps)
}

fn join_accounts() -> Step { join("accounts", "id", "id") }

// Describes the whole row that these steps would make if the customer spent more. It adds the email
// and contact that can't be had, so that every way through the steps has to be ruled out.
fn with_trouble(take customer: Record, account: Record, steps: [Step]) -> Question {
  var question = cleaned_twice(0)
  customer["default"] = :text("?")
  customer["email"] = :text("bo@x")
  customer["spend"] = int(150)
  question.sources["customers"] = Table.of_records([customer])
  question.sources["accounts"] = Table.of_records([account])
  question.sources["labels"] = Table.from_csv("code,label\nN/A,none\nnone,none\n")
  wished = whynot.run(question.sources, Pipeline { from: "customers", steps }).records()[0]
  for name, value in wished {
    if name != "email" and name != "spend" { question.expected[name] = value }
  }

  customer["spend"] = int(80)
  question.sources["customers"] = Table.of_records([customer])
  question.pipeline.steps = copy steps + question.pipeline.steps
  question
}

const sizes: List<Size> = [2, 4, 6, 8, 10, 12, 14, 16, 18, 20, 50]

fn any_unrelated_columns_are_cheap() {
  for seed in 0..30 {
    for size in sizes {
      _ = ask("drawn_groups({seed}, {size})", drawn_groups(u64(seed), size))
    }
  }

  for seed in 0..10 {
    for size in sizes {
      _ = ask("filled_late({seed}, {size})", filled_late(u64(seed), size))
    }
  }
}

// The narrow questions come first, so that a cost which doubles fails before it fills the memory.
fn main() {
  any_unrelated_columns_are_cheap()
  a_cleaned_record_is_cheap(18)
  a_cleaned_record_is_cheap(200)
}
