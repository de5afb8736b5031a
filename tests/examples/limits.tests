// Answers that README.md lists among the package's limits.

import json
import whynot { Answer, Condition, Loss, Reason, Record, Source, Step, Table, Tables, int }
import ../helpers/reports { report_of }
import ../helpers/writing { at_least, customers, join, overwrite }

// Cy's town has a small y, so it matches no record of towns.
fn sources() -> Tables {
  people = "name,spend,town\nAnn,250,York\nBo,80,Hull\nCy,120,york\n"
  Map.of_pairs([
    ("customers", Table.from_csv(people, numbers: ["spend"])),
    ("towns", Table.from_csv("town,region\nYork,North\n")),
  ])
}

fn ask(steps: [Step], expected: Str) -> Answer {
  whynot.explain(sources(), customers(steps), json.decode<Record>(expected))
}

fn when(column: Str, value: Str) -> Condition { Condition { column, test: :equals(:text(value)) } }

fn customer(record: Size) -> Source { Source { table: "customers", record } }

fn outline(losses: [Loss]) -> List<(Size, List<Source>, Reason)> {
  losses.map(loss => (loss.step, loss.sources, loss.reason))
}

test "an overwrite that could write the described value can hide a missing record" {
  correction = overwrite("name", :value(:text("Zed")), when("name", "Zedd"))
  report = report_of(ask([correction], `{"name": "Zed"}`))
  expect outline(report.losses) == [
    (0, [customer(0)], :not_overwritten("name")),
    (0, [customer(1)], :not_overwritten("name")),
    (0, [customer(2)], :not_overwritten("name")),
  ]
  expect report.suggestions.is_empty()
}

test "it can hide a left join's broken key too" {
  towns = join("towns", "town", "town", :left)
  expected = `{"name": "Cy", "region": "North"}`
  :partial_matches(parts) = ask([towns], expected) else panic("the key is broken")
  expect outline(parts) == [
    (0, [customer(2)], :no_partner(json.decode<Record>(`{"town": "york"}`))),
    (0, [Source { table: "towns", record: 0 }], :wrong_partners([customer(0)])),
  ]

  correction = overwrite("region", :value(:text("North")), when("town", "Leeds"))
  expect outline(report_of(ask([towns, correction], expected)).losses)
    == [(1, [customer(2)], :not_overwritten("region"))]
}

test "an overwrite that only makes a row fail a later step isn't named" {
  steps = [overwrite("spend", :value(int(0)), when("town", "York")), at_least("spend", 100)]
  report = report_of(ask(steps, `{"name": "Ann"}`))
  expect outline(report.losses) == [(1, [customer(0)], :filtered)]
  expect report.losses[0].row["spend"] == int(0)
  expect report.suggestions is [only]
    and (only.step, only.replacement) == (1, at_least("spend", 0))
    and (only.expected_rows, only.other_rows, only.displaced_rows) == (1, 1, 0)
}
