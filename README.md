# whynot
Explains why an expected record isn't in a transformation's output. Give it the source tables, the steps as data, and some of the values that the row should have. It names the filter, join or overwrite that stopped each possible source, and the smallest change to a simple filter that would let the row through.

Add it to your program with `stet add PATH/TO/whynot my/whynot`, and then:

```stet
import my/whynot { Condition, Pipeline, Table, int }

fn main() {
  var sources = whynot.Tables()
  sources["customers"] = Table.from_csv("name,spend\nAnn,250\nBo,80\nCy,95\n", numbers: ["spend"])
  pipeline = Pipeline {
    from: "customers",
    steps: [
      :filter(Condition { column: "spend", test: :at_least(int(100)) }),
      :rename("name", "recipient"),
    ],
  }

  answer = whynot.explain(sources, pipeline, Map.of_pairs([("recipient", :text("Bo"))]))
  Console.print(answer.describe(pipeline))
}
```
```
Missing from the output.
Lost at steps[0], filter spend >= 100:
  customers[1] {"name":"Bo","spend":80}
    doesn't pass
Change steps[0] to filter spend >= 80:
  a rerun produces the row, and admits 1 other row
```
Steps and records are numbered from 0. demo/main.stet is a longer example, with a join and its steps in JSON.

## Answers
`explain(sources, pipeline, expected)` returns one of these, which you can match on, `describe` or write as JSON. It fails with a `Problem` if a table or column is unknown or ambiguous. `run(sources, pipeline)` just returns the output.

| Answer | What it means |
|-|-|
| `:present(rows)` | The output has these rows with all of the expected values. |
| `:lost(report)` | Some records could have produced the row. The report has `losses` and `suggestions`. |
| `:partial_matches(losses)` | None could, but these hold their own table's part of the description. Usually a join key is broken. |
| `:no_source(searches)` | No record holds its table's part. Each search is a source column, a value and how many records have it. |

A `Loss` has the `step`, the `sources` that the candidate was made from, the `row` as the step received it, and a `reason`, such as `:filtered`, `:no_partner(key)`, `:overwritten(column, old, new)` or `:replaced_by(sources)`.

A `Suggestion` has a `step` and its `replacement`, which `applied_to(pipeline)` puts in place. It moves a bound, or makes an exception for one value. It counts the `expected_rows` that a rerun produced, the `other_rows` that it admitted, and the `displaced_rows` that then lost their place as duplicates.

## Tables and steps
A `Table` comes from `Table.from_csv`, `from_json`, `of_records` or `new`. A value is `:null`, `:bool(b)`, `:text(s)` or an exact number, from `int(7)` or `number("19.99")`. Write dates as ISO text. A `Pipeline` is written in Stet as above, or read by `Pipeline.from_json`, with steps like these:

| Step | What it does |
|-|-|
| `{"filter": {"column": "age", "test": {"at_least": 18}}}` | Keeps the rows that meet a condition. This is the simple filter. |
| `{"filter_any": [{"column": "age", "test": {"equals": null}}]}` | Keeps the rows that meet one of several. |
| `{"rename": ["name", "who"]}` | Renames a column. |
| `{"select": ["id", "name"]}` | Keeps some columns. |
| `{"join": {"table": "towns", "on": [["town", "name"]], "kind": "left", "prefix": "town_"}}` | Adds a table's other columns. The kind is `inner` (the default), `left`, or `anti`, which drops the rows that match. |
| `{"overwrite": {"column": "name", "to": {"value": "?"}, "when": {"column": "age", "test": {"below": 18}}}}` | Writes or adds a column. `to` may also be `{"column": "other"}`, and `when` is optional. |
| `{"deduplicate": {"key": ["email"], "keep": "last"}}` | Keeps the `first` or `last` row for each key. |

The tests are `equals`, `not_equals`, `one_of`, `none_of`, `at_least`, `above`, `at_most`, `below`, `contains` and `starts_with`. There are no steps for totals, unions or computed values.

Everything is held in memory. With a million records and six steps, a question takes 1 to 4 seconds, and the process needs about 2.5 GB.

## What's proved
These hold for every call that returns, and are about the output of this package's own `run`.
- The answer is `:present` exactly when the output has a row with all of the expected values.
- A question is refused exactly when `run` refuses its pipeline, or it names a column that the output lacks.
- A blamed step really receives the candidate, with the values and sources that are reported.
- Given which rows are candidates, the search for a step's losses picks exactly those from which the step makes no candidate. Deciding which rows are candidates, and that every loss reaches the answer, are only tested.
- A suggestion's pipeline produces the expected row, and its three counts are the real difference between the outputs. That's because each is rerun, so this rule is checked on every call.
- A loosened test passes the value that it was loosened for, and all that it passed before.

## What's only tested
Random questions are compared with a slow, plain model in tests/. That covers what each step does, which rows are candidates, that a blamed step passes on nothing that could become the row, the reason that's given, and that a suggestion is offered whenever one works and is the smallest. Reading tables, refusing bad names, which records are partial matches, and the wording are tested by examples. test/large.stet asks about 200,000 records.
