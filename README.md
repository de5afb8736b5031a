# whynot
This Stet package explains why a record that you expected isn't in a transformation's output, such as a customer who's missing from an export. You give it the source tables, the transformation's steps as data, and some of the values that the row should have. It names the filter, join or overwrite that stopped each record which could have produced the row. It also suggests the smallest change to a filter that would let the row through, and counts the other rows that the change would admit.

It's proved that a row is reported as present just when it is, and that a blamed step really received its record. Each suggestion is confirmed by a rerun. That it is the smallest change is only tested. The last three sections give the details.

## A first question
Make a program, and add the package to it:

```
stet new mine tool empty
cd mine
stet add PATH/TO/whynot my/whynot
```
Put this in src/main.stet, and run it with `stet run src/main.stet`. It asks why Bo isn't in an export of the customers who spend at least 100.

```stet
import my/whynot { Condition, Pipeline, Table, int }

fn main() {
  var sources = whynot.Tables()
  sources["customers"] = Table.from_csv("name,spend\nAnn,250\nBo,80\nCy,95\n", numbers: ["spend"])
  pipeline = Pipeline {
    from: "customers",
    steps: [
      :filter(Condition { column: "spend", test: :at_least(int(100)) }),
      :rename("name", "recipient"),
    ],
  }

  answer = whynot.explain(sources, pipeline, Map.of_pairs([("recipient", :text("Bo"))]))
  Console.print(answer.describe(pipeline))
}
```
```
Missing from the output.
Lost at steps[0], filter spend >= 100:
  customers[1] {"name":"Bo","spend":80}
    doesn't pass
Change steps[0] to filter spend >= 80:
  a rerun produces the row, and admits 1 other row
```
Steps and records are numbered from 0. For a longer example, with a join and its steps in JSON, run `stet run demo/main.stet` in this package's folder.

## Tables and steps
The sources are tables, each under a name. A `Table` comes from `Table.from_csv`, `from_json`, `of_records` or `new`. A value is `:null`, `:bool(b)`, `:text(s)` or an exact number, from `int(7)` or `number("19.99")`. Write dates as ISO text. A `Pipeline` is written in Stet as above, or read by `Pipeline.from_json`. In JSON, it has the first table's name in `from`, and a list of `steps` like these:

| Step | What it does |
|-|-|
| `{"filter": {"column": "age", "test": {"at_least": 18}}}` | Keeps the rows that meet a condition. This is called a *simple filter*. |
| `{"filter_any": [{"column": "age", "test": {"equals": null}}]}` | Keeps the rows that meet one of several. |
| `{"rename": ["name", "who"]}` | Renames a column. |
| `{"select": ["id", "name"]}` | Keeps some columns. |
| `{"join": {"table": "towns", "on": [["town", "name"]], "kind": "left", "prefix": "town_"}}` | Adds a table's other columns. The kind is `inner` (the default), `left`, or `anti`, which drops the rows that match. |
| `{"overwrite": {"column": "name", "to": {"value": "?"}, "when": {"column": "age", "test": {"below": 18}}}}` | Writes or adds a column. `to` may also be `{"column": "other"}`, and `when` is optional. |
| `{"deduplicate": {"key": ["email"], "keep": "last"}}` | Keeps the `first` or `last` row for each key. |

The tests are `equals`, `not_equals`, `one_of`, `none_of`, `at_least`, `above`, `at_most`, `below`, `contains` and `starts_with`. `run(sources, pipeline)` returns a pipeline's output.

## Answers
`explain(sources, pipeline, expected)` asks about a row. `expected` is its *description*, which is some of the values that it should have. The call fails with a `Problem` if a table or column is unknown or ambiguous. Otherwise it returns one of four answers, which you can match on, put into words with `describe`, or write as JSON.

| Answer | What it means |
|-|-|
| `:present(rows)` | The output has these rows with all of the expected values. |
| `:lost(report)` | Some records could have produced the row. The report has `losses` and `suggestions`. |
| `:partial_matches(losses)` | No records could have, but these hold their own table's part of the description. Usually a join key is broken. A fixed value that an overwrite gives every row doesn't count. |
| `:no_source(clues)` | No record holds its table's part. The clues are `searches` and `overwrites`. |

A *candidate* is a row that would become the expected one if the later steps went its way. That means that no step drops it, each overwrite happens or not as the row needs, and each join gives it one of its real partners or none. So a row isn't a candidate if it needs a value from a record that its key doesn't match.

A `Loss` says where a candidate was stopped. It has the `step`, the `sources` that the candidate was made from, the `row` as the step received it, and a `reason`, such as `:filtered`, `:no_partner(key)`, `:overwritten(column, old, new)` or `:replaced_by(sources)`.

A `Suggestion` is the smallest change to one simple filter that produces the row. It moves a bound, or makes an exception for one value. It has a `step` and its `replacement`, which `applied_to(pipeline)` puts in place. It counts the `expected_rows` that a rerun produced, the `other_rows` that it admitted, and the `displaced_rows` that then lost their place as duplicates. The words give all three, as in "a rerun produces 2 rows that fit the description, and admits 1 other row, and pushes out 1 row".

A loss or a suggestion can be written as JSON alone, in the form that it has inside an answer.

When there's no source, the clues say what was found instead. Each of the `searches` is a `Search`, which names a source column and a described value, and says how many records have that value there. Each of the `overwrites` is a `Conflict`, which names a `step` that writes a fixed `value` other than the described one. The step writes it to a described `column`, or to one that's later renamed or copied to it, and the conflict uses the description's name for the column.

## Asking in full
`explain_in_full` takes the same question, refuses the same ones, and gives the same answer. A lost one then also says what else is in each row's way, and how to get it through.

```stet
import my/whynot { Condition, Pipeline, Table, int }

fn main() {
  var sources = whynot.Tables()
  people = "name,spend,status\nAnn,250,active\nBo,80,lapsed\nCy,95,active\n"
  sources["customers"] = Table.from_csv(people, numbers: ["spend"])
  pipeline = Pipeline {
    from: "customers",
    steps: [
      :filter(Condition { column: "spend", test: :at_least(int(100)) }),
      :filter(Condition { column: "status", test: :equals(:text("active")) }),
    ],
  }

  answer = whynot.explain_in_full(sources, pipeline, Map.of_pairs([("name", :text("Bo"))]))
  Console.print(answer.describe(pipeline))
  if answer is :lost(report) and report.change_set is some(set) {
    Console.print("{whynot.run(sources, set.applied_to(pipeline)).rows.size} rows")
  }
}
```
```
Missing from the output.
Lost at steps[0], filter spend >= 100:
  customers[1] {"name":"Bo","spend":80,"status":"lapsed"}
    doesn't pass
    If let past, customers[1] would be stopped by steps that didn't really receive it:
      steps[1], filter status = "active":
        customers[1] {"name":"Bo","spend":80,"status":"lapsed"}
          wouldn't pass
      If let past those too, it would reach the output.
Change these steps together:
  steps[0] to filter spend >= 80
  steps[1] to filter status in ["active","lapsed"]
  a rerun produces the row, and admits 1 other row
3 rows
```
The report has three more fields. They're optional, and are left out of the JSON when they're none, as they always are after `explain`.

**`routes`** follows each lost row on, in an imagined run where it alone is let past what stopped it. A filter or an anti join lets it past unchanged, an overwrite goes the other way, and a duplicate is kept as well as the row that replaced it. An inner or left join splits the route, one for each joined row that's still a candidate, and ends it if there's none. A `Route` has its `obstacles` in step order, each a `Loss`, of which only the first really happened. It also has the `sources` that it ends with, and `reaches_output`. Routes come in the order of their losses, and then in row order. A joined table's record that's reported by itself has none.

**`change_set`** is only there if there's no suggestion. Each route whose obstacles are all simple filters gives a set, which changes each of them as a suggestion would. Of the sets that produce the row, the one offered changes the fewest filters. Then it lets the fewest extra rows past its first filter, then past its second and so on, and then it's the earliest route's. A `ChangeSet` has its `replacements` in step order, each with a `step` and its `replacement`, and a suggestion's three counts. `applied_to(pipeline)` makes all of its changes.

**`no_change`** says why there's neither. It's `:other_obstacles` if no route is stopped by simple filters alone. It's `:lost_as_duplicate` if some are, but with their changes made the row is lost as a duplicate.

A route or a set can be written as JSON alone. In the words, a later obstacle whose step takes more than 200 bytes is only written out by the first route that names it, and after that it's `steps[1], as above:`. Headings and changes are always written out whole.

## Rounding
A change moves a bound to the missing row's own value, such as 83.17. For a rounder one, give `explain` or `explain_in_full` a `Rounding` as its last argument, `round_to`. It has a unit for each of some columns, by the names that their filters read. A unit is a power of ten, such as `number("0.1")`, `int(1)` or `int(100)`.

```stet
import my/whynot { Condition, Pipeline, Table, int }

fn main() {
  var sources = whynot.Tables()
  people = "name,spend\nAnn,250\nBo,83.17\nCy,81\n"
  sources["customers"] = Table.from_csv(people, numbers: ["spend"])
  pipeline = Pipeline {
    from: "customers",
    steps: [:filter(Condition { column: "spend", test: :at_least(int(100)) })],
  }

  bo: whynot.Record = Map.of_pairs([("name", :text("Bo"))])
  answer = whynot.explain(sources, pipeline, bo, round_to: Map.of_pairs([("spend", int(10))]))
  Console.print(answer.describe(pipeline))
}
```
```
Missing from the output.
Lost at steps[0], filter spend >= 100:
  customers[1] {"name":"Bo","spend":83.17}
    doesn't pass
Change steps[0] to filter spend >= 80:
  a rerun produces the row, and admits 1 other row
```
The suggestions or the set are chosen as usual. Then each number bound that they move on one of those columns is rounded to a multiple of its unit, down for a lower bound and up for an upper one. The counts are for the rounded change, and they order the suggestions. Text bounds, lists, exceptions, other filters, losses and routes stay as they are.

**A bound is left unrounded if rounding it would lose the row.** That happens when the looser filter admits a duplicate that replaces it, and no finer unit is tried. The answer doesn't say that this has happened. If a set's rounded bounds do that together, they're rounded one at a time in step order, and each rounding is kept if the row is still produced.

A question fails with `:bad_unit(column)` if a unit isn't a power of ten, and with `:not_filtered(column)` if no simple filter reads the column, even when the row is present.

## Limits
### What an answer can miss
- There are no steps for totals, unions or computed values.
- An overwrite with a condition can make every row a candidate, if it could write the described value. That can hide a missing record: after "overwrite name with Zed when name = Zedd", asking for Zed lists every customer as not meeting the condition, even if nobody has either name. It can hide a left join's broken key in the same way, if it writes one of the joined columns.
- An overwrite isn't named if it only makes a row fail a later step. If one sets Ann's spend to 0 and a filter then drops her, only the filter is blamed, and the only clue is the 0 in her row.
- If a moved bound loses the row to a duplicate, no exception is offered in its place. So there may be no suggestion, even though letting just that one value past would work.

### Time and memory
Everything is held in memory, and no question is cut short, however costly. With a million records and six steps, a question takes 1 to 10 seconds, depending on the question and the machine, and the process needs about 2 GB. These things can cost much more:
- A suggestion is rerun in full, so a change that admits many rows costs as much as that larger pipeline does. It's the rounded change that's rerun, so a coarse unit can do that too. If rounding loses the row, there's one more rerun, and for a set up to one more for each bound to round.
- Ruling out the changes that don't work can take as long as a run without the filter. That matters if the filter guards a many-to-many join.
- In one case, finding a suggestion costs more than either of those. That's when changes fail, and a duplicate removal keeps a different row under each of them, which is then joined to many partners. If later steps tell those partners apart, as a join or a removal does whose key has one of their columns, each such change can take the time and memory of a run. Small tables are enough for this: 4,000 customers and 4,000 offers took 5 seconds and 2.7 GB, and 8,000 of each gave no answer within 6 GB.
- If a filter guards a many-to-many join, and a later join's key has columns from both sides of it, finding the losses can take as long as a run without the filter.
- Overwritten columns that really depend on one another can each double the cost, or more. That takes columns that could help with more than one value, as a join's key or a column that's copied to a differently described one can, and that all meet in one later join or overwrite. With 16 cleaned columns in one join's key, one record took 2 seconds and 1 GB. Other columns only add to the cost: cleaning and describing 200 takes 0.2 seconds and 100 MB.

Asking in full costs the ordinary question and a few more runs. With 100,000 customers, 300,000 orders and 60,000 routes, it takes about 1.5 seconds and 500 MB. These things make it costly:
- Each obstacle of each route has a copy of the row, so a broad description can make a very large answer. An answer with 600,000 routes took 14 seconds and 5 GB.
- Routes multiply over several joins, so one loss can have a million. Three joins that each give the row 100 partners are enough.
- A lost row is paired with all of its partners in each later join, even if few of them fit the description. So a filter that guards a many-to-many join can cost as much as a run without it: 6,000 lost rows with 6,000 partners each took 7 seconds.
- Many sets may fail or tie. The smallest are tried first, and going from one set to the next costs as much as the rows that they treat differently. That's little if they differ in one filter, but can be a rerun for each if they differ in several: 5,000 failing sets that each moved two bounds took 4 seconds, with 10,000 records.
- A lost row may displace a duplicate that has many partners. Lost rows with the same key share the cost of those partners. But if a join first makes several rows from each, and only some of them displace the duplicate, each lost row can pay it again. So can each set that's tried.

## What's proved
These hold for every call that returns. It isn't proved that a call does return, or how much time and memory it takes. The proofs are about the rows that this package's own steps produce. That each step does what the table of steps says is only tested, as are an answer's words and JSON.

The proofs use the definition of a candidate that's given under Answers, and src/prospects.stet has its exact form. Finding a broken join key is only tested.

**Presence and refusals**
- The answer is `:present` exactly when the output has a row with all of the expected values. It lists all of those rows, in order, and no others.
- A question is refused exactly when it names a table or column that isn't there, a step makes two columns of one name, or its rounding has a bad unit or a column that no simple filter reads. Which units are powers of ten, and which `Problem` it gets, are only tested.

**Losses**
- A blamed step really receives the row or joined record, with the values and sources that are reported.
- A `:lost` answer reports just the rows that are candidates before a step and not after it, and blames that step. The `reason` that it gives is only tested.
- It may also report a joined table's record by itself, but only if the join makes no candidate from it. Choosing which of those records to report is only tested.
- Unless the expected row is present, every candidate is followed to a loss that names its source records.
- The answer is `:partial_matches` or `:no_source` only if no row is a candidate. Which of the two it is, and its partial matches or searches, are only tested.

**Overwrites**
- A `:no_source` answer lists every overwrite that writes a fixed value other than the described one to a described column, or to one that's later renamed or copied to it, and no others. Each is at the step and writes the value that's reported. They come by step and then by column name, once each.

**Suggestions**
- Each one replaces a blamed simple filter with a filter on the same column, which passes every value that the old one did.
- No filter has two, and those with the fewest other rows come first.
- That one is offered whenever it should be, and that it's the smallest change, are only tested. The same goes for a set.

**Asking in full**
- It refuses exactly the questions that `explain` does. Its answer is the same, except that a lost one gains routes, and may gain a set or `no_change`. That a refusal has the same `Problem` is only tested.
- There's a set only if there's no suggestion, and `no_change` is given exactly when there's neither.
- A set only replaces simple filters, each with a filter on the same column that passes every value that the old one did.
- If `no_change` is given, it's `:lost_as_duplicate` exactly when one of the listed routes has only simple filters as obstacles. The routes themselves are only tested.

**Rounding**
- All of the above holds with a rounding too. For a rounded filter, passing every value that the old one did rests on a check, which is described below.
- A rounding that isn't refused only affects a lost answer, and leaves its losses and routes as they are.

## What's checked on every call
The pipeline that a suggestion or a set makes produces the expected row, and its three counts are the real difference between the outputs. That's because each is rerun before it's offered, and it's proved that none skips the rerun or is miscounted.

A rounded filter passes every value that the unrounded change would. Each rounded number is checked to have moved the right way, and the rest is proved from that.

Indexes are also checked as the code runs. A bug that one of these checks catches can make the call panic. It isn't proved that the package never panics.

## What's only tested
Random questions are compared with slow, plain models in tests/models/, which call none of the package's functions. The questions include self-joins, empty keys and every kind of value. These things are tested in that way:
- Each step and each test does what it should, a step's names lead to the right columns, and a joined row names the right record. The proofs take these as given.
- Each loss has the right reason, the losses are in order, and none is listed twice.
- The right joined records are reported. The model says which have to be and which mustn't be, and leaves open a record whose key alone could also supply the description.
- Just the right rows and records are in `:partial_matches`, and each search and count in `:no_source` is right.
- A filter gets a suggestion whenever letting one of its lost candidates past would work. It's the smallest such change, and ties are settled as NOTES.md says. No other changes are tried.
- Each route's obstacles are real and complete, and the routes are all there and in order. The model makes every imagined run from the start.
- A set is offered whenever a route's would work. It's the smallest, and its replacements are a suggestion's and in step order. When none works, it's a duplicate that loses the row.
- A rounding keeps the choice of changes, rounds just the bounds that it should, and takes each to the next multiple, less than one unit away.

Reading tables, the `Problem` for each bad name, and the wording are tested by examples. The counts and the long steps in the words are also tested on random questions.

Time and memory are tested by the scripts in test/:

| Script | What it checks |
|-|-|
| large.stet | It checks the answers to questions about 200,000 records. |
| finding_losses.stet | It limits the time to find the losses before a many-to-many join. |
| suggesting.stet | It limits the time and memory to find a suggestion, whichever steps follow the filter. |
| wide.stet | It limits the time and memory of many overwritten columns. |
| lookups.stet | It limits the time and memory of unrelated steps around a large table. |
| in_full.stet | It limits the time of questions with many routes and many sets. |
| displacing.stet | It limits the time of lost rows that displace a row with many partners. |
| long_steps.stet | It limits the size of the words, when many routes name a long step. |

`stet prove` checks the proofs, and `stet test --scripts` runs the tests and these scripts.
