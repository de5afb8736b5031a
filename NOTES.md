# Rules that always hold
1. A row that's in the output is reported as present, and a row that isn't never is.
2. A step is blamed only if it really receives the candidate, and passes on nothing from it that could still become the described row.
3. No possible source goes unexplained: every record that could have produced the row is followed to where it was lost.
4. A suggestion or a set of changes is offered only if the pipeline, rerun with it, produces the described row.
5. Its counts are the real difference between the two outputs, and the words give all of them.
6. Of the changes that let one of a filter's lost candidates past, a suggestion is the smallest that works, before any rounding, and the filter still passes all that it passed before.
7. A misspelled table or column is refused, and is never explained as a missing record.
8. Columns that have no bearing on one another add to a question's cost, and never multiply it. Nor do their steps multiply the cost of a joined table.
9. An overwrite that a no-source answer lists really is at that step and writes that value, and none that fits the rule in README.md is left out.
10. A route's obstacles are real and complete. If its row alone is let past the first few, the next is just where it's lost. Let past them all, it's in the output as described, unless the route ends at a join.
11. Asking in full refuses the same questions and gives the same answer, and only adds to a lost one. The ordinary question pays nothing for it.
12. A rounded filter passes every value that the unrounded change would, and its bound is less than one unit from the unrounded one.
13. Rounding only changes moved bounds, their counts and the order of suggestions. A question with no rounding pays nothing for it.
14. Finding a suggestion costs about as much as the changed pipeline or a run without the filter, whether or not a change works. README.md gives the one exception.
15. Asking in full costs the ordinary question and a few more runs, except in the cases that README.md lists.

# Other rules
## Values and tables
- Values of different kinds are never equal and have no order, so 7 doesn't match or join with "7". Text is compared byte by byte, with its case and spaces. False comes before true.
- A filter treats null as an ordinary value, unlike SQL: `not_equals(1)` passes it, though no bound on a number or a text does. A join key with a null matches nothing, but nulls are the same key when duplicates are removed.
- An empty CSV cell is null. So is a field that a JSON record lacks, and a new column where its overwrite doesn't apply.
- A blank line after a CSV's header is a record with a null if there's one column, even at the end. Otherwise it's skipped.
- In JSON records, half a surrogate pair is read as U+FFFD. A number's exponent stops at 2^56.
- An empty description is met by any row.

## Losses
- Only the first step that stops a candidate is blamed, so if two filters stop the same row, there's no suggestion for it. A removal of duplicates can be blamed, and so can an overwrite that doesn't happen.
- A joined table's record is a candidate of its own if it can supply the whole description, and gives more than the key. An anti join's table is never searched, and its records are never candidates.
- Losses are listed by step, and then in row order, with a joined table's records last. A record that a join makes into several rows has a loss for each of them that's a candidate. A table that's joined with itself can have one record reported twice at that step: as a row, and as a joined record.

## Partial matches and no source
- A row holds a described value of its own, and so can be a partial match, if its record had it, or if an overwrite with a condition, a left join's nulls or a partner's key gave it. A fixed value, written by an overwrite with no condition, doesn't count even after a rename or a copy with no condition, but it doesn't cancel one that does.
- If a join's key pairs one of the row's columns with several of the table's, a described value is only looked for in the last of them.
- A no-source answer lists an overwrite even if a later one always replaces its value. It doesn't list one whose column only had the described name before being dropped or renamed, or that only feeds a join's key.

## Suggestions and sets
- The smallest change is the one that lets the fewest extra rows past its filter. In a tie, a bound comes before an exception, and an earlier candidate's exception before a later one's. Suggestions with equally many other rows are listed by step.
- A change that only helps indirectly isn't offered, as when admitting an unrelated row would push out the duplicate that replaced the candidate.
- A value that no bound or list can admit, such as a null age, turns the filter into a `filter_any` with that exception. A `filter_any` gets no suggestion.
- The counts compare rows by their values, so a new row that displaces an identical one isn't counted.
- A set works if its rerun has any described row, even one from another route. Sets that change equally many filters are compared by their extra rows alone, even if they change different filters.
- A route that one simple filter stops counts as stopped by simple filters alone. So if its change fails, the reason given is the duplicate.

## Routes
- In an imagined run, a row that's let past can push out other rows as duplicates, and an overwrite that goes the other way can bring some back. Once a join has split a route, the other joined rows are treated as usual, so they can replace the route's row and aren't let past its later obstacles.
- An overwrite with no condition goes the other way by not happening, so a column that it adds is null.
- A row that's really lost at an inner or left join has a route, with that one obstacle. A route that ends at a join has the sources that the join would receive.

## Rounding
- A rounding applies to every simple filter that reads a column of that name, even if a rename has given the name to other data.
- A change that only turns `above` into `at_least`, or `below` into `at_most`, counts as moving the bound, so it's rounded. The old bound beside an exception isn't.
- A unit has to be a number, so the text "10" is refused. A bad pipeline or description is refused before a bad rounding. Of a rounding's bad columns the first is named, and if its unit is bad too, the refusal is about the column.

## Words
- A count has commas, as in "2,000 rows that fit the description".
- A step's 200 bytes don't include "steps[N], " or the colon. A "Lost at" heading doesn't count as a route's naming it, so the first route still writes it out.
