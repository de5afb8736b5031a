# Open questions
SPEC.md is a short brief. These are the readings that were chosen.
- **Which records "could have produced" the row?** Those of the first table that fit the description once it's carried back through the steps, join keys included. If there are none, it's the records of any table that hold their own table's part of it, since a broken link between them is then the likely cause.
- **What is the "smallest" change?** Each change just lets one lost candidate past one filter. Of those that produce the row, the smallest lets the fewest extra rows past that filter.
- **What if two filters stop the same row?** The first is blamed. No change is offered, since no change to one filter produces the row.
- **Is a row that's removed as a duplicate "overwritten"?** Yes, so that step is supported and can be blamed, as well as one that overwrites a column.

# Rules that always hold
1. A row that's in the output is reported as present, and a row that isn't never is.
2. A step is blamed only if it really receives the candidate, and passes on nothing from it that could still become the described row.
3. No possible source goes unexplained: every record that could have produced the row is followed to where it was lost.
4. A change is suggested only if the pipeline, rerun with that change, produces the described row.
5. A suggestion's counts are the real difference between the two outputs.
6. A suggestion is the smallest change to its filter that works, and the filter still passes all that it passed before.
7. A misspelled table or column is refused, and is never explained as a missing record.
