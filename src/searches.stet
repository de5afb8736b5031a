// Says where the described values were looked for, when no record could have produced the row.

import ./backward { Trail }
import ./patterns { Pattern }
import ./plans { Plan }
import ./tables { Table }
import ./values { Value }

// A source column in which a described value was looked for, and how many records have it there.
pub data Search { table: Text, column: Text, value: Value, matches: Size }

pub fn find(plan: Plan, partial: Trail) -> List<Search> {
  require not partial.is_whole

  var found = in_table(plan.from, plan.start, partial.rows[0])
  for step, pattern in partial.joined_records {
    :join(lookup) = plan.stages[step].action else panic("only a join has a table")
    found.append(in_table(lookup.name, lookup.table, pattern))
  }

  found
}

fn in_table(name: Text, table: Table, pattern: Pattern) -> List<Search> {
  var found = List<Search>()
  for columns, accepted in pattern.evidence().ways {
    [at] = columns else panic("only a key has several columns, and a partial trail has no keys")
    for values in accepted {
      matches = table.rows.count(row => row[at] == values[0])
      found.push(Search { table: name, column: table.columns[at], value: values[0], matches })
    }
  }

  found
}
