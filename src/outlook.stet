// Says which rows really end up as described, unless they're removed as duplicates.

import ./backward { Trail }
import ./engine { Row }
import ./plans { Plan }
import ./stretches { Probe, Stretch }
import ./values { Value }

pub type Outlook {
  trail: read Trail,
  pub readonly stretch: Stretch,  // It goes to the output, and skips each removal of duplicates.
  // For a step, and the stretch's view of a row that it receives.
  settled: Map<(Size, List<Value>), Bool> = Map(),
}

// It can be asked about the step `first`, or any later one.
pub fn Outlook.new(plan: Plan, trail: Trail, first: Size) -> Outlook {
  var described = List<Probe>()
  for need in trail.rows[plan.stages.size].needs {
    for columns, accepted in need.ways {
      [column] = columns else panic("each described value has one column in the output")
      for values in accepted.value { described.push(Probe { column, reads: :equals(values[0]) }) }
    }
  }

  Outlook { trail, stretch: Stretch.new(plan, first, plan.stages.size, described, :first) }
}

// With their duplicates left in, the later joins can make far more rows than any run does. So `pay`
// is told how many rows each step makes, and can end the search by failing.
pub fn Outlook.reaches<E>(edit self, step: Size, row: Row, pay: fn(Size) fails E) -> Bool {
  if not @trail.rows[step].fits(row.cells) { return false }
  key = (step, @stretch.view_of(step, row))
  if @settled.get(key) is some(answer) { return answer }

  answer = @search(step, row, pay)
  @settled[key] = answer
  answer
}

fn Outlook.search<E>(edit self, first: Size, start: Row, pay: fn(Size) fails E) -> Bool {
  var pending: List<(Size, Row)> = [(first, start)]
  while pending.pop() is some((step, row)) {
    if step == @stretch.end {
      if @trail.rows[step].fits(row.cells) { return true }
    } else if step > first and pending.is_empty() and @has_many_partners(step, row) {
      // Rows that were told apart until now may be alike from here on, and share one search.
      // allow(may-not-terminate): Each call is for a later step, so the pipeline limits the depth.
      return @reaches(step, row, pay)
    } else {
      children = @stretch.apply(step, [row])
      pay(children.size)
      for child in take children { pending.push((step + 1, child)) }
    }
  }

  false
}

fn Outlook.has_many_partners(self, step: Size, row: Row) -> Bool {
  @stretch.plan.stages[step].action is :join(lookup) and lookup.partners(row.cells).size > 1
}
