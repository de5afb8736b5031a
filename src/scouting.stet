// Looks ahead of a sweep, so that it can skip the changes that are hopeless.
//
// A change is hopeless if none of its rows would end up as described, even with no more duplicates
// removed. Finding that out can save nearly all of the sweep's work, or cost far more than the work
// does. So the work earns credit, and looking ahead stops when that's spent.

import ./backward { Trail }
import ./engine { Row }
import ./outlook { Outlook }
import ./plans { Plan }
import ./spans { Covered, Span }
import ./stretches { Stretch }

// A row, and the changes under which it gets this far.
pub data Swept { row: Row, alive: List<Span> }

pub type Scout { outlook: Outlook, credit: Credit }

// It looks at the steps from `first` on, and starts with the credit to see each joined record once.
pub fn Scout.new(plan: Plan, trail: Trail, first: Size) -> Scout {
  var credit = Credit {}
  for stage in plan.stages[first..] {
    if stage.action is :join(lookup) { credit.earn(lookup.table.rows.size) }
  }

  Scout { outlook: Outlook.new(plan, trail, first), credit }
}

// Whether every change is found to be hopeless, for the rows that a sweep starts with. They earn
// the credit to see each of them at each step.
pub fn Scout.rules_out(edit self, rows: [Swept]) -> Bool {
  first = @outlook.stretch.first
  @credit.earn((@outlook.stretch.end - first) * rows.size)
  rows.all(swept => not @outlook.reaches(first, swept.row, made => @credit.spend(made))) catch _ {
    false
  }
}

// Takes each row through the stretch in turn, unless its changes are found to be hopeless, and
// gives `visit` its changes and the rows that are made from it.
//
// Only a join makes enough work to be worth saving. If the credit runs out, the scout tries again
// once it has earned twice as much as it had.
pub fn Scout.take_through(
  edit self,
  edit stretch: Stretch,
  rows: [Swept],
  visit: fn([Span], take List<Row>),
) {
  has_join = stretch.adds_partners()
  var hopeful: Covered? = none, retry_at = 0
  for swept in rows {
    if has_join and hopeful is none and @credit.rows >= retry_at {
      retry_at = 2 * @credit.rows + rows.size
      hopeful = @hopeful_changes(stretch.first, rows)
    }

    if hopeful is some(changes) and not swept.alive.any(span => changes.overlaps(span)) { continue }
    var children: List<Row> = [swept.row]
    for step in stretch.first..stretch.end {
      children = stretch.apply(step, children)
      @credit.earn(children.size)
    }

    visit(swept.alive, children)
  }
}

// Returns none if the credit runs out.
fn Scout.hopeful_changes(edit self, step: Size, rows: [Swept]) -> Covered? {
  found = reaching(edit @outlook, step, rows, made => @credit.spend(made)) catch _ { return none }
  Covered.of(found)
}

// Returns the changes under which one of these rows ends up as described. No later step may remove
// duplicates, so looking ahead is exact, is no more work than the steps, and needs no credit.
pub fn Scout.finish(edit self, step: Size, rows: [Swept]) -> List<Span> {
  reaching(edit @outlook, step, rows, _ => {})
}

// Returns the changes under which one of these rows would end up as described, if no more
// duplicates were removed.
fn reaching<E>(
  edit outlook: Outlook,
  step: Size,
  rows: [Swept],
  pay: fn(Size) fails E,
) -> List<Span> {
  var found = List<Span>()
  for swept in rows {
    if outlook.reaches(step, swept.row, pay) { found.extend(swept.alive) }
  }

  found
}

// How many more rows may be made in looking ahead.
type Credit { rows: Int = 0 }

type OutOfCredit {}

fn Credit.earn(edit self, rows: Int) { @rows += rows }

// The last step that's paid for may make more rows than were left, and later work pays that off.
fn Credit.spend(edit self, rows: Size) {
  if @rows <= 0 { fail OutOfCredit {} }
  @rows -= rows
}
