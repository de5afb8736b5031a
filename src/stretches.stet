// Takes rows through some steps, without making those that the steps couldn't tell apart.

import ./engine { Row }
import ./plans { Check, Lookup, Plan, Stage }
import ./steps { Keep, Matcher }
import ./values { Value }

// Something that's found out about a row, from one of its columns.
pub data Probe { column: Size, reads: Reading = :value }

pub type Reading = value | passes(read Matcher) | equals(Value)

// With more tests than this on one column, it's cheaper to compare its values.
const most_tests = 16

// A run of steps, and what's asked of a row at the end of them. Any of the steps that would remove
// duplicates is skipped, so a caller either ends the stretch before one, or wants them left in.
pub type Stretch {
  pub readonly plan: read Plan,
  pub readonly first: Size,
  pub readonly end: Size,
  // For each step's input, and then for the end. Rows that agree on these are treated alike.
  probes: List<List<Probe>>,
  keep: Keep,  // Which partner stands for those that are alike.
  // The partners that are used, for a join's step and the first record that has some key.
  partners: Map<(Size, Size), List<Size>> = Map(),
}

pub fn Stretch.new(
  plan: Plan,
  first: Size,
  end: Size,
  take asked: List<Probe>,
  keep: Keep,
) -> Stretch {
  var probes: List<List<Probe>> = [asked]
  for stage in reverse plan.stages[first..end] {
    asked = probes_before(stage, asked)
    probes.push(asked)
  }

  probes.reverse()
  Stretch { plan, first, end, probes, keep }
}

pub fn Stretch.adds_partners(self) -> Bool {
  @plan.stages[@first..@end].any(stage => stage.action.adds_partners())
}

// Returns all that can be found out, from this step on, about a row that it receives.
pub fn Stretch.view_of(self, step: Size, row: Row) -> List<Value> {
  @probes[step - @first].map(probe => probe.result_for(row.cells[probe.column]))
}

// Returns what a step makes of these rows, in order, with their duplicates left in.
pub fn Stretch.apply(edit self, step: Size, take rows: List<Row>) -> List<Row> {
  action = @plan.stages[step].action
  if action is :deduplicate(_, _) { return rows }
  :join(lookup) = action else return engine.apply(action, rows)

  var made = List<Row>()
  for parent, row in rows {
    all = lookup.partners(row.cells)
    if lookup.kind == :anti or all.size <= 1 {
      made.append(engine.apply(action, [row]))
      continue
    }

    if not @partners.has((step, all[0])) { @partners[(step, all[0])] = @unalike(step, lookup, all) }
    for record in @partners[(step, all[0])] {
      made.push(engine.paired(lookup, row, record, parent))
    }
  }

  made
}

// Keeps one of each group of records that are treated alike once they're joined to the same row.
fn Stretch.unalike(self, step: Size, lookup: Lookup, records: [Size]) -> List<Size> {
  width = @plan.width(step)
  probes = @probes[step + 1 - @first].filter(probe => probe.column >= width)
  var chosen = Map<List<Value>, Size>()
  for record in records {
    cells = lookup.table.rows[record]
    view = probes.map(probe => probe.result_for(cells[lookup.added[probe.column - width]]))
    if @keep == :last or not chosen.has(view) { chosen[view] = record }
  }

  chosen.values().sorted()
}

fn Probe.result_for(self, value: Value) -> Value {
  match @reads {
    :value => value
    :passes(matcher) => :bool(matcher.passes(value))
    :equals(other) => :bool(value == other)
  }
}

fn probes_before(stage: Stage, take probes: List<Probe>) -> List<Probe> {
  match stage.action {
    :rename | :deduplicate(_, _) => {}
    :filter(checks) => for check in checks { add(edit probes, probe_for(check)) }
    :select(kept) => for edit probe in probes { probe.column = kept[probe.column] }
    :join(lookup) => for column in lookup.row_key { add(edit probes, Probe { column }) }
    :overwrite(write) => {
      written = probes.filter(probe => probe.column == write.column)
      if write.to is :column(column) {
        for probe in written { add(edit probes, Probe { ..probe, column }) }
      }

      if write.when is some(check) and not written.is_empty() { add(edit probes, probe_for(check)) }
    }
  }

  probes.retain(probe => probe.column < stage.columns.size)
  probes
}

fn probe_for(check: Check) -> Probe {
  Probe { column: check.column, reads: :passes(check.matcher) }
}

// A column's value settles every test of it, so it takes their place.
fn add(edit probes: List<Probe>, take probe: Probe) {
  column = probe.column
  if probes.any(other => other.column == column and other.reads is :value) { return }
  if probe.reads is :value or probes.count(other => other.column == column) >= most_tests {
    probes.retain(other => other.column != column)
    probe.reads = :value
  }

  probes.push(probe)
}
