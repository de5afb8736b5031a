// A slow, plain account of routes, which makes each imagined run from the start. Like the model,
// it calls none of the package's functions.

import whynot { Loss, Reason, Route, Source, Step }
import ../helpers/questions { Question }
import ./model { Line, children, could_become }

// Returns the rows that a step receives, if each of these obstacles lets its row past.
pub fn lines_before(asked: Question, lifted: [Loss], position: Int) -> List<Line> {
  var lines = model.records(asked.sources, asked.pipeline.from)
  for at, step in asked.pipeline.steps[..position] {
    var next = List<Line>()
    for i, line in lines {
      if lifted.any(loss => loss.step == at and loss.sources == line.sources) {
        next.push(let_past(step, line))
      } else {
        next.append(children(asked.sources, step, lines, i))
      }
    }

    lines = next
  }

  lines
}

fn let_past(step: Step, line: Line) -> Line {
  :overwrite(overwrite) = step else return line
  model.written(
    line,
    overwrite,
    overwrite.when is some(when) and not model.meets(line.record, when),
  )
}

pub fn routes(asked: Question) -> List<Route> {
  var found = List<Route>()
  for position in 0..asked.pipeline.steps.size {
    lines = lines_before(asked, [], position)
    for at, line in lines {
      if is_candidate(asked, position, line) and onward(asked, position, lines, at).is_empty() {
        found.append(routes_from(asked, [], position, line))
      }
    }
  }

  found
}

fn is_candidate(asked: Question, position: Int, line: Line) -> Bool {
  could_become(asked.sources, asked.pipeline.steps[position..], line, asked.expected)
}

// Returns the candidates that a step makes from one of its rows.
pub fn onward(asked: Question, position: Int, lines: [Line], at: Int) -> List<Line> {
  children(asked.sources, asked.pipeline.steps[position], lines, at)
    .filter(child => is_candidate(asked, position + 1, child))
}

fn routes_from(asked: Question, lifted: [Loss], position: Int, line: Line) -> List<Route> {
  step = asked.pipeline.steps.get(position)
    else return [Route { obstacles: lifted, sources: line.sources, reaches_output: true }]

  lines = lines_before(asked, lifted, position)
  at = lines.find(line) else panic("the step receives the row")
  next = onward(asked, position, lines, at)
  if not next.is_empty() {
    return next.flat_map(child => routes_from(asked, lifted, position + 1, child))
  }

  reason = reason_for(asked, step, lines, line)
  obstacles =
    copy lifted + [Loss { step: position, sources: line.sources, row: line.record, reason }]
  if step is :join(join) and join.kind != :anti {
    return [Route { obstacles, sources: line.sources, reaches_output: false }]
  }

  routes_from(asked, obstacles, position + 1, let_past(step, line))
}

fn reason_for(asked: Question, step: Step, lines: [Line], line: Line) -> Reason {
  match step {
    :filter(_) | :filter_any(_) => :filtered
    :join(join) => {
      partners: List<Source> = model.records(asked.sources, join.table)
        .filter(other => model.are_partners(join, line.record, other.record))
        .map(other => other.sources[0])
      if partners.is_empty() {
        return :no_partner(Map.of(join.on, pair => (pair.0, line.record[pair.0])))
      }

      if join.kind == :anti { :excluded_by(partners[0]) } else { :wrong_partners(partners) }
    }
    :overwrite(overwrite) => {
      column = overwrite.column
      if overwrite.when is some(when) and not model.meets(line.record, when) {
        return :not_overwritten(column)
      }

      new_value = model.written(line, overwrite, true).record[column]
      :overwritten(column, line.record.get(column) else :null, new_value)
    }
    :deduplicate(rule) => {
      same = lines.filter(other => rule.key.all(name => other.record[name] == line.record[name]))
      :replaced_by(same[if rule.keep == :first { 0 } else { same.size - 1 }].sources)
    }
    :rename(_, _) | :select(_) => panic("it loses no row")
  }
}
