// Checks a pipeline's names against its tables, and turns them into positions.

import json
import ./steps { Condition, Pipeline, Step, Test }
import ./tables { Table }

pub type Tables = Map<Text, Table>

// `step` is a position in the pipeline's steps.
pub type Problem =
  | unknown_table(Text)
  | unknown_column(step: Size, column: Text)
  | repeated_column(step: Size, column: Text)

pub Problem is Shown {
  fn text(self) -> Text {
    match self {
      :unknown_table(name) => "there's no table {json.quote(name)}"
      :unknown_column(step, name) => "steps[{step}] has no column {json.quote(name)} to read"
      :repeated_column(step, name) => "steps[{step}] makes a second column {json.quote(name)}"
    }
  }
}

pub data Plan { from: Text, start: read Table, stages: List<Stage>, output_columns: List<Text> }

// One step, and the columns of the rows that it receives.
pub data Stage { columns: List<Text>, action: Action }

pub type Action =
  | filter(List<Check>)  // A row has to pass one of them.
  | rename
  | select(List<Size>)

pub data Check { column: Size, test: Test }

pub fn plan(sources: Tables, pipeline: Pipeline) -> Plan fails Problem {
  start = sources.get(pipeline.from) else fail :unknown_table(pipeline.from)
  var layout = Layout { step: 0, columns: start.columns }, stages = List<Stage>()
  for at, step in pipeline.steps {
    layout.step = at
    columns = copy layout.columns
    stages.push(Stage { columns, action: layout.advance(step) })
  }

  Plan { from: pipeline.from, start, stages, output_columns: layout.columns }
}

// The columns that rows have at some step.
type Layout { step: Size, columns: List<Text> }

// Returns the step's action, and moves on to the columns that it leaves.
fn Layout.advance(edit self, step: Step) -> Action {
  action: Action = match step {
    :filter(condition) => :filter([@check(condition)])
    :filter_any(conditions) => :filter(conditions.map(condition => @check(condition)))
    :rename(from, to) => {
      at = @position(from)
      @columns[at] = to
      :rename
    }
    :select(names) => {
      kept = names.map(name => @position(name))
      @columns = names
      :select(kept)
    }
  }

  // With two columns of one name, a later step or a description could mean either.
  if tables.repeated_name(@columns) is some(name) { fail Problem.repeated_column(@step, name) }
  action
}

fn Layout.position(self, name: Text) -> Size {
  @columns.find(name) else fail Problem.unknown_column(@step, name)
}

fn Layout.check(self, condition: Condition) -> Check {
  Check { column: @position(condition.column), test: condition.test }
}
