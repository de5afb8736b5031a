// Tables of records, and how they're read.

import csv
import json
import ./values { Record, Value }

const byte_order_mark = "\u{feff}"

// Every row has a value for each column, and no two columns have one name.
pub type Table { pub readonly columns: List<Text>, pub readonly rows: List<List<Value>> }
  claim every row in @rows { row.size == @columns.size }
  claim are_distinct(@columns)

pub type TableProblem =
  | repeated_column(Text)
  | unknown_column(Text)
  | wrong_width(row: Size)
  | not_a_number(column: Text, line: Size)

pub TableProblem is Shown {
  fn text(self) -> Text {
    match self {
      :repeated_column(name) => "two columns are named {json.quote(name)}"
      :unknown_column(name) => "there's no column {json.quote(name)}"
      :wrong_width(row) => "rows[{row}] doesn't have one value for each column"
      :not_a_number(name, line) => "{json.quote(name)} isn't a number on line {line}"
    }
  }
}

pub fn Table.new(take columns: List<Text>, take rows: List<List<Value>>) -> Table
    fails TableProblem {
  if repeated_name(columns) is some(name) { fail :repeated_column(name) }
  if rows.find_where(row => row.size != columns.size) is some(at) { fail :wrong_width(at) }
  Table { columns, rows }
}

// The table has every column that any record has, and is null where a record lacks one. `always`
// lists the columns that it has even if no record does, as when there are no records.
pub fn Table.of_records(records: [Record], always: [Str] = []) -> Table {
  var names = Set<Text>()
  for name in always { names.add(name) }
  for record in records {
    for name, _ in record { names.add(name) }
  }

  columns = names.keys()
  Table { columns, rows: records.map(record => columns.map(name => record.get(name) else :null)) }
}

// Reads an array of flat objects.
pub fn Table.from_json(text: Str, always: [Str] = []) -> Table fails json.Error {
  Table.of_records(json.decode<List<Record>>(text), always)
}

// Reads CSV that has a header, where an empty cell is null. Only the columns that are listed in
// `numbers` are read as numbers, since a guess would turn the postcode 01234 into 1234.
pub fn Table.from_csv(text: Str, numbers: [Str] = [], separator: csv.Separator = ',') -> Table
    fails csv.ParseError | TableProblem {
  var reader = csv.named_reader(text, separator), rows = List<List<Value>>()
  columns = copy reader.names
  for name in numbers {
    if not columns.has(name) { fail TableProblem.unknown_column(name) }
  }

  // That reader skips blank lines, but with one column, each is a record whose cell is empty.
  if columns.size == 1 {
    through_header = reader.row_number
    reader = csv.reader_with_blank_lines(text.trim_prefix(byte_order_mark), separator)
    for _ in 0..through_header { _ = reader.next() }
  }

  is_number = columns.map(name => numbers.has(name))
  while reader.next() {
    if reader.row.size != columns.size {
      fail csv.ParseError { line: reader.line, kind: :wrong_cell_count }
    }

    var row = List<Value>()
    for at, cell in reader.row {
      row.push(
        read_cell(cell, is_number[at]) else fail TableProblem.not_a_number(columns[at], reader.line)
      )
    }

    rows.push(row)
  }

  Table.new(columns, rows)
}

fn read_cell(cell: Str, is_number: Bool) -> Value? {
  if cell.is_empty() { :null } else if is_number { values.number(cell.trim()) } else { :text(cell) }
}

pub fn Table.records(self) -> List<Record> { @rows.map(row => record_of(@columns, row)) }

// Returns the rows that have all of the expected values.
pub fn Table.matching(self, expected: Record) -> List<Record> {
  claim @is_matching(expected, result)

  @rows.filter(row => has_values(@columns, row, expected)).map(row => record_of(@columns, row))
}

fn has_values(columns: [Text], row: [Value], expected: Record) -> Bool {
  require row.size == columns.size
  claim result == is_described(columns, row, expected)

  expected.all((name, value) => columns.find(name) is some(at) and row[at] == value)
}

pub spec fn is_described(columns: [Text], row: [Value], expected: Record) -> Bool {
  every name, value in expected { columns.find(name) is some(at) and row.get(at) == value }
}

pub spec fn Table.count_described(self, expected: Record) -> Int {
  @rows.count(row => is_described(@columns, row, expected))
}

// The records are the described rows: all of them, in order, and each with all of its values.
pub spec fn Table.is_matching(self, expected: Record, records: [Record]) -> Bool {
  described = @rows.filter(row => is_described(@columns, row, expected))
  records.size == described.size
    and every at, record in records { is_record_of(record, @columns, described[at]) }
}

spec fn is_record_of(record: Record, columns: [Text], row: [Value]) -> Bool {
  (every name, _ in record { columns.has(name) })
    and every at, name in columns { record.get(name) == row.get(at) }
}

pub fn record_of(columns: [Text], row: [Value]) -> Record {
  claim every name, _ in result { columns.has(name) }
  claim every at, name in columns { columns[at + 1..].has(name) or result.get(name) == row[at] }

  var record = Record()
  for at, name in columns { record[name] = row[at] }
  record
}

pub spec fn are_distinct(names: [Text]) -> Bool {
  every at, name in names { not names[..at].has(name) }
}

pub fn repeated_name(names: [Text]) -> Text? {
  claim (result is none) == are_distinct(names)

  var seen = Set<Text>()
  for at, name in names {
    invariant every other: Text { seen.has(other) == names[..at].has(other) }

    if seen.has(name) { return name }
    seen.add(name)
  }

  none
}
