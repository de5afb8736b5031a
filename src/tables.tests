import ./values { int }

test "a table's columns and rows have to agree" {
  expect Table.new(["id", "id"], []) fails :repeated_column("id")
  expect Table.new(["id"], [[int(1)], []]) fails :wrong_width(1)
}

test "a field that a JSON record lacks is null" {
  people = Table.from_json(`[{"id": 1}, {"name": "Bo", "id": 2}]`)
  expect people.columns == ["id", "name"]
  expect people.rows == [[int(1), :null], [int(2), :text("Bo")]]
  expect json.encode(people.records()) == `[{"id":1,"name":null},{"id":2,"name":"Bo"}]`
  expect Table.from_json(`[{"tags": []}]`) fails json.Error { .. }
}

test "half a surrogate pair in a JSON record is read as U+FFFD" {
  expect Table.from_json(`[{"name": "a\ud83db"}]`).rows == [[:text("a\u{fffd}b")]]
}

test "a table can have columns that no record has" {
  expect Table.from_json("[]", always: ["id"]).columns == ["id"]
  expect Table.from_json(`[{"name": "Bo"}]`, always: ["id"]).rows == [[:null, :text("Bo")]]
}

test "only the listed CSV columns are numbers" {
  people = Table.from_csv("id,postcode\n1,01234\n,\n", numbers: ["id"])
  expect people.rows == [[int(1), :text("01234")], [:null, :null]]
}

test "a CSV can have another separator, and a comma in a number is still refused" {
  text = "name;spend\n\"Lee; Ann\"; 12.50\nBo, Jr;\n"
  spend = values.number("12.5") else panic("it's a number")
  expect Table.from_csv(text, numbers: ["spend"], separator: ';').rows
    == [[:text("Lee; Ann"), spend], [:text("Bo, Jr"), :null]]
  with_comma = "name;spend\nAnn;1\nBo;12,50\n"
  expect Table.from_csv(with_comma, ["spend"], ';') fails TableProblem.not_a_number("spend", 3)
}

test "bad CSV is refused" {
  expect Table.from_csv("id\n1\nx\n", numbers: ["id"]) fails TableProblem.not_a_number("id", 3)
  expect Table.from_csv("id\n1\n", numbers: ["ID"]) fails TableProblem.unknown_column("ID")
  expect Table.from_csv("id\n1,2\n") fails csv.ParseError { line: 2, kind: :wrong_cell_count }
  expect Table.from_csv("\nid\n\nx\n", numbers: ["id"]) fails TableProblem.not_a_number("id", 4)
}

test "a blank line is an empty cell if the CSV has one column" {
  expect Table.from_csv("email\na\n\nb\n").rows == [[:text("a")], [:null], [:text("b")]]
  expect Table.from_csv("a,b\n\n1,\n\n").rows == [[:text("1"), :null]]
}

type Cell = empty | word | space | two_lines
type Width = Int where 1 <= it <= 3

table cell_text(cell: Cell) -> (Text, Value) {
  :empty     => ("", :null)
  :word      => ("a", :text("a"))
  :space     => (" ", :text(" "))
  :two_lines => ("\"a\n\nb\"", :text("a\n\nb"))
}

test "every record of a CSV is read, in its place" (drawn: List<[Cell; 3]>, width: Width) {
  ending = each("\n", "\r\n")
  columns: List<Text> = ["x", "y", "z"][..width].map(name => name)
  records = drawn.map(cells => cells[..width].map(cell_text))
  var text = each("", "\u{feff}", ending) + columns.join(",") + ending
  for record in records { text.add(record.map(cell => cell.0).join(",") + ending) }

  table = Table.from_csv(text)
  expect table.columns == columns
  expect table.rows == records.map(record => record.map(cell => cell.1))
}
