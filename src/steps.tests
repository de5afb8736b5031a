import ./values { int }

fn passed(test: Test) -> Text {
  tried: List<Value> = [int(1), int(2), int(3), :text("2"), :text("ab"), :null]
  tried.filter(value => test.passes(value)).map(value => "{value}").join(" ")
}

test "each test passes the values that it names" {
  expect passed(:equals(int(2))) == "2" and passed(:equals(:null)) == "null"
  expect passed(:not_equals(int(2))) == `1 3 "2" "ab" null`
  expect passed(:one_of([int(1), :null])) == "1 null" and passed(:one_of([])) == ""
  expect passed(:none_of([int(1), :null])) == `2 3 "2" "ab"`
  expect passed(:at_least(int(2))) == "2 3" and passed(:above(int(2))) == "3"
  expect passed(:at_most(int(2))) == "1 2" and passed(:below(int(2))) == "1"
  expect passed(:above(:text("a"))) == `"ab"`
  expect passed(:contains("b")) == `"ab"` and passed(:contains("2")) == `"2"`
  expect passed(:starts_with("a")) == `"ab"` and passed(:starts_with("b")) == ""
}

test "a pipeline is read from JSON, and a misspelled field is refused" {
  written = `{"from":"people","steps":[{"filter":{"column":"age","test":{"above":17}}}]}`
  pipeline = Pipeline.from_json(written)
  expect pipeline.steps == [:filter(Condition { column: "age", test: :above(int(17)) })]
  expect json.encode(pipeline) == written
  expect Pipeline.from_json(written.replace(`"test"`, `"not":true,"test"`)) fails json.Error { .. }
}
