test "numbers are compared exactly" {
  expect number("1.50") == number("1.5") and number("1e3") == int(1000) and number("-0") == int(0)
  expect number("9007199254740993") != number("9007199254740992")
  expect int(9).compare(int(10)) == -1 and int(-9).compare(int(-10)) == 1
  expect number("12 kg") is none
}

test "values of different kinds have no order" {
  expect int(7).compare(:text("7")) is none and Value.null.compare(int(0)) is none
  expect Value.text("2026-12-31").compare(:text("2027-01-01")) == -1
}

test "each kind of value has its own order" {
  rising = json.decode<List<Value>>(
    each(
      "[null]",
      "[false, true]",
      "[-1e30, -10, -9, -0.5, 0, 0.05, 0.5, 9, 10, 9007199254740992, 9007199254740993, 1e30]",
      `["", " b", "10", "9", "B", "a", "a ", "ab", "b", "é"]`,
    )
  )
  for i, a in rising {
    for j, b in rising { expect a.compare(b) == (i - j).sign() }
  }
}

test "a value is plain JSON" {
  written = `[null,true,false,-1.5,123456789012345678901,"7","a\"b"]`
  values = json.decode<List<Value>>(written)
  expect values[0] == :null and values[5] == :text("7") and values[6] == :text(`a"b`)
  expect json.encode(values) == written
  expect json.decode<Value>(each("[1]", "\{}")) fails json.Error { .. }
}

test "any number or text reads back from JSON" (digits: Int, exponent: i8, words: Text) {
  values: List<Value> = [number("{digits}e{exponent}") else panic("it's a number"), :text(words)]
  expect json.decode<List<Value>>(json.encode(values)) == values
}
