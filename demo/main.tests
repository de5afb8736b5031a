import system { FakeLog, FakeStdout }

test "each customer gets a different explanation" {
  var stdout = FakeStdout.new()
  code = with Console = edit stdout, Log = FakeLog.new() { main() }
  expect code == 0
  expect stdout.out.utf8_lossy().contains(
    each(
      "Where is Ann?\nPresent in the output",
      "Change steps[0] to filter spend >= 80:\n  a rerun produces the row, and admits 1 other row\n",
      `has no partner for {"town":"Hull"}`,
      "is replaced by customers[5], towns[0]",
      `customers has 0 records where name = "Zed"`,
    )
  )
}
