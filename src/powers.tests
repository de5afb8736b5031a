fn exact(written: Str) -> Unbounded { Unbounded.read(written) else panic("it's a number") }

fn down_and_up(number: Str, unit: Str) -> (Unbounded, Unbounded) {
  power = Power.of(:number(exact(unit))) else panic("it's a power of ten")
  (power.round(exact(number), :down), power.round(exact(number), :up))
}

test "a power of ten is known however it's written" {
  (written, exponent) =
    each(("1", 0), ("1.00", 0), ("100", 2), ("0.1", -1), ("10e-4", -3), ("1e30", 30))
  expect Power.of(:number(exact(written))) == Power { exponent }
}

test "nothing else is a power of ten" {
  expect Power.of(:number(exact(each("0", "-1", "-10", "25", "20", "11", "101", "0.5")))) is none
  expect Power.of(each(Value.null, :bool(true), :text("10"))) is none
}

test "a number is rounded down or up, whatever its sign and size" {
  (number, unit, down, up) = each(
    ("83.17", "10", "80", "90"),
    ("83.17", "0.1", "83.1", "83.2"),
    ("83.17", "100", "0", "100"),
    ("83.17", "0.01", "83.17", "83.17"),
    ("80", "10", "80", "80"),
    ("0", "1000", "0", "0"),
    ("-12.5", "10", "-20", "-10"),
    ("-0.004", "1", "-1", "0"),
    ("999.5", "1", "999", "1000"),
    ("1099.5", "1", "1099", "1100"),
    ("100.5", "10", "100", "110"),
    ("123456789012345678901.5", "1", "123456789012345678901", "123456789012345678902"),
    ("1e-999999999999", "1e999999999999", "0", "1e999999999999"),
    ("1e999999999999", "1e-999999999999", "1e999999999999", "1e999999999999"),
  )
  expect down_and_up(number, unit) == (exact(down), exact(up))
}

// Moving the point of both the number and the unit moves that of the answer.
test "rounding agrees with whole-number arithmetic, out to the largest exponents" (
  drawn: i32,
  places: u8,
  shift: i8,
) {
  number = Int(drawn)
  unit = Int(10).pow(Int(places) % 12)
  down = number.floor_div(unit) * unit
  up = if down == number { down } else { down + unit }
  for exponent in [Int(shift), 1 << 56, -(1 << 56)] {
    for point in ["", "0."] {
      written = [number, unit, down, up].map(whole => {
        "{if whole < 0 { "-" } else { "" }}{point}{whole.abs().zero_pad(12)}e{exponent}"
      })

      expect down_and_up(written[0], written[1]) == (exact(written[2]), exact(written[3]))
    }
  }
}
