// Rounds a number to a multiple of a power of ten. It works on the digits, so it's exact at any
// size, and a huge exponent costs nothing.

import decimal { Unbounded }
import ./values { Value }

// The number 10^exponent.
pub type Power { exponent: Int }

pub type Direction = down | up

// Returns none unless the value is a power of ten.
pub fn Power.of(value: Value) -> Power? {
  :number(number) = value else return none
  (digits, exponent) = split(number)
  if digits == "1" and not number.is_negative { Power { exponent } } else { none }
}

// Returns the nearest multiple of this power in that direction, which may be the number itself.
pub fn Power.round(self, number: Unbounded, direction: Direction) -> Unbounded {
  claim if direction == :down { result.compare(number) <= 0 } else { result.compare(number) >= 0 }

  // The digits go through text, which the prover can't follow, so the direction is checked here.
  rounded = @multiple_near(number, direction)
  wrong_way = if direction == :down { 1 } else { -1 }
  if rounded.compare(number) == wrong_way { panic("a number is rounded in the direction asked") }
  rounded
}

fn Power.multiple_near(self, number: Unbounded, direction: Direction) -> Unbounded {
  (digits, exponent) = split(number)
  if digits.is_empty() or exponent >= @exponent { return number }

  // The last digit isn't a zero, so dropping digits always moves the number toward zero.
  kept = digits[..max(digits.size - (@exponent - exponent), 0)]
  is_outward = number.is_negative == (direction == :down)
  joined(number.is_negative, if is_outward { plus_one(kept) } else { "0{kept}" }, @exponent)
}

fn plus_one(digits: Str) -> Text {
  last =
    digits.bytes.find_last_where(digit => digit != '9') else return "1" + "0".repeat(digits.size)
  "{digits[..last]}{Char(digits[last] + 1)}{"0".repeat(digits.size - last - 1)}"
}

// Returns the digits with no zero at either end, and the power of ten that the last stands for.
fn split(number: Unbounded) -> (Text, Int) {
  shown = "{number}"
  (digits, _) = decimal.split(shown)?.significant() else panic("a number is shown as one")
  (whole, places) = number.size()
  exponent = if places > 0 { -places } else { whole - digits.size }
  (digits, exponent)
}

// An exponent that's read stops here, though a number's digits can take it further.
const max_written_exponent = 1 << 56

// Returns the digits times 10^exponent.
fn joined(is_negative: Bool, digits: Str, exponent: Int) -> Unbounded {
  written = exponent.clamp(-max_written_exponent, max_written_exponent)
  zeros = "0".repeat((exponent - written).abs())
  padded = zeros + digits + zeros
  point = zeros.size + digits.size + exponent - written
  Unbounded.read(
    "{if is_negative { "-" } else { "" }}{padded[..point]}.{padded[point..]}e{written}"
  ) else panic("it's written as a number")
}
