// Lengths are whole numbers of ticks, so that sums and remainders are exact.
//
// The weaver may write four decimal places, enough for a sixteenth of an inch. A tick is a tenth of
// the last of those places, so the middle of any block that she enters falls on a tick too.

type Typed = Decimal(4)

pub const ticks_per_unit = 100_000
pub const half_unit = ticks_per_unit / 2

// The least that two lengths can differ by, as she types them.
pub const finest_typed = 10

// No loom comes near this. It keeps sums of lengths from overflowing.
pub const max_length = 1_000_000 * ticks_per_unit

pub type Offset = Int where -max_length <= it <= max_length
pub type Allowance = Int where 0 <= it <= max_length
pub type Length = Int where 1 <= it <= max_length

pub fn parse_ticks(text: Str) -> Offset? {
  typed = try Typed.read(text)
  Offset.of(try typed.units.checked_mul(finest_typed))
}

// How many ticks a reader takes this text for, if it's a plain decimal number.
pub spec fn worth(text: [u8]) -> Int? {
  opaque
  (before_point, after_point) = text.cut('.')
  whole = try before_point.parse_digits(10)
  digits = after_point else return whole * 100_000
  fraction = try digits.parse_digits(10)
  if digits.size > 5 { return none }
  whole * 100_000 + fraction * 10.power(5 - digits.size)
}

// This doesn't use a Decimal's text, as nothing is proved of `without_trailing_zeros`.
pub fn shown(ticks: Int) -> Text {
  claim if ticks >= 0 { worth(result) == ticks }

  if ticks < 0 { "-{unsigned(-ticks)}" } else { unsigned(ticks) }
}

fn unsigned(ticks: Int) -> Text {
  require ticks >= 0
  claim worth(result) == ticks

  whole = ticks / ticks_per_unit
  var fraction = ticks % ticks_per_unit, places = 5
  proof number_reads_back(whole, 0)
  if fraction == 0 { return "{whole}" }
  while places > 1 and fraction % 10 == 0 {
    invariant fraction * 10.power(5 - places) == ticks % ticks_per_unit
    invariant decimal(fraction).size <= places

    fraction /= 10
    places -= 1
  }

  proof number_reads_back(fraction, places)
  proof cut_join(decimal(whole), '.', zero_padded(fraction, places))
  "{whole}.{fraction.zero_pad(places)}"
}

expect parse_ticks("12") == 1_200_000 and parse_ticks("-0.0625") == -6_250
expect shown(1_200_000) == "12" and shown(3_125) == "0.03125" and shown(0) == "0"

test "a length is refused, and never rounded, if it's too fine or too large" {
  expect parse_ticks(each("0.00001", "1000000.1", "922337203685477", "", "ten", "1,5")) is none
}

test "a length reads back as it's shown" (ten_thousandths: i32) {
  ticks = Int(ten_thousandths) * 10
  expect parse_ticks(shown(ticks)) == ticks
}

test "a length is shown with no needless zeros" (digits: i32, zeros: u8) {
  ten_thousandths = Int(digits) * 10.pow(zeros % 7)
  expect shown(ten_thousandths * 10) == Typed.units(ten_thousandths).text().without_trailing_zeros()
}
