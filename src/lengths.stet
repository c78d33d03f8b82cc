// Lengths are whole numbers of ticks, so that sums and remainders are exact.
//
// The weaver may write four decimal places, enough for a sixteenth of an inch. A tick is a tenth of
// the last of those places, so the middle of any block that she enters falls on a tick too.

type Typed = Decimal(4)
type Exact = Decimal(5)

pub const ticks_per_unit = 100_000

// No loom comes near this. It keeps sums of lengths from overflowing.
pub const max_length = 1_000_000 * ticks_per_unit

pub type Offset = Int where -max_length <= it <= max_length
pub type Allowance = Int where 0 <= it <= max_length
pub type Length = Int where 1 <= it <= max_length

pub fn parse_ticks(text: Str) -> Offset? {
  typed = try Typed.read(text)
  Offset.of(try typed.units.checked_mul(10))
}

pub fn shown(ticks: Int) -> Text { Exact.units(ticks).text().without_trailing_zeros() }

expect parse_ticks("12") == 1_200_000 and parse_ticks("-0.0625") == -6_250
expect shown(1_200_000) == "12" and shown(3_125) == "0.03125" and shown(0) == "0"

test "a length is refused, and never rounded, if it's too fine or too large" {
  expect parse_ticks(each("0.00001", "1000000.1", "922337203685477", "", "ten", "1,5")) is none
}

test "a length reads back as it's shown" (ten_thousandths: i32) {
  ticks = Int(ten_thousandths) * 10
  expect parse_ticks(shown(ticks)) == ticks
}
