import random
import ./model
import ./weaver

const sample = """
  unit in
  length 72  # finished
  hem 0.5
  pattern gold
    block Babadua 4
    block nkyɛmfrɛ 6.25 adjustable 6 to 7
    block babadua 3
  pattern green
    block adwen 10
  strips gold green
  strips gold gold
  """

// The leader and partner of each alignment, counted from 1.
fn pairs(statement: Str) -> List<(Int, Int)> {
  read_design("{sample}\n{statement}").alignments
    .map(alignment => (alignment.leader.strip + 1, alignment.partner.strip + 1))
}

fn refusal(text: Str) -> Text {
  _ = read_design(text) catch mistake { return "{mistake.line else 0}: {mistake.message}" }
  "accepted"
}

test "reads every kind of statement" {
  design = read_design("\u{FEFF}Align 1 NKYƐMFRƐ middle with 2 adwen end offset -1\r\n{sample}")
  expect design.unit == "in" and design.length == 7_200_000 and design.hem == 50_000
  expect design.strips == [0, 1, 0, 0]
  leeway = Leeway { shortest: 600_000, longest: 700_000 }
  expect design.patterns[0].blocks == [
    Block { name: "Babadua", length: 400_000, line: 6 },
    Block { name: "nkyɛmfrɛ", length: 625_000, leeway, line: 7 },
    Block { name: "Babadua", length: 300_000, line: 8 },
  ]
  expect design.alignments == [
    Alignment {
      leader: Place { strip: 0, block: "nkyɛmfrɛ", point: :middle },
      partner: Place { strip: 1, block: "adwen", point: :end },
      offset: -100_000,
      line: 1,
    },
  ]
}

test "a design reads back exactly as it was typed" (seed: u64) {
  var rng = random.new(seed)
  for drawn in [model.small_design(edit rng), model.workable_design(edit rng).0] {
    design = weaver.life_size(drawn, edit rng)
    expect read_design(weaver.design_file(design)) == design

    // At the largest scale, a band could be longer than any number that can be typed.
    stocked = weaver.scaled(model.with_bands(drawn, edit rng), 6_250)
    expect read_design(weaver.design_file(stocked)) == stocked

    topped = weaver.scaled(model.with_bands(model.with_top(drawn, edit rng), edit rng), 6_250)
    expect read_design(weaver.design_file(topped)) == topped
  }
}

test "a pattern's name stands for each of its strips" {
  expect pairs("align green adwen with gold babadua") == [(2, 1), (2, 3)]
  expect pairs("align gold babadua with 2 adwen") == [(1, 2), (3, 2)]
  expect pairs("align gold babadua with gold nkyɛmfrɛ") == [(3, 4)]
  expect pairs("align 4 babadua with 3 babadua") == [(4, 3)]
}

test "a mistake is reported with its line" {
  (statement, message) = each(
    ("length 3", "'length' is given twice"),
    ("unit cm", "'unit' is given twice"),
    ("hem 1", "'hem' is given twice"),
    ("block a", "expected a number"),
    ("block a 0", "a length has to be more than 0"),
    ("block a 3cm", "'3cm' isn't a number up to 1000000 with at most 4 decimal places"),
    ("block a 3 cm", "didn't expect 'cm'"),
    ("block a 3 adjustable", "give a range, as in 'adjustable 8 to 12'"),
    ("block a 3 adjustable 2 or 4", "give a range, as in 'adjustable 8 to 12'"),
    ("block a 3 adjustable 1 to 2", "the range has to go from shortest to longest"),
    ("block a 3 adjustable 4 to 5", "the range has to go from shortest to longest"),
    ("block \u{1B}[0m 3", "this line has a control character"),
    ("pattern Gold", "there's already a pattern 'Gold'"),
    ("pattern 7", "a pattern can't be named by a number"),
    ("pattern red", "pattern 'red' has no blocks"),
    ("strips red", "there's no pattern 'red'"),
    ("align 1 babadua 2 adwen", "expected 'with'"),
    ("align 1 babadua with 3 babadua", "1 isn't beside 3"),
    ("align 4 babadua with 5 babadua", "there's no strip 5"),
    ("align 1 adwen with 2 adwen", "pattern 'gold' has no block 'adwen'"),
    ("sew", "expected unit, length, hem,"),
  )
  expect refusal("{sample}\n{statement}").starts_with("12: {message}")
}

expect refusal("") == "0: there's no 'length' line"
expect refusal("length 9") == "0: there's no 'strips' line"
expect refusal("hem -1") == "1: a hem can't be negative"
expect refusal("block a 1") == "1: a block has to follow a 'pattern' line"

test "the first line whose leader repeats over 100,000 times as long is refused" (seed: u64) {
  var rng = random.new(seed)
  short = 10 * rng.between(1, 99_999)
  long = 100_000 * short + 10 * rng.between(-1, 1)
  part = 10 * rng.between(1, long / 10 - 1)
  range = if rng.chance(0.5) { "adjustable 0.0001 to 1000000" } else { "" }
  var text = "length 9\nstrips p q p\n"
    + "pattern p\nblock a {weaver.typed(part)} {range}\nblock b {weaver.typed(long - part)}\n"
    + "pattern q\nblock a {weaver.typed(short)} {range}\n"

  // The long repeat is named first in the first two of these.
  statements = ["p a with q a", "3 b with 2 a", "q a with p a", "2 a with 1 b"]
  chosen = List.filled_by(3, _ => rng.below(4))
  for each in chosen { text.add("align {statements[each]}\n") }
  if long > 100_000 * short and chosen.find_where(each => each < 2) is some(first) {
    expect refusal(text).starts_with("{8 + first}: pattern 'p' repeats every")
  } else {
    expect refusal(text) == "accepted"
  }
}

test "reads the warp, and bands on hand with the flaws below them" {
  design = read_design(
    "Have GREEN 60\n{sample}\nflaw 50 to 60\nflaw 0 TO 55\nhave gold 9 from 13.2499\nwarp 86.25"
  )
  flaws: List<Span> = [Span { from: 5_000_000, to: 6_000_000 }, Span { from: 0, to: 5_500_000 }]
  expect design.warp == 8_625_000
  expect design.on_hand == [
    OnHand { pattern: 1, length: 6_000_000, flaws, line: 1 },
    OnHand { pattern: 0, length: 900_000, start: 1_324_990, line: 15 },
  ]
}

test "a mistake in a warp, a band or a flaw is reported with its line" {
  (statement, message) = each(
    ("warp 500", "'warp' is given twice"),
    ("have", "expected a pattern's name"),
    ("have red 10", "there's no pattern 'red'"),
    ("have gold 0", "a length has to be more than 0"),
    ("have gold 10 from", "expected a number"),
    ("have gold 10 from -0.0001", "'from' has to be at least 0, and less than the repeat of 13.25"),
    ("have gold 10 from 13.25", "'from' has to be at least 0, and less than the repeat of 13.25"),
    ("flaw 1 2", "expected 'to', as in 'flaw 200 to 210'"),
    ("flaw 2 to 2", "a flaw has to end after it begins"),
    ("flaw 3 to 2", "a flaw has to end after it begins"),
    ("flaw -1 to 2", "a flaw has to lie within its band, which runs from 0 to 200"),
    ("flaw 190 to 200.0001", "a flaw has to lie within its band, which runs from 0 to 200"),
  )
  expect refusal("{sample}\nwarp 500\nhave gold 300\nhave green 200\n{statement}")
    == "15: {message}"
}

expect refusal("{sample}\nflaw 1 to 2\nhave gold 9") == "12: a flaw has to follow a 'have' line"

test "the warp needs room for a piece and the longest repeat that's on a strip" {
  unused = "pattern red\nblock a 500"
  expect refusal("warp 86.25\n{sample}\n{unused}") == "accepted"
  expect refusal("warp {each("86.2499", "80", "0", "-1")}\n{sample}\n{unused}")
    == "1: the warp has to be at least 86.25 in, which is a piece with its hems plus the longest repeat"
}

test "reads the top, wherever its line comes" {
  expect read_design("{sample}\ntop 4 babadua").top
    == Top { place: Place { strip: 3, block: "Babadua" }, line: 12 }
  expect read_design("TOP 2 Adwen Middle\n{sample}").top
    == Top { place: Place { strip: 1, block: "adwen", point: :middle }, line: 1 }
}

test "a mistake in the top is reported with its line" {
  (statement, message) = each(
    ("top", "expected a strip's number, as in 'top 1 babadua'"),
    ("top green adwen", "expected a strip's number, as in 'top 1 babadua'"),
    ("top 1.5 babadua", "expected a strip's number, as in 'top 1 babadua'"),
    ("top 1", "expected a block's name"),
    ("top 0 babadua", "there's no strip 0"),
    ("top -1 babadua", "there's no strip -1"),
    ("top 5 babadua", "there's no strip 5"),
    ("top 1 adwen", "pattern 'gold' has no block 'adwen'"),
    ("top 1 babadua offset 2", "didn't expect 'offset'"),
  )
  expect refusal("{sample}\n{statement}") == "12: {message}"
}

expect refusal("top 1 babadua\n{sample}\ntop 1 babadua") == "13: 'top' is given twice"
