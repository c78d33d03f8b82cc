// Draws full-size designs that are known to have a change, for tests. Each is made to line up, and
// then has some of its adjustable blocks typed wrongly.
import random
import ./design { Design, Leeway, Point }
import ./model
import ./reader
import ./weaver

pub fn halves(count: Int) -> Text { weaver.typed(count * 50_000) }

// A plain block whose range is 4 wide, and has this many halves somewhere in it.
pub fn mismeasured(edit rng: random.Rng, right: Int) -> Text {
  shortest = rng.between(max(right - 8, 1), right)
  typed = shortest + rng.between(0, 8)
  "block plain {halves(typed)} adjustable {halves(shortest)} to {halves(shortest + 8)}\n"
}

// The same for a range of any width, with a length that's up to 4 out.
pub fn loosely_mismeasured(edit rng: random.Rng, right: Int) -> Text {
  typed = rng.between(max(right - 8, 1), right + 8)
  shortest = rng.between(1, min(typed, right))
  longest = max(typed, right) + rng.below(if rng.chance(0.9) { 20 } else { 300 })
  "block plain {halves(typed)} adjustable {halves(shortest)} to {halves(longest)}\n"
}

// Two patterns of eight blocks that would line up if their plain blocks were typed rightly.
pub fn two_patterns(edit rng: random.Rng, type_plain: fn(edit random.Rng, Int) -> Text) -> Design {
  // These are in halves. Each of q's babadua takes up what's left between two meetings.
  babadua = List.filled_by(4, _ => 2 * rng.between(4, 9))
  plain = List.filled_by(4, _ => rng.between(8, 18))
  met = List.filled_by(4, _ => 2 * rng.between(2, 7))
  (leader, partner) = (rng.below(3), rng.below(3))
  var p = "pattern p\n", q = "pattern q\n"
  for index in 0..4 {
    next = (index + 1) % 4
    apart = plain[index] + (babadua[index] * (2 - leader) + babadua[next] * leader) / 2
    left = apart - (met[index] * (2 - partner) + met[next] * partner) / 2
    p.add("block babadua {halves(babadua[index])}\n{type_plain(edit rng, plain[index])}")
    q.add("{type_plain(edit rng, met[index])}block babadua {halves(left)}\n")
  }

  text = "length {halves(rng.between(40, 800))}\nhem 2\n{p}{q}"
    + "strips {"p q ".repeat(rng.between(1, 12))}\n"
    + "align p babadua {Point.all[leader].name} with q plain {Point.all[partner].name}"
    + " offset {halves(rng.between(-10, 10))}"
  reader.read_design(text)
}

// A pattern whose babadua would have this point so many halves apart, if it were typed rightly.
fn spaced_pattern(edit rng: random.Rng, name: Str, gaps: [Int], point: Int) -> Text {
  babadua = gaps.map(_ => 2 * rng.between(1, 5))
  var text = "pattern {name}\n"
  for index, gap in gaps {
    plain = gap - (babadua[index] * (2 - point) + babadua[(index + 1) % gaps.size] * point) / 2
    text.add("block babadua {halves(babadua[index])}\n{mismeasured(edit rng, plain)}")
  }

  text
}

// Three patterns, of which q is aligned with each of the others.
pub fn three_patterns(edit rng: random.Rng) -> Design {
  // Each pattern has the same gaps, but perhaps several times over, and begins at any of them.
  gaps = List.filled_by([1, 2, 3, 4, 4][rng.below(5)], _ => rng.between(11, 32))
  var file = "length 400\nhem 2\n", sides = List<Text>()
  for name in ["p", "q", "r"] {
    (count, first, point) = (gaps.size * rng.between(1, 4 / gaps.size), rng.below(4), rng.below(3))
    own = List.filled_by(count, index => gaps[(first + index) % gaps.size])
    file.add(spaced_pattern(edit rng, name, own, point))
    sides.push("{name} babadua {Point.all[point].name}")
  }

  for other in [0, 2] {
    (leader, partner) = if rng.chance(0.5) { (other, 1) } else { (1, other) }
    file.add("align {sides[leader]} with {sides[partner]} offset {halves(rng.between(-11, 11))}\n")
  }

  var strips = List.filled_by(rng.below(21), _ => "{["p", "q", "r"][rng.below(3)]}")
  for pair in ["p q", "q r"] { strips.insert(rng.below(strips.size + 1), pair) }
  file.add("strips {strips.join(" ")}\n")
  if rng.chance(0.3) { file.add("top {rng.between(1, 4)} plain middle\n") }
  reader.read_design(file)
}

// Any workable cloth, with one block of the wrong length.
pub fn one_block(edit rng: random.Rng) -> Design {
  // Blocks are from 1 to 100 long. Either they're all round, or they're finely measured.
  scale = if rng.chance(0.5) { 50_000 } else { 10 * rng.between(5_000, 33_333) }
  var design = weaver.scaled(model.workable_design(edit rng).0, scale)
  pattern = design.strips[rng.below(design.strips.size)]
  edit blocks = design.patterns[pattern].blocks
  for edit block in blocks {
    if rng.chance(0.5) {
      block.leeway = Leeway { shortest: block.length, longest: block.length + 500_000 }
    }
  }

  edit mistyped = blocks[rng.below(blocks.size)]
  typed = 100_000 * rng.between(1, 60)
  mistyped.leeway = Leeway {
    shortest: min(typed, mistyped.length),
    longest: max(typed, mistyped.length),
  }

  mistyped.length = typed
  design
}
