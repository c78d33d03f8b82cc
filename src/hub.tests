import random
import ./design { Leeway, Point }
import ./judging { expect_settled_if_possible }
import ./model
import ./reader

// Three patterns with the model's ranges, on a cloth that's just long enough for the promise.
fn three_patterns(edit rng: random.Rng) -> Design {
  var file = "length 1\n"
  for name in ["p", "q", "r"] {
    file.add("pattern {name}\nblock a 1\nblock b 1\n")
    for _ in 0..rng.below(4) { file.add("block {["a", "b"][rng.below(2)]} 1\n") }
  }

  var strips = List.filled_by(rng.below(4), _ => "{["p", "q", "r"][rng.below(3)]}")
  for other in ["p", "r"] {
    var sides =
      [other, "q"].map(name => "{name} {["a", "b"][rng.below(2)]} {Point.all[rng.below(3)].name}")
    rng.shuffle(edit sides)
    file.add("align {sides.join(" with ")}\n")
    strips.insert(rng.below(strips.size + 1), "q {other}")
  }

  // These lengths are too fine to type.
  var design = reader.read_design("{file}strips {strips.join(" ")}"), longest = 0
  for edit pattern in design.patterns {
    for index, edit block in pattern.blocks {
      block.length = 2 * rng.between(1, 3)
      if index < 2 and rng.chance(0.7) { block.leeway = Leeway { shortest: 2, longest: 6 } }
    }

    longest = max(longest, pattern.blocks.sum(block => block.leeway?.longest else block.length))
  }

  offsets = List.filled_by(2, _ => rng.between(-longest, longest))
  for edit alignment in design.alignments { alignment.offset = offsets[alignment.line % 2] }
  design.length = 5 * longest
  design
}

test "finds a change just if trying every combination does" (seed: u64) {
  var rng = random.new(seed)
  for extras in model.Extras.all {
    design = model.with_extras(three_patterns(edit rng), extras, edit rng)
    expect_settled_if_possible(design, propose(design, 2))
  }
}
