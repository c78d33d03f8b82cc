import random
import ./design { Block, Leeway, Pattern, Place, Point }
import ./judging { expect_settled_if_possible }
import ./model
import ./reader

// Two patterns of up to six blocks each, of which the first is always named a.
fn two_patterns(edit rng: random.Rng) -> Design {
  patterns = ["p", "q"].map(name => {
    blocks = List.filled_by(rng.between(1, 6), index => {
      var block = Block {
        name: if index == 0 or rng.chance(0.5) { "a" } else { "b" },
        length: 2 * rng.between(1, 7),
      }

      if block.length <= 6 and index % 2 == 0 { block.leeway = Leeway { shortest: 2, longest: 6 } }
      block
    })

    Pattern { name, blocks }
  })

  alignment = Alignment {
    leader: Place { strip: 0, block: "a", point: Point.all[rng.below(3)] },
    partner: Place { strip: 1, block: "a", point: Point.all[rng.below(3)] },
    offset: if rng.chance(0.5) { rng.between(-40, 40) } else { 0 },
  }

  length = rng.between(1, if rng.chance(0.5) { 40 } else { 150 })
  Design { unit: "cm", length, hem: 1, patterns, strips: [0, 1], alignments: [alignment] }
}

test "finds a change just if trying every combination does" (seed: u64) {
  var rng = random.new(seed)
  for extras in model.mix(plain: 10, warp: 5, warp_and_top: 5, top: 10) {
    design = model.with_extras(two_patterns(edit rng), extras, edit rng)
    remedy = propose(design, 2)
    expect remedy != :gave_up
    expect_settled_if_possible(design, remedy)
  }
}

test "whatever it says of a design of any kind is true" (seed: u64) {
  var rng = random.new(seed)
  for extras in model.mix(plain: 20, top: 20) {
    design = model.with_extras(model.small_design(edit rng), extras, edit rng)
    remedy = propose(design, 2)
    if remedy != :gave_up { expect_settled_if_possible(design, remedy) }
  }
}

test "takes on eight blocks on the longest cloth, if their four ranges are just 4 wide" {
  blocks = "block a 0.5\nblock a 2 adjustable 0.5 to 4.5\n".repeat(4)
  design = reader.read_design(
    "length 400\npattern p\n{blocks}pattern q\n{blocks}strips {"p q ".repeat(12)}\nalign q a with p a"
  )
  expect sole_alignment(design) is some(alignment)
    and variants.are_few_enough(design, alignment, 50_000)
}

// Each of a leader's lengths would be tried with each of its partner's, all the way down the cloth.
test "gives up at once on blocks that have thousands of lengths" {
  block = "block a 0.25 adjustable 0.125 to 0.375"
  design = reader.read_design(
    "length 50\npattern p\n{block}\npattern q\n{block}\nstrips p q\nalign p a with q a offset 60"
  )
  expect propose(design, 10) == :gave_up
}
