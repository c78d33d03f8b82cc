import random
import ./allotting { cost_of, full_effort, planned, stairs }
import ./design { OnHand }
import ./model
import ./reader

// Weaves some or all of the plan's bands, perhaps a bit long, and plans again with them on hand.
fn expect_only_the_rest_woven(design: Design, effort: Int, edit rng: random.Rng) {
  var bands = planned(design, effort).bands
  rng.shuffle(edit bands)
  rest = bands.split_off(if rng.chance(0.5) { bands.size } else { rng.between(1, bands.size) })
  on_hand = bands.map(band => {
    extra = if rng.chance(0.7) { 0 } else { rng.below(3 * design.length) }
    OnHand { pattern: band.pattern, length: band.totals.woven + extra }
  })

  (new_bands, woven, _) = cost_of(planned(Design { ..design, on_hand }, effort))
  expect (new_bands, woven) <= (Int(rest.size), rest.sum(band => band.totals.woven))
}

test "a plan is never worse than without the bands on hand" (seed: u64) {
  var rng = random.new(seed)
  design = model.with_bands(model.workable_design(edit rng).0, edit rng)
  effort = rng.below(3_000)
  bare = Design { ..design, on_hand: [] }
  expect cost_of(planned(design, effort)) <= cost_of(planned(bare, effort))
}

test "the one band that 18 stairs ask for is enough once it's woven" {
  file = "length 180\nhem 2\npattern p\nblock a 8\nblock b 13\nstrips {"p ".repeat(18)}\n"
    + "align p a with p a offset 8\n"
  expect cost_of(planned(reader.read_design(file), full_effort)) == (1, 331_500_000, 0)
  expect cost_of(planned(reader.read_design("{file}have p 3315"), full_effort))
    == (0, 0, 331_500_000)
}

test "with some of a plan's bands on hand, she weaves at most the rest" (seed: u64) {
  var rng = random.new(seed)
  has_top = rng.chance(0.3)
  var design = model.workable_design(edit rng, has_top).0
  if rng.chance(0.6) {
    design.warp = model.shortest_warp(design) + rng.below(4 * design.length)
  }

  effort = [0, 300, 3_000][rng.below(3)]
  expect_only_the_rest_woven(design, effort, edit rng)
}

test "with some of the bands for a wide cloth of stairs, she weaves at most the rest" (seed: u64) {
  var rng = random.new(seed)
  var design = Design { ..stairs(rng.between(7, 24), rng.between(1, 39)), on_hand: [] }
  if rng.chance(0.4) { design.warp = none }
  expect_only_the_rest_woven(design, 3_000, edit rng)
}
