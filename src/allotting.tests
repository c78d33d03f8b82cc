import random
import ./design { Place, Top }
import ./model
import ./plan { Plan }
import ./planner
import ./reader

// New bands, weaving and what's used on hand, as the marks have them.
pub fn cost_of(made: Plan) -> (Int, Int, Int) {
  totals = made.totals()
  (made.bands.count(band => band.on_hand is none), totals.woven, totals.on_hand - totals.left)
}

pub fn planned(design: Design, effort: Int) -> Plan {
  plan.make(design, effort) else panic("the design is workable")
}

fn least_cost(design: Design) -> (Int, Int, Int)? {
  model.all_layouts(design).map(starts => model.least_cost(design, starts)).min()
}

fn small_with_bands(extras: model.Extras, edit rng: random.Rng) -> Design {
  model.with_bands(model.with_extras(model.small_design(edit rng), extras, edit rng), edit rng)
}

// Five bands with ten flaws, for strips that each lie `offset` below the last.
pub fn stairs(strips: Int, offset: Int) -> Design {
  reader.read_design(
    "length 300\nhem 2\nwarp 1500\npattern p\nblock a 8\nblock b 32\nstrips {"p ".repeat(strips)}\n"
      + "align p a with p a offset {offset}\n"
      + "have p 1100 from 3\nflaw 320 to 331\nflaw 700 to 704\n".repeat(5)
  )
}

test "the cloth's top moves to where a piece just fits between two flaws" {
  design = reader.read_design("""
    length 100
    pattern p
      block a 30
    strips p
    have p 300 from 4
    flaw 50 to 71.5
    flaw 171.5 to 250
    """)
  made = planned(design, 3_000)
  expect made.marks == [7_550_000] and cost_of(made) == (0, 0, 17_150_000)
}

test "a plan is the best whenever it's said to be, of those that begin as she asked" (seed: u64) {
  var rng = random.new(seed)
  for extras in model.mix(plain: 1, top: 1) {
    for effort in [0, 300, 3_000] {
      design = small_with_bands(extras, edit rng)
      :solved(seams) = solver.solve(design) else continue
      made = planned(design, effort)
      if made.is_best { expect least_cost(design) == cost_of(made) }
      if Ties.new(Design { ..design, top: none }, seams).are_one_way() { expect made.is_best }
      expect cost_of(made) <= cost_of(planned(Design { ..design, on_hand: [] }, effort))
    }
  }
}

test "the best plan needs no allowance of effort at the very edge of what's promised" {
  (strips, offset) = each((6, 9), (24, 20))
  top_strip = each<Size?>(none, 0, 3, strips - 1)
  top = top_strip.map(strip => Top { place: Place { strip, block: "b" } })
  expect planned(Design { ..stairs(strips, offset), top }, 0).is_best
}

test "just past what's promised, the best plan takes an allowance of effort" {
  expect not planned(stairs(7, 9), 0).is_best and planned(stairs(7, 9), full_effort).is_best
}

test "the cost that the search goes by is that of the marks" (seed: u64) {
  var rng = random.new(seed)
  design = model.with_bands(model.workable_design(edit rng).0, edit rng)
  :solved(seams) = solver.solve(design) else panic("the design is workable")
  cost = planner.choose(design, seams, 3_000).allotment.sharing.cost
  expect (cost.new_bands, cost.woven, cost.used) == cost_of(planned(design, 3_000))
}

test "refining finds the best plan for small cloths with strips that needn't line up" {
  var rng = random.new(each(0..300))
  design = small_with_bands(each(:plain, :top), edit rng)
  made = plan.make(design) else return
  if not made.is_best { expect least_cost(design) == cost_of(made) }
}

test "24 strips that needn't line up waste only what the flaws force them to" {
  design = Design { ..stairs(24, 0), alignments: [] }

  // Each band on hand gives three pieces, the last from 704 on.
  expect cost_of(planned(design, 200_000)) == (3, 9 * 30_400_000, 5 * 100_800_000)
}
