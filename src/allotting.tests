import random
import ./model
import ./plan { Plan }
import ./reader

// New bands, weaving and what's used on hand, as the marks have them.
fn cost_of(made: Plan) -> (Int, Int, Int) {
  totals = made.totals()
  (made.bands.count(band => band.on_hand is none), totals.woven, totals.on_hand - totals.left)
}

fn planned(design: Design, effort: Int) -> Plan {
  plan.make(design, effort) else panic("the design is workable")
}

test "a plan is never worse than without the bands on hand" (seed: u64) {
  var rng = random.new(seed)
  design = model.with_bands(model.workable_design(edit rng).0, edit rng)
  effort = rng.below(3_000)
  bare = Design { ..design, on_hand: [] }
  expect cost_of(planned(design, effort)) <= cost_of(planned(bare, effort))
}

test "the cloth's top moves to where a piece just fits between two flaws" {
  design = reader.read_design("""
    length 100
    pattern p
      block a 30
    strips p
    have p 300 from 4
    flaw 50 to 71.5
    flaw 171.5 to 250
    """)
  made = planned(design, 3_000)
  expect made.marks == [7_550_000] and cost_of(made) == (0, 0, 17_150_000)
}
