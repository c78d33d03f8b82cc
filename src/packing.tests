import random
import ./filling
import ./model
import ./supply { supplies_of }

// Cuts as the picks say, and expects each piece to be picked once and to fit.
fn cost_of(bands: Supply, pieces: [Piece], picks: [Pick]) -> Cost {
  expect picks.map(pick => pick.strip).sorted() == pieces.map(piece => piece.strip)
  var cost = Cost {}
  for band, own in picks.group_by(pick => pick.band) {
    var end = 0
    for pick in own {
      end = bands.stock(band).next_end(end, pieces[pick.strip].start) else panic("it doesn't fit")
    }

    cost = cost.plus(bands.cost(band, end))
  }

  cost
}

test "no other sharing costs less, and each costs what it says" (seed: u64) {
  var rng = random.new(seed)
  design = model.with_bands(model.small_design(edit rng), edit rng)
  bands = supplies_of(design)[design.strips[0]]
  starts = List.filled_by(rng.below(6), _ => rng.below(model.repeat_of(design, 0)))
  pieces = List.filled_by(starts.size, strip => Piece { strip, start: starts[strip] })
  (packed, filled) = (best(bands, pieces), filling.fill(bands, pieces))
  expect packed.cost == cost_of(bands, pieces, packed.picks)
  expect filled.cost == cost_of(bands, pieces, filled.picks)

  Cost { new_bands, woven, used } = packed.cost
  expect (new_bands, woven, used) == model.least_cost_of(design, design.strips[0], starts)
}
