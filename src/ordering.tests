import random
import ./model
import ./stock { Stock }

test "pieces that follow on from each other waste nothing" {
  pieces = [
    Piece { strip: 0, start: 20 },
    Piece { strip: 1, start: 10 },
    Piece { strip: 2, start: 0 },
  ]
  expect best_order(pieces, 30, 100) == pieces.reversed()
  expect least_waste(pieces, 30, 100) == 0
}

test "no other order is shorter" (seed: u64) {
  var rng = random.new(seed)
  (repeat, length) = (rng.between(1, 20), rng.between(1, 45))
  pieces = List.filled_by(rng.below(7), strip => Piece { strip, start: rng.below(repeat) })
  order = best_order(pieces, repeat, length)
  expect order.sorted_by(piece => piece.strip) == pieces

  totals = cutting.mark_band(Stock.to_weave(0, none, repeat, length), order, length, 0).totals
  expect totals.woven == model.shortest_band(pieces.map(piece => piece.start), repeat, length)
  expect totals.waste == least_waste(pieces, repeat, length)
}
