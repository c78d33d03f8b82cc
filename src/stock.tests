import random

test "a piece may touch a flaw at either end, and the end of its band" {
  flaws: List<Span> = [Span { from: 22, to: 30 }, Span { from: 10, to: 12 }]
  stock = Stock.woven(OnHand { pattern: 0, length: 40, start: 1, flaws }, 2, 10)
  expect stock.next_end(0, 1) == 10 and stock.next_end(10, 1) == 22 and stock.next_end(22, 1) == 40
  expect stock.next_end(0, 0) is none
}

test "finds the mark that trying each in turn finds" (seed: u64) {
  var rng = random.new(seed)
  (repeat, cut_length) = (rng.between(1, 12), rng.between(1, 12))
  flaws = List.filled_by(rng.below(6), _ => {
    from = rng.below(50)
    Span { from, to: from + rng.between(1, 10) }
  })

  band = OnHand { pattern: 0, length: 60, start: rng.below(repeat), flaws }
  (at, start) = (rng.below(60), rng.below(repeat))
  var mark = at
  while (band.start + mark) % repeat != start
      or flaws.any(flaw => flaw.from < mark + cut_length and mark < flaw.to) {
    mark += 1
  }

  end: Int? = if mark + cut_length <= 60 { mark + cut_length } else { none }
  expect Stock.woven(band, repeat, cut_length).next_end(at, start) == end
}
