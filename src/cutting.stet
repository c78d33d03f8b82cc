// Marks where to cut a band, and accounts for all of it.
import ./design { OnHand }
import ./lengths { Allowance, Length }
import ./spans { Span }
import ./stock { Stock }

pub data Piece { strip: Size, start: Int }

// `waste` is what's cut away just before the piece.
pub data Cut { strip: Size, waste: Int, from: Int, to: Int }

pub data Totals {
  pieces: Int = 0,
  hems: Int = 0,
  waste: Int = 0,
  left: Int = 0,
  on_hand: Int = 0,
  woven: Int = 0,
}

// `on_hand` is none for a new band.
pub data Band { pattern: Size, on_hand: OnHand?, cuts: List<Cut>, totals: Totals }

// How far into the repeat the band begins.
pub fn Band.start(self) -> Allowance { @on_hand?.start else 0 }

// A new band fits on the warp. On a band on hand, no piece overlaps a flaw or runs off the end.
pub fn Band.is_workable(self, warp: Length?) -> Bool {
  had = @on_hand else return not (warp is some(longest) and @totals.woven > longest)
  @cuts.all(
    cut => 0 <= cut.from and cut.to <= had.length and had.flaws.all(flaw => cut.avoids(flaw))
  )
}

fn Cut.avoids(self, flaw: Span) -> Bool { @to <= flaw.from or flaw.to <= @from }

pub spec fn Totals.adds_up(self) -> Bool { @pieces + @hems + @waste + @left == @on_hand + @woven }

// The cuts and their waste cover the band from its beginning, with no overlap, and the totals are
// those of the cuts. A new band ends at its last cut, and the rest of one on hand is left.
pub spec fn Band.is_accounted_for(self, length: Int, hem: Int) -> Bool {
  @totals.adds_up()
    and @totals.pieces == @cuts.size * length
    and @totals.hems == @cuts.size * 2 * hem
    and @totals.waste == @cuts.sum(cut => cut.waste)
    and @totals.on_hand + @totals.woven == end_of(@cuts) + @totals.left
    and are_end_to_end(@cuts, length + 2 * hem)
    and match @on_hand {
      some(had) => @totals.on_hand == had.length and @totals.woven == 0 and @totals.left >= 0
      none => @totals.on_hand == 0 and @totals.left == 0
    }
}

spec fn end_of(cuts: [Cut]) -> Int {
  if cuts.size == 0 { 0 } else { cuts[cuts.size - 1].to }
}

spec fn are_end_to_end(cuts: [Cut], cut_length: Int) -> Bool {
  every index, cut in cuts {
    cut.waste >= 0
      and cut.from == cut.waste + (if index == 0 { 0 } else { cuts[index - 1].to })
      and cut.to == cut.from + cut_length
  }
}

// Cuts the pieces in the order given, each at the first place where its start comes round clear of
// the flaws.
pub fn mark_band(stock: Stock, pieces: [Piece], length: Length, hem: Allowance) -> Band {
  claim result.is_accounted_for(length, hem)
  claim result.cuts.size == pieces.size
  claim every index, cut in result.cuts {
    cut.strip == pieces[index].strip
      and (stock.start() + cut.from - pieces[index].start) % stock.repeat == 0
      and (stock.on_hand is not none or cut.waste < stock.repeat)
  }

  var cuts = List<Cut>(), end = 0
  for piece in pieces {
    invariant end == cuts.size * (length + 2 * hem) + cuts.sum(cut => cut.waste)
    invariant end == end_of(cuts) and are_end_to_end(cuts, length + 2 * hem)

    from = stock.next_mark(end, piece.start)
    waste = from - end
    end = from + hem + length + hem
    cuts.push(Cut { strip: piece.strip, waste, from, to: end })
  }

  var totals = Totals {
    pieces: cuts.size * length,
    hems: cuts.size * 2 * hem,
    waste: cuts.sum(cut => cut.waste),
  }

  if stock.on_hand is some(had) {
    if end > had.length { panic("a piece runs off its band") }
    totals.on_hand = had.length
    totals.left = had.length - end
  } else {
    totals.woven = end
  }

  Band { pattern: stock.pattern, on_hand: stock.on_hand, cuts, totals }
}

test "waste runs from one piece's end to the next one's start" {
  pieces = [Piece { strip: 1, start: 5 }, Piece { strip: 0, start: 0 }]
  band = mark_band(Stock.to_weave(0, none, 40, 104), pieces, 100, 2)
  expect band.cuts == [
    Cut { strip: 1, waste: 5, from: 5, to: 109 },
    Cut { strip: 0, waste: 11, from: 120, to: 224 },
  ]
  expect band.totals == Totals { pieces: 200, hems: 8, waste: 16, woven: 224 }
}

test "on a band on hand, what's skipped is waste and what follows the last cut is left" {
  flaws: List<Span> = [Span { from: 20, to: 30 }, Span { from: 250, to: 260 }]
  stock = Stock.woven(OnHand { pattern: 0, length: 300, start: 3, flaws }, 40, 104)
  band = mark_band(stock, [Piece { strip: 0, start: 5 }], 100, 2)
  expect band.cuts == [Cut { strip: 0, waste: 42, from: 42, to: 146 }]
  expect band.totals == Totals { pieces: 100, hems: 4, waste: 42, left: 154, on_hand: 300 }
}
