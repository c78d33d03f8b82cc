// Marks where to cut a band, and accounts for all that's woven.
import ./lengths { Allowance, Length }

pub data Piece { strip: Size, start: Int }

// `waste` is what's cut away just before the piece.
pub data Cut { strip: Size, waste: Int, from: Int, to: Int }

pub data Totals { pieces: Int = 0, hems: Int = 0, waste: Int = 0, woven: Int = 0 }

pub data Band { cuts: List<Cut>, totals: Totals }

pub spec fn Totals.adds_up(self) -> Bool { @pieces + @hems + @waste == @woven }

// The cuts and their waste cover the band from its beginning to its end, with no overlap, and the
// totals are those of the cuts.
pub spec fn Band.is_accounted_for(self, length: Int, hem: Int) -> Bool {
  @totals.adds_up()
    and @totals.pieces == @cuts.size * length
    and @totals.hems == @cuts.size * 2 * hem
    and @totals.waste == @cuts.sum(cut => cut.waste)
    and @totals.woven == end_of(@cuts)
    and are_end_to_end(@cuts, length + 2 * hem)
}

spec fn end_of(cuts: [Cut]) -> Int {
  if cuts.size == 0 { 0 } else { cuts[cuts.size - 1].to }
}

spec fn are_end_to_end(cuts: [Cut], cut_length: Int) -> Bool {
  every index, cut in cuts {
    cut.waste >= 0
      and cut.from == cut.waste + (if index == 0 { 0 } else { cuts[index - 1].to })
      and cut.to == cut.from + cut_length
  }
}

// Cuts the pieces in the order given, each at the first place where its start comes round.
pub fn mark_band(pieces: [Piece], repeat: Int, length: Length, hem: Allowance) -> Band {
  require repeat > 0
  claim result.is_accounted_for(length, hem)
  claim result.cuts.size == pieces.size
  claim every index, cut in result.cuts {
    cut.strip == pieces[index].strip
      and (cut.from - pieces[index].start) % repeat == 0
      and cut.waste < repeat
  }

  var cuts = List<Cut>(), woven = 0
  for piece in pieces {
    invariant woven == cuts.size * (length + 2 * hem) + cuts.sum(cut => cut.waste)
    invariant woven == end_of(cuts) and are_end_to_end(cuts, length + 2 * hem)

    waste = (piece.start - woven).floor_mod(repeat)
    from = woven + waste
    woven = from + hem + length + hem
    cuts.push(Cut { strip: piece.strip, waste, from, to: woven })
  }

  totals = Totals {
    pieces: cuts.size * length,
    hems: cuts.size * 2 * hem,
    waste: cuts.sum(cut => cut.waste),
    woven,
  }

  Band { cuts, totals }
}

test "waste runs from one piece's end to the next one's start" {
  band = mark_band([Piece { strip: 1, start: 5 }, Piece { strip: 0, start: 0 }], 40, 100, 2)
  expect band.cuts == [
    Cut { strip: 1, waste: 5, from: 5, to: 109 },
    Cut { strip: 0, waste: 11, from: 120, to: 224 },
  ]
  expect band.totals == Totals { pieces: 200, hems: 8, waste: 16, woven: 224 }
}
