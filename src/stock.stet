// A band before it's cut, and where along it a piece can go.
import ./design { OnHand }
import ./spans { Span }

pub type Stock {
  pub readonly pattern: Size,
  pub readonly on_hand: OnHand?,  // none for a new band
  pub readonly repeat: Int,
  pub readonly cut_length: Int,
  limit: Int?,
  flaws: List<Span>,  // in order, and joined where they overlap
} where repeat > 0, cut_length > 0
  claim @on_hand is not none or @flaws.is_empty()

pub fn Stock.to_weave(pattern: Size, warp: Int?, repeat: Int, cut_length: Int) -> Stock {
  Stock { pattern, on_hand: none, repeat, cut_length, limit: warp, flaws: [] }
}

pub fn Stock.woven(band: OnHand, repeat: Int, cut_length: Int) -> Stock {
  flaws = spans.merged(band.flaws)
  Stock { pattern: band.pattern, on_hand: band, repeat, cut_length, limit: band.length, flaws }
}

// How far into the repeat the band begins.
pub fn Stock.start(self) -> Int { @on_hand?.start else 0 }

// The first mark from `at` on at which a piece would overlap no flaw.
pub fn Stock.first_clear(self, at: Int) -> Int {
  claim result >= at
  claim if @on_hand is none { result == at }

  var mark = at
  for flaw in @flaws[@flaws.partition_point(each => each.to <= at)..] {
    if mark + @cut_length <= flaw.from { break }
    mark = max(mark, flaw.to)
  }

  mark
}

// The first such mark at which this start comes round. It may be past the band's end.
pub fn Stock.next_mark(self, at: Int, start: Int) -> Int {
  claim result >= at and (@start() + result - start) % @repeat == 0
  claim if @on_hand is none { result - at < @repeat }

  var clear = at
  loop {
    mark = clear + (start - @start() - clear).floor_mod(@repeat)
    clear = @first_clear(mark)
    if clear == mark { return mark }
  }
}

// Where that piece would end, or none if the band has no room for it.
pub fn Stock.next_end(self, at: Int, start: Int) -> Int? {
  end = @next_mark(at, start) + @cut_length
  if @reaches(end) { end } else { none }
}

pub fn Stock.reaches(self, end: Int) -> Bool { not (@limit is some(limit) and end > limit) }

// The start of a piece at the beginning of each flawless stretch that's long enough for one.
pub fn Stock.openings(self) -> List<Int> {
  marks: List<Int> = [0] + @flaws.map(flaw => flaw.to)
  marks
    .filter(mark => @first_clear(mark) == mark and @reaches(mark + @cut_length))
    .map(mark => (@start() + mark) % @repeat)
}
