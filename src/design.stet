// What the weaver asks for.
//
// She weaves each *pattern* in long *bands*, and cuts a *piece* from one for each *strip* of the
// cloth that has that pattern. A piece's *start* is how far into the pattern's repeat it begins.
import ./lengths { Allowance, Length, Offset }
import ./spans { Span }

pub data Leeway { shortest: Length, longest: Length }

// A block is adjustable if it has leeway. `line` is where the design file gives it.
pub data Block { name: Text, length: Length, leeway: Leeway? = none, line: Int = 0 }

pub data Pattern { name: Text, blocks: List<Block> } where blocks.size > 0

// A position along a band, by its blocks: `depth` into this block, after `turn` whole repeats.
pub data Location { turn: Int, block: Size, depth: Int }

pub type Point = start | middle | end

// A point of each block with this name, on one strip. Strips are counted from 0.
pub data Place { strip: Size, block: Text, point: Point = :start }

// Every `leader` on the cloth has a `partner` that's `offset` further down the next strip.
pub data Alignment { leader: Place, partner: Place, offset: Offset = 0, line: Int = 0 }
  where leader.strip == partner.strip + 1 or partner.strip == leader.strip + 1

// Some block of this place has its point exactly at the top edge of the finished cloth.
pub data Top { place: Place, line: Int = 0 }

// A band that's already woven. It begins `start` into its pattern's repeat, and its flaws are
// measured from its own beginning.
pub data OnHand {
  pattern: Size,
  length: Length,
  start: Allowance = 0,
  flaws: List<Span> = [],
  line: Int = 0,
}

pub data Design {
  unit: Text,
  length: Length,  // of the finished cloth
  hem: Allowance,  // at each end of each piece
  patterns: List<Pattern>,
  strips: List<Size>,  // each strip's pattern, from left to right
  alignments: List<Alignment>,
  warp: Length? = none,  // the longest that a new band may be
  on_hand: List<OnHand> = [],
  top: Top? = none,
}

// By how many of these steps the block may be shortened, and by how many lengthened.
pub fn Block.steps_of_leeway(self, step: Length) -> (Int, Int) {
  leeway = @leeway else return (0, 0)
  ((@length - leeway.shortest) / step, (leeway.longest - @length) / step)
}

pub fn Pattern.repeat(self) -> Int {
  claim result > 0

  @blocks.sum(block => block.length)
}

pub fn Pattern.is_adjustable(self) -> Bool { @blocks.any(block => block.leeway is not none) }

pub fn Pattern.adjustable_count(self) -> Size { @blocks.count(block => block.leeway is not none) }

// How far into the repeat a block begins.
pub fn Pattern.begins(self, index: Size) -> Int {
  require index < @blocks.size

  @blocks[..index].sum(block => block.length)
}

// Where along the band a block begins, after `turn` whole repeats.
pub spec fn Pattern.woven_at(self, index: Int, turn: Int) -> Int {
  require 0 <= index < @blocks.size

  turn * @blocks.sum(block => block.length) + @blocks[..index].sum(block => block.length)
}

pub spec fn Pattern.is_at(self, location: Location, position: Int) -> Bool {
  location.block < @blocks.size
    and 0 <= location.depth < @blocks[location.block].length
    and @woven_at(location.block, location.turn) + location.depth == position
}

pub fn Pattern.locate(self, position: Int) -> Location {
  claim @is_at(result, position)

  repeat = @repeat()
  var depth = position.floor_mod(repeat), block: Size = 0
  while depth >= @blocks[block].length {
    invariant block < @blocks.size and depth >= 0
    invariant @blocks[..block].sum(each => each.length) + depth == position.floor_mod(repeat)

    depth -= @blocks[block].length
    block += 1
  }

  Location { turn: position.floor_div(repeat), block, depth }
}

// How far into a block this point is.
pub fn Point.depth(self, length: Length) -> Allowance {
  match self {
    :start => 0
    :middle => length / 2
    :end => length
  }
}

// Seam n joins strips n and n + 1.
pub fn Alignment.seam(self) -> Size { min(@leader.strip, @partner.strip) }

pub fn Alignment.leads_from_left(self) -> Bool { @leader.strip < @partner.strip }

pub fn Design.pattern_of(self, strip: Size) -> read Pattern { @patterns[@strips[strip]] }

// The patterns that are on some strip, in order. The others are *spare*.
pub fn Design.patterns_in_use(self) -> List<Size> { Set.of(@strips).keys().sorted() }

// The alignments, but for those that ask the same of the same patterns as an earlier one.
pub fn Design.distinct_alignments(self) -> List<Alignment> {
  var kept = List<Alignment>()
  for alignment in @alignments {
    is_copy = kept.any(other => {
      @are_alike(other.leader, alignment.leader)
        and @are_alike(other.partner, alignment.partner)
        and other.offset == alignment.offset
    })

    if not is_copy { kept.push(alignment) }
  }

  kept
}

fn Design.are_alike(self, a: Place, b: Place) -> Bool {
  @strips[a.strip] == @strips[b.strip] and a.block == b.block and a.point == b.point
}

// How many times its partner's repeat a leader's may be. The solver lists each way that they can
// meet, and would run out of memory.
pub const max_ratio = 100_000

pub spec fn Design.is_in_proportion(self, alignment: Alignment) -> Bool {
  leading = @repeat_on(alignment.leader.strip)
  following = @repeat_on(alignment.partner.strip)
  if leading is some(long) and following is some(short) { long <= 100_000 * short }
}

spec fn Design.repeat_on(self, strip: Int) -> Int? {
  pattern = try @patterns.get(try @strips.get(strip))
  pattern.blocks.sum(block => block.length)
}

pub fn Design.exceeds_ratio(self, alignment: Alignment) -> Bool {
  claim result == not @is_in_proportion(alignment)

  @pattern_of(alignment.leader.strip).repeat().ceil_div(max_ratio)
    > @pattern_of(alignment.partner.strip).repeat()
}

// A piece as it's cut, with both its hems.
pub fn Design.cut_length(self) -> Int { @length + 2 * @hem }

// The warp has room for a piece of any strip, wherever in the repeat it starts.
pub spec fn Design.has_enough_warp(self) -> Bool {
  every strip in 0..@strips.size {
    if @warp is some(warp) and @repeat_on(strip) is some(repeat) {
      @hem + @length + @hem + repeat <= warp
    }
  }
}

pub fn Design.warp_needed(self, strip: Size) -> Int { @cut_length() + @pattern_of(strip).repeat() }

pub fn Design.strip_beyond_warp(self) -> Size? {
  claim (result is none) == @has_enough_warp()

  warp = try @warp
  for strip in 0..@strips.size {
    if @warp_needed(strip) > warp { return strip }
  }

  none
}

// Without a warp or a band on hand, each pattern is simply woven as one band.
pub fn Design.has_one_band_each(self) -> Bool { @warp is none and @on_hand.is_empty() }

pub fn Design.is_woven(self, pattern: Size) -> Bool {
  @on_hand.any(band => band.pattern == pattern)
}

pub fn Design.flaw_count(self) -> Int { @on_hand.sum(band => band.flaws.size) }

pub fn Design.measure(self, ticks: Int) -> Text { "{lengths.shown(ticks)} {@unit}" }

test "blocks follow one another in the order given" {
  blocks: List<Block> = [Block { name: "a", length: 4 }, Block { name: "b", length: 6 }]
  pattern = Pattern { name: "gold", blocks }
  expect pattern.begins(0) == 0 and pattern.begins(1) == 4 and pattern.repeat() == 10
  expect Point.all.map(point => Int(point.depth(6))) == [0, 3, 6]
}
