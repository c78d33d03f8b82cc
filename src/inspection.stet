// Says what it means for an alignment or a `top` line to hold, and checks that block by block. The
// solver doesn't use this module, which is here to judge its answers.
//
// Positions are measured along a woven band, and a *turn* counts the repeats before a block.
import ./design { Alignment, Design, Pattern, Place, Point }
import ./lengths { Length }

// A piece as it's sewn in. The finished cloth shows its band from `top` to `bottom`.
pub data Sewn { pattern: Pattern, top: Int, bottom: Int } where top < bottom

pub fn sewn(design: Design, strip: Size, mark: Int) -> Sewn {
  // All of the piece shows, but for a hem at each end.
  claim result.top - mark == design.hem and result.bottom - result.top == design.length
  claim result.pattern == design.patterns[design.strips[strip]]

  top = mark + design.hem
  Sewn { pattern: design.pattern_of(strip), top, bottom: top + design.length }
}

// This doesn't call `Point.depth`, or a slip there would move the solver and its judge alike.
spec fn point_at(pattern: Pattern, index: Int, turn: Int, point: Point) -> Int {
  require 0 <= index < pattern.blocks.size

  begins = pattern.woven_at(index, turn)
  match point {
    :start => begins
    :middle => begins + pattern.blocks[index].length / 2
    :end => begins + pattern.blocks[index].length
  }
}

// Some block of the place has its point a whole number of repeats from this position.
pub spec fn has_place_at(pattern: Pattern, place: Place, position: Int) -> Bool {
  repeat = pattern.blocks.sum(block => block.length)
  any index, block in pattern.blocks {
    block.name == place.block
      and (position - point_at(pattern, index, 0, place.point)) % repeat == 0
  }
}

// Each time that this block shows on the cloth, however little of it, its partner is in place.
spec fn always_meets(alignment: Alignment, leading: Sewn, following: Sewn, index: Int) -> Bool {
  require 0 <= index < leading.pattern.blocks.size

  length = leading.pattern.blocks[index].length
  every turn: Int {
    at = leading.pattern.woven_at(index, turn)
    if leading.top < at + length and at < leading.bottom {
      meets(alignment, leading, following, index, turn)
    }
  }
}

spec fn meets(alignment: Alignment, leading: Sewn, following: Sewn, index: Int, turn: Int) -> Bool {
  require 0 <= index < leading.pattern.blocks.size

  level = point_at(leading.pattern, index, turn, alignment.leader.point) - leading.top
  has_place_at(following.pattern, alignment.partner, following.top + level + alignment.offset)
}

pub spec fn holds(alignment: Alignment, leading: Sewn, following: Sewn) -> Bool {
  every index, block in leading.pattern.blocks {
    if block.name == alignment.leader.block { always_meets(alignment, leading, following, index) }
  }
}

// A number of turns, which unlike an Int has no limit.
spec data Turns { count: Int }

// Half of the block that begins here is on the cloth, or it fills half of the cloth.
spec fn Sewn.has_in_view(self, begins: Int, length: Int) -> Bool {
  showing = min(begins + length, @bottom) - max(begins, @top)
  2 * showing >= length or 2 * showing >= @bottom - @top
}

// A leader and a partner, each by its place in its pattern.
data Pair { leader: Size, partner: Size }

// How far this turn of the leader is from meeting the partner's first turn.
spec fn Pair.gap(self, alignment: Alignment, leading: Sewn, following: Sewn, turn: Int) -> Int {
  require @leader < leading.pattern.blocks.size, @partner < following.pattern.blocks.size

  level = point_at(leading.pattern, @leader, turn, alignment.leader.point) - leading.top
  following.top
    + level
    + alignment.offset
    - point_at(following.pattern, @partner, 0, alignment.partner.point)
}

// At this turn of the leader the two blocks meet, and both are in view.
spec fn Pair.is_seen_at(
  self,
  alignment: Alignment,
  leading: Sewn,
  following: Sewn,
  turns: Turns,
) -> Bool {
  require @leader < leading.pattern.blocks.size, @partner < following.pattern.blocks.size

  gap = @gap(alignment, leading, following, turns.count)
  gap % following.pattern.blocks.sum(block => block.length) == 0
    and leading.has_in_view(
      leading.pattern.woven_at(@leader, turns.count),
      leading.pattern.blocks[@leader].length,
    )
    and following.has_in_view(
      following.pattern.woven_at(@partner, 0) + gap,
      following.pattern.blocks[@partner].length,
    )
}

// Some leader is in view, and so is the partner that it meets. Without that, an alignment could
// hold on a cloth where nothing is seen to line up.
pub spec fn is_seen(alignment: Alignment, leading: Sewn, following: Sewn) -> Bool {
  any leader, block in leading.pattern.blocks {
    block.name == alignment.leader.block and any partner, other in following.pattern.blocks {
      other.name == alignment.partner.block and any turns: Turns {
        Pair { leader, partner }.is_seen_at(alignment, leading, following, turns)
      }
    }
  }
}

fn is_place_at(pattern: Pattern, place: Place, position: Int) -> Bool {
  claim result == has_place_at(pattern, place, position)

  repeat = pattern.repeat()
  for index, block in pattern.blocks {
    if block.name != place.block { continue }
    distance = position - pattern.begins(index) - place.point.depth(block.length)
    if distance % repeat == 0 { return true }
  }

  false
}

// Whether the finished cloth's top edge is at this place.
pub fn Sewn.begins_at(self, place: Place) -> Bool {
  claim result == has_place_at(@pattern, place, @top)

  is_place_at(@pattern, place, @top)
}

fn is_block_met(alignment: Alignment, leading: Sewn, following: Sewn, index: Size) -> Bool {
  require index < leading.pattern.blocks.size
  claim result == always_meets(alignment, leading, following, index)

  (repeat, partner_repeat) = (leading.pattern.repeat(), following.pattern.repeat())
  begins = leading.pattern.begins(index)
  length = leading.pattern.blocks[index].length
  to_partner = alignment.leader.point.depth(length) - leading.top + following.top + alignment.offset
  first_turn = (leading.top - begins - length).floor_div(repeat) + 1
  end_turn = (leading.bottom - 1 - begins).floor_div(repeat) + 1

  // These are just the turns at which the block shows.
  prove every turn: Int {
    at = leading.pattern.woven_at(index, turn)
    (leading.top < at + length and at < leading.bottom) == (first_turn <= turn < end_turn)
  }

  for turn in first_turn..end_turn {
    invariant every done in first_turn..turn { meets(alignment, leading, following, index, done) }

    // Both patterns have come round together, so the rest of the cloth repeats what was checked.
    if turn > first_turn and (turn - first_turn) * repeat % partner_repeat == 0 {
      prove every later in first_turn..end_turn {
        meets(alignment, leading, following, index, later)
      } by {
        meets_for_ever(alignment, leading, following, index, first_turn, turn - first_turn, later)
      }

      return true
    }

    position = turn * repeat + begins + to_partner
    if not is_place_at(following.pattern, alignment.partner, position) {
      prove not meets(alignment, leading, following, index, turn)
      return false
    }
  }

  true
}

// The turns at which a block is in view, if it begins at `begins` and comes round every `repeat`.
fn Sewn.turns_in_view(self, begins: Int, length: Length, repeat: Int) -> (Int, Int) {
  require repeat > 0
  claim every turn: Int {
    @has_in_view(turn * repeat + begins, length) == (result.0 <= turn < result.1)
  }

  enough = min(length, @bottom - @top).ceil_div(2)
  (
    (@top + enough - length - begins).ceil_div(repeat),
    (@bottom - enough - begins).floor_div(repeat) + 1,
  )
}

fn Pair.is_ever_seen(self, alignment: Alignment, leading: Sewn, following: Sewn) -> Bool {
  require @leader < leading.pattern.blocks.size, @partner < following.pattern.blocks.size
  claim result == any turns: Turns { @is_seen_at(alignment, leading, following, turns) }

  (repeat, partner_repeat) = (leading.pattern.repeat(), following.pattern.repeat())
  (begins, partner_begins) = (leading.pattern.begins(@leader), following.pattern.begins(@partner))
  length = leading.pattern.blocks[@leader].length
  partner_length = following.pattern.blocks[@partner].length
  level = begins + alignment.leader.point.depth(length) - leading.top
  partner_level = partner_begins + alignment.partner.point.depth(partner_length) - following.top
  gap = level + alignment.offset - partner_level
  drift = Drift { gap, repeat, partner_repeat }
  (first, end) = leading.turns_in_view(begins, length, repeat)
  (partner_first, partner_end) =
    following.turns_in_view(partner_begins + gap, partner_length, repeat)
  (from, to) = (max(first, partner_first), min(end, partner_end))
  prove every turns: Turns {
    @is_seen_at(alignment, leading, following, turns)
      == (from <= turns.count < to and drift.closes_at(turns.count))
  } by {
    prove @gap(alignment, leading, following, turns.count) == turns.count * repeat + gap
    prove leading.has_in_view(leading.pattern.woven_at(@leader, turns.count), length)
      == (first <= turns.count < end)
    prove following.has_in_view(turns.count * repeat + (partner_begins + gap), partner_length)
      == (partner_first <= turns.count < partner_end)
  }

  turn = drift.closing_turn(from, to) else return false
  prove @is_seen_at(alignment, leading, following, Turns { count: turn })
  true
}

// A gap between two blocks, which grows by the leader's repeat at each turn.
data Drift { gap: Int, repeat: Int, partner_repeat: Int } where partner_repeat > 0

spec fn Drift.closes_at(self, turn: Int) -> Bool {
  opaque
  (turn * @repeat + @gap) % @partner_repeat == 0
}

fn Drift.closing_turn(self, from: Int, to: Int) -> Int? {
  claim if result is some(turn) { from <= turn < to and @closes_at(turn) }
  claim if result is none {
    every turn in from..to { not @closes_at(turn) }
  }

  for turn in from..to {
    if turn > from and (turn - from) * @repeat % @partner_repeat == 0 {
      prove every later in from..to { not @closes_at(later) } by {
        never_closes(self, from, turn - from, later)
      }

      return none
    }

    if (turn * @repeat + @gap) % @partner_repeat == 0 { return turn }
  }

  none
}

fn is_any_pair_seen(alignment: Alignment, leading: Sewn, following: Sewn) -> Bool {
  claim result == is_seen(alignment, leading, following)

  for leader, block in leading.pattern.blocks {
    if block.name != alignment.leader.block { continue }
    for partner, other in following.pattern.blocks {
      if other.name != alignment.partner.block { continue }
      if (Pair { leader, partner }).is_ever_seen(alignment, leading, following) { return true }
    }
  }

  false
}

pub fn is_met(alignment: Alignment, leading: Sewn, following: Sewn) -> Bool {
  claim result == (holds(alignment, leading, following) and is_seen(alignment, leading, following))

  for index, block in leading.pattern.blocks {
    if block.name != alignment.leader.block { continue }
    if not is_block_met(alignment, leading, following, index) { return false }
  }

  is_any_pair_seen(alignment, leading, following)
}

// If `period` turns of the leader are whole repeats of the partner, one period speaks for all.
proof fn meets_for_ever(
  alignment: Alignment,
  leading: Sewn,
  following: Sewn,
  index: Int,
  first: Int,
  period: Int,
  turn: Int,
) {
  require 0 <= index < leading.pattern.blocks.size, period > 0, first <= turn
  require period * leading.pattern.blocks.sum(block => block.length)
      % following.pattern.blocks.sum(block => block.length)
    == 0
  require every done in first..first + period { meets(alignment, leading, following, index, done) }
  decreases turn - first
  claim meets(alignment, leading, following, index, turn)

  if turn >= first + period {
    meets_for_ever(alignment, leading, following, index, first, period, turn - period)
  }
}

// A gap that doesn't close in one period never does.
proof fn never_closes(drift: Drift, first: Int, period: Int, turn: Int) {
  require period > 0, first <= turn, period * drift.repeat % drift.partner_repeat == 0
  require every done in first..first + period { not drift.closes_at(done) }
  decreases turn - first
  claim not drift.closes_at(turn)

  if turn >= first + period { never_closes(drift, first, period, turn - period) }
}
