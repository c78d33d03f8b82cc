// Says what it means for an alignment to hold, and checks that block by block. The solver doesn't
// use this module, which is here to judge its answers.
//
// Positions are measured along a woven band, and a *turn* counts the repeats before a block.
import ./design { Alignment, Design, Pattern, Place }

// A piece as it's sewn in. The finished cloth shows its band from `top` to `bottom`.
pub data Sewn { pattern: Pattern, top: Int, bottom: Int }

pub fn sewn(design: Design, strip: Size, mark: Int) -> Sewn {
  top = mark + design.hem
  Sewn { pattern: design.pattern_of(strip), top, bottom: top + design.length }
}

spec fn woven_at(pattern: Pattern, index: Int, turn: Int) -> Int {
  require 0 <= index < pattern.blocks.size

  turn * pattern.blocks.sum(block => block.length)
    + pattern.blocks[..index].sum(block => block.length)
}

spec fn has_place_at(pattern: Pattern, place: Place, position: Int) -> Bool {
  any index, block in pattern.blocks {
    block.name == place.block and any turn: Int {
      woven_at(pattern, index, turn) + place.point.depth(block.length) == position
    }
  }
}

// Each time that this block shows on the cloth, however little of it, its partner is in place.
spec fn always_meets(alignment: Alignment, leading: Sewn, following: Sewn, index: Int) -> Bool {
  require 0 <= index < leading.pattern.blocks.size

  length = leading.pattern.blocks[index].length
  every turn: Int {
    at = woven_at(leading.pattern, index, turn)
    if leading.top < at + length and at < leading.bottom {
      level = at + alignment.leader.point.depth(length) - leading.top
      has_place_at(following.pattern, alignment.partner, following.top + level + alignment.offset)
    }
  }
}

pub spec fn holds(alignment: Alignment, leading: Sewn, following: Sewn) -> Bool {
  every index, block in leading.pattern.blocks {
    if block.name == alignment.leader.block { always_meets(alignment, leading, following, index) }
  }
}

fn is_place_at(pattern: Pattern, place: Place, position: Int) -> Bool {
  claim if result { has_place_at(pattern, place, position) }

  repeat = pattern.repeat()
  for index, block in pattern.blocks {
    if block.name != place.block { continue }
    depth = place.point.depth(block.length)
    distance = position - pattern.begins(index) - depth
    if distance % repeat == 0 {
      prove woven_at(pattern, index, distance / repeat) + depth == position
      return true
    }
  }

  false
}

fn is_block_met(alignment: Alignment, leading: Sewn, following: Sewn, index: Size) -> Bool {
  require index < leading.pattern.blocks.size
  claim if result { always_meets(alignment, leading, following, index) }

  repeat = leading.pattern.repeat()
  begins = leading.pattern.begins(index)
  length = leading.pattern.blocks[index].length
  to_partner = alignment.leader.point.depth(length) - leading.top + following.top + alignment.offset
  first_turn = (leading.top - begins - length).floor_div(repeat) + 1
  end_turn = (leading.bottom - 1 - begins).floor_div(repeat) + 1
  for turn in first_turn..end_turn {
    invariant every done in first_turn..turn {
      has_place_at(
        following.pattern,
        alignment.partner,
        woven_at(leading.pattern, index, done) + to_partner,
      )
    }

    // Both patterns have come round together, so the rest of the cloth repeats what was checked.
    if turn > first_turn and (turn - first_turn) * repeat % following.pattern.repeat() == 0 {
      return true
    }

    position = turn * repeat + begins + to_partner
    if not is_place_at(following.pattern, alignment.partner, position) { return false }
  }

  prove every turn: Int {
    at = woven_at(leading.pattern, index, turn)
    if leading.top < at + length and at < leading.bottom { first_turn <= turn < end_turn }
  }

  true
}

fn Sewn.shows_middle(self, index: Size) -> Bool {
  middle = @pattern.begins(index) + @pattern.blocks[index].length / 2
  @top + (middle - @top).floor_mod(@pattern.repeat()) <= @bottom
}

// Besides holding, an alignment has to be seen: the middle of some leader block is on the cloth.
pub fn is_met(alignment: Alignment, leading: Sewn, following: Sewn) -> Bool {
  claim if result { holds(alignment, leading, following) }

  var is_seen = false
  for index, block in leading.pattern.blocks {
    if block.name != alignment.leader.block { continue }
    if not is_block_met(alignment, leading, following, index) { return false }
    if leading.shows_middle(index) { is_seen = true }
  }

  is_seen
}
