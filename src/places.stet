// Where the blocks that an alignment names lie along their bands, and when they're in view.
import ./design { Design, Place }
import ./spans { Span }

// The blocks that a place names, within one repeat.
pub data Marked { repeat: Int, blocks: List<MarkedBlock> }
pub data MarkedBlock { begins: Int, length: Int, point: Int }

pub fn marked(design: Design, place: Place) -> Marked {
  var blocks = List<MarkedBlock>(), begins = 0
  for block in design.pattern_of(place.strip).blocks {
    if block.name == place.block {
      point = begins + place.point.depth(block.length)
      blocks.push(MarkedBlock { begins, length: block.length, point })
    }

    begins += block.length
  }

  Marked { repeat: begins, blocks }
}

pub fn MarkedBlock.ends(self) -> Int { @begins + @length }

// Counts on through later repeats, or back through earlier ones.
pub fn Marked.nth(self, index: Int) -> MarkedBlock {
  block = @blocks[index.floor_mod(@blocks.size)]
  woven = index.floor_div(@blocks.size) * @repeat
  MarkedBlock { ..block, begins: woven + block.begins, point: woven + block.point }
}

// The point of each block, the first two times that it reaches past the hem. A piece may start too
// late to show the first of them.
pub fn Marked.first_points(self, hem: Int) -> List<Int> {
  var points = List<Int>()
  for block in @blocks {
    turn = (hem - block.begins - block.length).floor_div(@repeat) + 1
    points.extend([turn * @repeat + block.point, (turn + 1) * @repeat + block.point])
  }

  points
}

// Where along the leader's band the top of the cloth may be, for it to be in view and the partner
// too, if they meet.
pub fn both_in_view(
  leader: MarkedBlock,
  partner: MarkedBlock,
  offset: Int,
  cloth_length: Int,
) -> Span? {
  own = in_view(leader, cloth_length).shifted(leader.begins)
  other =
    in_view(partner, cloth_length).shifted(partner.begins + leader.point + offset - partner.point)
  (from, to) = (max(own.from, other.from), min(own.to, other.to))
  if from < to { Span { from, to } } else { none }
}

// Where the top of the cloth may be, measured from the block's beginning, for half of the block to
// show or for it to fill half of the cloth.
pub fn in_view(block: MarkedBlock, cloth_length: Int) -> Span {
  enough = min(block.length, cloth_length).ceil_div(2)
  Span { from: enough - cloth_length, to: block.length - enough + 1 }
}
