// Lists every choice of lengths for a small pattern, for the methods that try them all.
import ./changes { Change }
import ./design { Alignment, Design, Place }
import ./lengths { Length }
import ./places { Marked, MarkedBlock, both_in_view, marked }
import ./promises
import ./spans { Span }

// These limit the work, so that it needs no deadline. They allow for each length in the widest
// range that three patterns may have, and for the longest cloth with a leader at every step.
pub const usual_lengths = promises.offer_range_width / promises.offer_step + 1
const max_leaders_on_cloth = promises.offer_cloth_length / promises.offer_step

// A pattern with one choice of lengths. `top` has its blocks that a `top` line names.
pub data Variant { changes: List<Change>, marked: Marked, top: Marked? }

// Whether both of this alignment's patterns have few enough variants to try them all.
pub fn are_few_enough(
  design: Design,
  alignment: Alignment,
  step: Length,
  max_lengths: Int = usual_lengths,
) -> Bool {
  max_anchors = promises.offer_blocks * max_lengths.pow(promises.offer_adjustable_blocks)
  for place in [alignment.leader, alignment.partner] {
    var count: Int = marked(design, place).blocks.size
    if top_on(design, place) is some(top) { count = max(count, marked(design, top).blocks.size) }
    for block in design.pattern_of(place.strip).blocks {
      (shorter, longer) = block.steps_of_leeway(step)
      choices = shorter + 1 + longer
      count *= choices
      if choices > max_lengths or count > max_anchors { return false }
    }
  }

  shortest_repeat = design.pattern_of(alignment.leader.strip).blocks
    .sum(block => block.leeway?.shortest else block.length)
  design.length * marked(design, alignment.leader).blocks.size
    <= max_leaders_on_cloth * shortest_repeat
}

// The variants of this place's pattern that the warp has room for, least changed first.
pub fn of(design: Design, place: Place, step: Length) -> List<Variant> {
  pattern = design.strips[place.strip]
  var choices: List<List<Change>> = [[]]
  for block, given in design.patterns[pattern].blocks {
    (shorter, longer) = given.steps_of_leeway(step)
    var with_block = List<List<Change>>()
    for steps in -shorter..=longer {
      if steps == 0 { continue }
      change = Change { pattern, block, length: given.length + steps * step }
      with_block.append(choices.map(earlier => earlier + [change]))
    }

    choices.append(with_block)
  }

  if design.warp is not none {
    choices.retain(choice => changes.apply(design, choice).strip_beyond_warp() is none)
  }

  top = top_on(design, place)
  choices.sorted_by(choice => (choice.size, changes.amount(design, choice))).map(choice => {
    changed = changes.apply(design, choice)
    Variant {
      changes: choice,
      marked: marked(changed, place),
      top: top.map(at => marked(changed, at)),
    }
  })
}

// The place that a `top` line names, if it's on an aligned strip with the pattern of this side.
fn top_on(design: Design, side: Place) -> Place? {
  place = try design.top?.place
  is_aligned = design.alignments.any(each => each.seam() <= place.strip <= each.seam() + 1)
  if is_aligned and design.strips[place.strip] == design.strips[side.strip] { place } else { none }
}

// Whether the cloth may begin at any of these distances past this marked block's point.
pub fn Variant.may_begin(self, block: Size, tops: Span) -> Bool {
  Marked { repeat, blocks } = @top else return true
  Span { from, to } = tops.shifted(@marked.blocks[block].point)
  blocks.any(each => (each.point - from).floor_mod(repeat) < to - from)
}

// Whether a marked block can be in view together with one of these that's `offset` below it.
pub fn Variant.may_be_seen_with(
  self,
  others: [MarkedBlock],
  offset: Int,
  cloth_length: Int,
) -> Bool {
  for index, block in @marked.blocks {
    for other in others {
      tops = both_in_view(block, other, offset, cloth_length) else continue
      if @may_begin(index, tops.shifted(-block.point)) { return true }
    }
  }

  false
}
