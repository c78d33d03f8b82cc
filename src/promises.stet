// The bounds that README.md gives under "What you're promised", in its order and by its headings.
// Within them, a search has no limit on its time or its effort. A bound that no search needs to
// know of isn't here, so these let in more designs than README.md does.
import ./design { Design, Pattern }
import ./layout { Beam }
import ./lengths { half_unit, ticks_per_unit }
import ./solver { Seam }
import ./ties { Ties }

// "The least weaving"
const least_weaving_strips = 6

pub fn covers_least_weaving(design: Design, seams: [Seam]) -> Bool {
  design.strips.size <= least_weaving_strips and Ties.new(design, seams).are_one_way_or_free()
}

// "The best plan"
const best_plan_bands = 5
const best_plan_flaws = 10
const best_plan_strips = 6
const best_plan_strips_in_checks = 24
const places_in_checks = 2

// The part of `covers_best_plan` that can be known before there's a beam, whatever the bands.
pub fn may_cover_best_plan(design: Design, ties: Ties) -> Bool {
  ties.are_one_way() and design.strips.size <= best_plan_strips_in_checks
}

pub fn covers_best_plan(design: Design, ties: Ties, beam: Beam) -> Bool {
  may_cover_best_plan(design, ties)
    and design.on_hand.size <= best_plan_bands
    and design.flaw_count() <= best_plan_flaws
    and (design.strips.size <= best_plan_strips
      or beam.candidates.all(each => is_like_checks(design, each.starts)))
}

// Whether each pattern's pieces begin at as few places in its repeat as they do in checks.
fn is_like_checks(design: Design, starts: [Int]) -> Bool {
  design.strips.all(pattern => {
    pieces = layout.pieces_of(design, starts, pattern)
    pieces.group_by(piece => piece.start).size <= places_in_checks
  })
}

// "An offer for two patterns"
pub const offer_step = half_unit
pub const offer_reach = 4 * ticks_per_unit  // the most that a block is altered by
pub const offer_blocks = 8                  // in each pattern
pub const offer_adjustable_blocks = 4       // in each pattern
pub const offer_cloth_length = 400 * ticks_per_unit

pub fn is_small_enough_for_offer(pattern: Pattern) -> Bool {
  pattern.blocks.size <= offer_blocks and pattern.adjustable_count() <= offer_adjustable_blocks
}

// "An offer for three patterns", which has the bounds for two as well
pub const offer_range_width = 4 * ticks_per_unit

// "An offer for one block"
const one_block_strips = 24
const one_block_blocks = 8  // in each pattern
const one_block_shortest = ticks_per_unit
const one_block_longest = 100 * ticks_per_unit
const one_block_range_widths = 100 * ticks_per_unit  // in all

// The design has to have no spare patterns. A block may be shorter than README.md says, so long as
// its whole repeat isn't.
pub fn covers_one_block(design: Design) -> Bool {
  blocks = design.patterns.flat_map(pattern => pattern.blocks)
  widths = blocks.filter_map(block => block.leeway).sum(leeway => leeway.longest - leeway.shortest)
  design.strips.size <= one_block_strips
    and design.patterns.all(pattern => pattern.blocks.size <= one_block_blocks)
    and design.patterns.all(pattern => pattern.repeat() >= one_block_shortest)
    and blocks.all(block => block.length <= one_block_longest)
    and widths <= one_block_range_widths
}
