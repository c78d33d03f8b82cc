// Chooses the starts, and the band for each piece, for a design with a warp or bands on hand.
//
// If every cut of a plan can move a little earlier, that gives a better plan. So in the best one,
// either the alignments allow no earlier starts, or a piece begins just where its band does or a
// flaw ends. That leaves few layouts to try, and in each of them the patterns are independent.
import random
import ./cutting { Piece }
import ./design { Design }
import ./filling
import ./layout { Beam, Candidate }
import ./packing
import ./promises
import ./refining { Refiner }
import ./solver { Seam }
import ./supply { Allotment, Sharing, Supply, cheapest, supplies_of }
import ./ties { Ties }

// `is_best` says that no other plan costs less. If it's false, that isn't known.
pub data Choice { allotment: Allotment, is_best: Bool }

// Roughly how many times each stage of the search may try a piece on a band.
pub const full_effort = 20_000_000

// How wide a beam `choose` needs.
pub fn beam_width(design: Design, seams: [Seam], ties: Ties) -> Int {
  // If there's just one way, the candidates only divide up the first strip's starts.
  if promises.may_cover_best_plan(design, ties) {
    Int.max_value()
  } else {
    layout.beam_width(seams)
  }
}

pub fn choose(design: Design, ties: Ties, beam: Beam, effort: Int) -> Choice {
  supplies = supplies_of(design)
  is_promised = promises.covers_best_plan(design, ties, beam)
  limit = if is_promised { Int.max_value() } else { layout_limit(design, effort) }
  layouts = layouts_to_try(design, supplies, beam.candidates, limit)
  has_all = beam.is_exhaustive and layouts.size <= limit
  if is_promised or (has_all and can_pack(design, supplies, layouts, effort)) {
    packed = layouts.map(starts => allot(design, supplies, starts, packing.best))
    return Choice { allotment: cheapest(packed), is_best: true }
  }

  filled = layouts.map(starts => allot(design, supplies, starts, filling.fill))
  refiner = Refiner { design, ties, supplies }
  allotment = refined(refiner, filled, steps_per_round(design, ties, effort))
  Choice { allotment, is_best: false }
}

// A step of packing is much quicker than trying a piece on a band.
fn can_pack(design: Design, supplies: [Supply], layouts: [List<Int>], effort: Int) -> Bool {
  var work = 0.0
  for starts in layouts {
    for pattern, supply in supplies {
      work += packing.work(supply, layout.pieces_of(design, starts, pattern))
    }
  }

  work <= 60.0 * F64(effort)
}

// Refines many of the cheapest briefly, and then fewer and fewer for longer.
fn refined(refiner: Refiner, take found: List<Allotment>, steps: Int) -> Allotment {
  var rng = random.new(0)
  for count in [32, 8, 2] {
    found.sort_by(each => each.sharing.cost)
    kept = found.first_items(count)
    found = kept.map(each => refiner.refine(each, steps / kept.size, edit rng))
  }

  cheapest(found)
}

// As many as the effort allows, unless the cloth is too small to need them.
fn steps_per_round(design: Design, ties: Ties, effort: Int) -> Int {
  (strips, bands) = (design.strips.size, design.patterns.size + design.on_hand.size)
  step_size = 20 + strips + bands + design.flaw_count() + ties.link_count() / 4
  min(2 * effort / step_size, (100 * (strips + bands)).saturating_mul(strips * strips))
}

// How many layouts there's time to fill the bands for. Even the smallest takes some setting up.
fn layout_limit(design: Design, effort: Int) -> Int {
  strips = design.strips.size
  effort / (100 + strips * (strips + design.on_hand.size + design.flaw_count()))
}

// The starts at which the best plan may lie. This stops as soon as it has more than `limit`.
fn layouts_to_try(
  design: Design,
  supplies: [Supply],
  candidates: [Candidate],
  limit: Int,
) -> List<List<Int>> {
  openings = supplies.map(supply => supply.openings())
  var layouts = Set<List<Int>>()
  for candidate in candidates {
    var slides = Set.of([0])
    for strip in candidate.group..design.strips.size {
      for opening in openings[design.strips[strip]] {
        slide = opening - candidate.starts[strip]
        if 0 < slide < candidate.room { slides.add(slide) }
      }
    }

    for slide in slides {
      layouts.add(candidate.slid_by(slide))
      if layouts.size > limit { return layouts.keys() }
    }
  }

  layouts.keys()
}

// Cuts pieces with these starts from each band in turn, with no search.
pub fn fill(design: Design, starts: [Int]) -> Allotment {
  allot(design, supplies_of(design), starts, filling.fill)
}

fn allot(
  design: Design,
  supplies: [Supply],
  starts: [Int],
  share: fn(Supply, [Piece]) -> Sharing,
) -> Allotment {
  var sharing = Sharing {}
  for pattern, supply in supplies {
    part = share(supply, layout.pieces_of(design, starts, pattern))
    sharing.picks.extend(part.picks)
    sharing.cost = sharing.cost.plus(part.cost)
  }

  Allotment { starts, sharing }
}
