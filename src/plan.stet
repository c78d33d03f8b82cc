// Turns a design into cutting marks. The solver and the searches only propose: their answer is
// inspected, at the marks that the weaver will really cut, before it's returned.
import ./cutting { Band, Totals }
import ./design { Design }
import ./inspection { sewn }
import ./layout
import ./ordering
import ./solver

pub data Plan {
  bands: List<Band>,  // one for each pattern
  marks: List<Int>,   // for each strip, where its piece begins along its band
  is_least: Bool,     // whether it's known that no other plan needs less weaving
}

// Returns none if the alignments conflict.
pub fn make(design: Design) -> Plan? {
  claim if result is some(plan) {
    every alignment in design.alignments {
      inspection.holds(
        alignment,
        sewn(design, alignment.leader.strip, plan.marks[alignment.leader.strip]),
        sewn(design, alignment.partner.strip, plan.marks[alignment.partner.strip]),
      )
    }
  }

  // No alignment is met by leaving either of its blocks off the cloth.
  claim if result is some(plan) {
    every alignment in design.alignments {
      inspection.is_seen(
        alignment,
        sewn(design, alignment.leader.strip, plan.marks[alignment.leader.strip]),
        sewn(design, alignment.partner.strip, plan.marks[alignment.partner.strip]),
      )
    }
  }

  claim if result is some(plan) { plan.has_one_piece_per_strip(design) }
  claim if result is some(plan) { plan.cuts_match_strips(design) }
  claim if result is some(plan) {
    every band in plan.bands { band.is_accounted_for(design.length, design.hem) }
  }

  :solved(seams) = solver.solve(design) else return none
  chosen = layout.choose(design, seams, layout.beam_width(seams))
  bands = mark_bands(design, chosen.starts)
  cuts = bands.flat_map(band => band.cuts).sorted_by(cut => cut.strip)
  plan = Plan { bands, marks: cuts.map(cut => cut.from), is_least: chosen.is_least }
  if not plan.has_one_piece_per_strip(design) { panic("a strip doesn't have exactly one piece") }
  for alignment in design.alignments {
    leading = sewn(design, alignment.leader.strip, plan.marks[alignment.leader.strip])
    following = sewn(design, alignment.partner.strip, plan.marks[alignment.partner.strip])
    if not inspection.is_met(alignment, leading, following) { panic("the cuts break an alignment") }
  }

  plan
}

fn mark_bands(design: Design, starts: [Int]) -> List<Band> {
  claim every band in result { band.is_accounted_for(design.length, design.hem) }

  var bands = List<Band>()
  for index, pattern in design.patterns {
    pieces = layout.pieces_of(design, starts, index)
    order = ordering.best_order(pieces, pattern.repeat(), design.cut_length())
    bands.push(cutting.mark_band(order, pattern.repeat(), design.length, design.hem))
  }

  bands
}

// Every cut is for a strip of its band's pattern, at the mark that was inspected for that strip,
// and every strip has just one cut.
spec fn Plan.cuts_match_strips(self, design: Design) -> Bool {
  (every pattern, band in @bands {
    every cut in band.cuts {
      design.strips.get(cut.strip) == pattern and @marks.get(cut.strip) == cut.from
    }
  })
    and every strip, pattern in design.strips {
      pattern < @bands.size and @bands[pattern].cuts.count(cut => cut.strip == strip) == 1
    }
}

// Each strip is cut once, from its own pattern's band and at its mark, and nothing else is cut.
fn Plan.has_one_piece_per_strip(self, design: Design) -> Bool {
  claim if result { @cuts_match_strips(design) }

  for pattern, band in @bands {
    for cut in band.cuts {
      if design.strips.get(cut.strip) != pattern or @marks.get(cut.strip) != cut.from {
        return false
      }
    }
  }

  @marks.size == design.strips.size and every strip in 0..design.strips.size {
    @bands[design.strips[strip]].cuts.count(cut => cut.strip == strip) == 1
  }
}

pub fn Plan.totals(self) -> Totals {
  claim if @bands.all(band => band.totals.adds_up()) { result.adds_up() }
  claim result.pieces == @bands.sum(band => band.totals.pieces)
  claim result.hems == @bands.sum(band => band.totals.hems)
  claim result.woven == @bands.sum(band => band.totals.woven)

  Totals {
    pieces: @bands.sum(band => band.totals.pieces),
    hems: @bands.sum(band => band.totals.hems),
    waste: @bands.sum(band => band.totals.waste),
    woven: @bands.sum(band => band.totals.woven),
  }
}
