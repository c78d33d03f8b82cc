// Turns a design into cutting marks. The solver and the searches only propose: their answer is
// inspected, at the marks that the weaver will really cut, before it's returned.
import ./allotting
import ./cutting { Band, Piece, Totals }
import ./design { Design, Top }
import ./inspection { sewn }
import ./planner
import ./solver { Seam }
import ./stock { Stock }
import ./supply { Allotment, Supply, supplies_of }

pub data Plan {
  bands: List<Band>,  // in the order of the page
  marks: List<Int>,   // for each strip, where its piece begins, from its band's first repeat
  is_best: Bool,      // whether it's known that no other plan is better
}

// Returns none if the alignments conflict, with each other or with the `top` line.
pub fn make(design: Design, effort: Int = allotting.full_effort) -> Plan? {
  claim if result is some(plan) {
    every alignment in design.alignments {
      inspection.holds(
        alignment,
        sewn(design, alignment.leader.strip, plan.marks[alignment.leader.strip]),
        sewn(design, alignment.partner.strip, plan.marks[alignment.partner.strip]),
      )
    }
  }

  // No alignment is met by leaving either of its blocks off the cloth.
  claim if result is some(plan) {
    every alignment in design.alignments {
      inspection.is_seen(
        alignment,
        sewn(design, alignment.leader.strip, plan.marks[alignment.leader.strip]),
        sewn(design, alignment.partner.strip, plan.marks[alignment.partner.strip]),
      )
    }
  }

  // The cloth begins as the `top` line says.
  claim if result is some(plan) and design.top is some(Top { place, .. }) {
    sewn(design, place.strip, plan.marks[place.strip]).begins_at(place)
  }

  // Whichever band she cuts that strip from, the hem takes nothing below the point that she named.
  claim if result is some(plan) and design.top is some(Top { place, .. }) {
    every band in plan.bands {
      every cut in band.cuts {
        edge = (band.on_hand?.start else 0) + cut.from + design.hem
        if cut.strip == place.strip {
          inspection.has_place_at(design.patterns[band.pattern], place, edge)
        }
      }
    }
  }

  claim if result is some(plan) { plan.has_one_piece_per_strip(design) }
  claim if result is some(plan) { plan.cuts_match_strips(design) }
  claim if result is some(plan) {
    every band in plan.bands { band.is_accounted_for(design.length, design.hem) }
  }

  claim if result is some(plan) {
    plan.has_her_bands(design) and every band in plan.bands { band.is_workable(design.warp) }
  }

  :solved(seams) = solver.solve(design) else return none
  (loads, is_best) = propose(design, seams, effort)
  bands = mark_bands(design, loads)
  by_strip = bands.flat_map(band => band.cuts.map(cut => (cut.strip, band.start() + cut.from)))
  plan = Plan { bands, marks: by_strip.sorted().map(((_, mark)) => mark), is_best }

  if not plan.has_one_piece_per_strip(design) { panic("a strip doesn't have exactly one piece") }
  if not plan.has_her_bands(design) { panic("the bands on hand aren't those of the design") }
  for band in plan.bands {
    if not band.is_workable(design.warp) { panic("a piece is on a flaw, or has no room") }
  }

  for alignment in design.alignments {
    leading = sewn(design, alignment.leader.strip, plan.marks[alignment.leader.strip])
    following = sewn(design, alignment.partner.strip, plan.marks[alignment.partner.strip])
    if not inspection.is_met(alignment, leading, following) { panic("the cuts break an alignment") }
  }

  if design.top is some(Top { place, .. }) {
    piece = sewn(design, place.strip, plan.marks[place.strip])
    if not piece.begins_at(place) { panic("the cloth doesn't begin as she asked") }
  }

  plan
}

// The pieces to cut from one band, in order.
type Load { stock: Stock, pieces: List<Piece> }

// Also returns whether these loads are known to be the best.
fn propose(design: Design, seams: [Seam], effort: Int) -> (List<Load>, Bool) {
  choice = planner.choose(design, seams, effort)
  loads = supplies_of(design).flat_map(supply => loads_of(design, supply, choice.allotment))
  (loads, choice.is_best)
}

// One pattern's bands as the page lists them: those on hand, and then new ones, longest first.
fn loads_of(design: Design, supply: Supply, allotment: Allotment) -> List<Load> {
  var by_band = Map<Size, Load>()
  for band, stock in supply.on_hand { by_band[band] = Load { stock, pieces: [] } }
  for pick in allotment.sharing.picks {
    if design.strips[pick.strip] != supply.to_weave.pattern { continue }
    edit load = by_band.get_or_insert(pick.band, Load { stock: supply.to_weave, pieces: [] })
    load.pieces.push(Piece { strip: pick.strip, start: allotment.starts[pick.strip] })
  }

  var loads = by_band.values()
  loads[supply.on_hand.size..].sort_by_int(load => -load.marked(design).totals.woven)
  in_rising_order(loads)
}

// Gives pieces that start alike to their strips from left to right.
fn in_rising_order(take loads: List<Load>) -> List<Load> {
  last_first = loads.flat_map(load => load.pieces).sorted_by(piece => -piece.strip)
  var waiting = last_first.group_by(piece => piece.start)
  for edit load in loads {
    for edit piece in load.pieces {
      edit alike = waiting.get(piece.start) else panic("each start has its pieces")
      piece = alike.pop() else panic("each piece is taken once")
    }
  }

  loads
}

fn Load.marked(self, design: Design) -> Band {
  cutting.mark_band(@stock, @pieces, design.length, design.hem)
}

fn mark_bands(design: Design, loads: [Load]) -> List<Band> {
  claim every band in result { band.is_accounted_for(design.length, design.hem) }

  loads.map(load => load.marked(design))
}

// Every cut is for a strip of its band's pattern, at the mark that was inspected for that strip,
// and every strip has just one cut.
spec fn Plan.cuts_match_strips(self, design: Design) -> Bool {
  (every band in @bands {
    every cut in band.cuts {
      design.strips.get(cut.strip) == band.pattern
        and @marks.get(cut.strip) is some(mark)
        and mark == (band.on_hand?.start else 0) + cut.from
    }
  })
    and every strip in 0..design.strips.size {
      @bands.sum(band => band.cuts.count(cut => cut.strip == strip)) == 1
    }
}

// Each strip is cut once, from a band of its own pattern and at its mark, and nothing else is cut.
fn Plan.has_one_piece_per_strip(self, design: Design) -> Bool {
  claim if result { @cuts_match_strips(design) }

  for band in @bands {
    for cut in band.cuts {
      if design.strips.get(cut.strip) != band.pattern { return false }
      if @marks.get(cut.strip) != band.start() + cut.from { return false }
    }
  }

  @marks.size == design.strips.size and every strip in 0..design.strips.size {
    @bands.sum(band => band.cuts.count(cut => cut.strip == strip)) == 1
  }
}

// The plan has each of her bands once, just as she described it, and no other that isn't new.
fn Plan.has_her_bands(self, design: Design) -> Bool {
  @bands.filter_map(band => band.on_hand) == design.on_hand.sorted_by(had => had.pattern)
    and @bands.all(band => (band.on_hand?.pattern else band.pattern) == band.pattern)
}

pub fn Plan.totals(self) -> Totals {
  claim if @bands.all(band => band.totals.adds_up()) { result.adds_up() }
  claim result.pieces == @bands.sum(band => band.totals.pieces)
  claim result.hems == @bands.sum(band => band.totals.hems)
  claim result.left == @bands.sum(band => band.totals.left)
  claim result.on_hand == @bands.sum(band => band.totals.on_hand)
  claim result.woven == @bands.sum(band => band.totals.woven)

  Totals {
    pieces: @bands.sum(band => band.totals.pieces),
    hems: @bands.sum(band => band.totals.hems),
    waste: @bands.sum(band => band.totals.waste),
    left: @bands.sum(band => band.totals.left),
    on_hand: @bands.sum(band => band.totals.on_hand),
    woven: @bands.sum(band => band.totals.woven),
  }
}
