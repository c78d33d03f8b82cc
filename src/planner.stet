// Picks the method that plans a design, and sees that bands on hand never make its plan worse.
import ./allotting { Choice }
import ./design { Design }
import ./layout { Beam }
import ./reusing
import ./solver { Seam }
import ./supply { Allotment, cheapest }
import ./ties { Ties }

type Method =
  | one_band_each  // only the starts have to be chosen
  | several_bands  // so does the band for each piece

fn method_for(design: Design) -> Method {
  if design.has_one_band_each() { :one_band_each } else { :several_bands }
}

// Plans one cloth, with whatever bands. Its ties and beams are slow to find and don't depend on
// those, so they're kept once they've been needed. The beams are kept by their width.
type Planner { seams: [Seam], effort: Int, ties: Ties? = none, beams: Map<Int, Beam> = Map() }

pub fn choose(design: Design, seams: [Seam], effort: Int) -> Choice {
  var planner = Planner { seams, effort }
  choice = planner.run(method_for(design), design)
  if choice.is_best or design.on_hand.is_empty() { return choice }
  Choice { allotment: planner.no_worse_than_bare(design, choice.allotment), is_best: false }
}

fn Planner.run(edit self, method: Method, design: Design) -> Choice {
  (seams, effort) = (@seams, @effort)
  match method {
    :one_band_each => {
      chosen = layout.choose(design, seams, @beam(design, layout.beam_width(seams)))
      Choice { allotment: allotting.fill(design, chosen.starts), is_best: chosen.is_best }
    }
    :several_bands => {
      ties = @ties.take() else Ties.new(design, seams)
      beam = @beam(design, allotting.beam_width(design, seams, ties))
      choice = allotting.choose(design, ties, beam, effort)
      @ties = ties
      choice
    }
  }
}

fn Planner.beam(edit self, design: Design, width: Int) -> edit Beam {
  seams = @seams
  @beams.get_or_insert_by(width, () => layout.search(design, seams, width))
}

// The *bare* design has no `have` lines. What was found has to match its plan, both as that stands
// and with her bands in place of its new ones, since she may have woven them for that very plan.
fn Planner.no_worse_than_bare(edit self, design: Design, take found: Allotment) -> Allotment {
  bare = Design { ..design, on_hand: [] }

  // If the methods differ, either may do better. The last gives the plan that she'd have been
  // shown.
  var plans: List<Allotment> = [found]
  for method in Set.of([method_for(design), method_for(bare)]) {
    plans.push(reusing.after_those_on_hand(design, @run(method, bare).allotment))
  }

  best = cheapest(plans)
  reused = reusing.reuse(design, plans[plans.size - 1])
  if reused.sharing.cost.weaving() < best.sharing.cost.weaving() { reused } else { best }
}
