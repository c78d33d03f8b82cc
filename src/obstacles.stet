// What keeps a design from getting its marks, and which blocks could change that.
import ./changes { Change }
import ./design { Design }
import ./solver { Impasse }

// What keeps this design from getting its marks. It may be one that the reader would refuse.
pub fn obstacle(design: Design) -> Impasse? {
  if design.alignments.first_where(each => design.exceeds_ratio(each)) is some(refused) {
    return Impasse { snag: :seam(refused.seam()), unmet: design.alignments.size }
  }

  // Shortening another block of that strip may make up for it, so either of its seams will do.
  if design.strip_beyond_warp() is some(strip) {
    return Impasse { snag: :seam(max(strip - 1, 0)), unmet: design.alignments.size }
  }

  if solver.solve(design) is :stuck(impasse) { impasse } else { none }
}

pub fn settles(design: Design, proposed: [Change]) -> Bool {
  claim if result and changes.apply(design, proposed) returns changed {
    changed.has_enough_warp()
      and every each in changed.alignments { changed.is_in_proportion(each) }
  }

  obstacle(changes.apply(design, proposed)) is none
}

// Whether there's a conflict among just the patterns that have no adjustable block.
pub fn has_rigid_conflict(design: Design) -> Bool {
  alignments = design.alignments.filter(alignment => {
    [alignment.leader.strip, alignment.partner.strip].all(
      strip => design.pattern_of(strip).blocks.all(block => block.leeway is none)
    )
  })

  not solver.can_hold(design, alignments)
}

// The adjustable blocks, not yet changed, of which one has to change to get past the impasse that
// the changes `made` so far have left. Each is given with its present length.
pub fn suspects(design: Design, made: [Change], impasse: Impasse) -> List<Change> {
  // The strips at the snag run from `left` to `right`, and none before `first` has a part in it.
  (left, right, first) = match impasse.snag {
    :seam(seam) => (seam, seam + 1, seam)
    :top(strip) => (max(strip - 1, 0), min(strip + 1, design.strips.size - 1), 0)
  }

  at_snag = design.alignments.filter(alignment => left <= alignment.seam() < right)
  changed = changes.apply(design, made)
  is_local = obstacle(Design { ..changed, alignments: at_snag }) is not none
  involved = Set.of(if is_local { design.strips[left..right + 1] } else { design.strips[first..] })
  var found = List<Change>()
  for pattern in involved {
    for block, given in design.patterns[pattern].blocks {
      is_changed = made.any(change => change.pattern == pattern and change.block == block)
      if given.leeway is not none and not is_changed {
        found.push(Change { pattern, block, length: given.length })
      }
    }
  }

  found
}
