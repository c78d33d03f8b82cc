// The last resort, for two or three small patterns with ranges of any width. It tries the lengths
// within four steps of her own, and then within eight.
import ./changes { Remedy }
import ./design { Design, Leeway, Pattern }
import ./hub
import ./lengths { Length }
import ./matching { max_adjustable, max_blocks }

pub fn propose(design: Design, step: Length) -> Remedy {
  if not design.patterns.all(is_small) { return :gave_up }
  for reach in [4, 8] {
    near = within_reach(copy design, reach * step)
    if matching.propose(near, step, max_lengths: 2 * reach + 1) is :settled(found) {
      return :settled(found)
    }

    if hub.propose(near, step) is :settled(found) { return :settled(found) }
  }

  :gave_up
}

fn is_small(pattern: Pattern) -> Bool {
  pattern.blocks.size <= max_blocks
    and pattern.blocks.count(block => block.leeway is not none) <= max_adjustable
}

fn within_reach(take design: Design, reach: Int) -> Design {
  for edit pattern in design.patterns {
    for edit block in pattern.blocks {
      block.leeway = block.leeway.map(leeway => Leeway {
        shortest: max(leeway.shortest, block.length - reach),
        longest: min(leeway.longest, block.length + reach),
      })
    }
  }

  design
}
