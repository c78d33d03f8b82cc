// Lets the methods that try every combination take on small patterns with ranges of any width, by
// cutting each range down to the lengths within reach of her own.
import ./changes { Remedy }
import ./design { Design, Leeway }
import ./hub
import ./lengths { Length }
import ./matching
import ./promises

pub fn propose_for_pair(design: Design, step: Length, reach: Length) -> Remedy {
  propose_by(design, reach, near => matching.propose(near, step, max_lengths: 2 * reach / step + 1))
}

pub fn propose_for_hub(design: Design, step: Length, reach: Length) -> Remedy {
  propose_by(design, reach, near => hub.propose(near, step))
}

// This rules nothing out, since a length that's out of reach may still do.
fn propose_by(design: Design, reach: Length, method: fn(Design) -> Remedy) -> Remedy {
  if not design.patterns.all(promises.is_small_enough_for_offer) { return :gave_up }
  remedy = method(within_reach(copy design, reach))
  if remedy is :impossible { :gave_up } else { remedy }
}

fn within_reach(take design: Design, reach: Int) -> Design {
  for edit pattern in design.patterns {
    for edit block in pattern.blocks {
      block.leeway = block.leeway.map(leeway => Leeway {
        shortest: max(leeway.shortest, block.length - reach),
        longest: min(leeway.longest, block.length + reach),
      })
    }
  }

  design
}
