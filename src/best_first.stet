// Tries combinations of lengths one by one. This is the method that suits any design.
//
// A *trial* that's still stuck is extended by changing one more block that has a part in its
// impasse. Trials that get further across the cloth go first, so separate conflicts are settled one
// after another, and not by trying all their combinations.
import ./budget { Budget }
import ./changes { Change, Remedy }
import ./design { Design }
import ./lengths { Length }
import ./obstacles { obstacle, settles, suspects }
import ./solver { Impasse }

type Trial { changes: List<Change>, impasse: Impasse, rank: (Int, Int, Int) }

fn goes_first(a: Trial, b: Trial) -> Bool { a.rank < b.rank }

pub fn propose(design: Design, step: Length, take budget: Budget) -> Remedy {
  claim if result is :settled(found) and settles(design, found) returns is_settled { is_settled }

  unchanged = obstacle(design) else return :settled([])
  var tried = Set<List<Change>>(), queue = Heap<Trial>()
  queue.push(Trial { changes: [], impasse: unchanged, rank: (0, 0, 0) }, goes_first)
  while queue.pop(goes_first) is some(trial) {
    if not budget.has_time() { return :gave_up }
    var blocks = suspects(design, trial.changes, trial.impasse), distance = 0
    while not blocks.is_empty() {
      distance += step
      for change in changes_by(design, edit blocks, distance) {
        combined = ((copy trial.changes) + [change]).sorted_by(each => (each.pattern, each.block))
        if not tried.add(copy combined) { continue }
        if not budget.spend_try() { return :gave_up }
        changed = changes.apply(design, combined)
        impasse = obstacle(changed) else return :settled(combined)

        rank = (impasse.unmet, Int(combined.size), changes.amount(design, combined))
        queue.push(Trial { changes: combined, impasse, rank }, goes_first)
      }
    }
  }

  :impossible
}

// The allowed ways to shorten or lengthen one block by this distance. Drops blocks that have none.
fn changes_by(design: Design, edit blocks: List<Change>, distance: Int) -> List<Change> {
  var allowed = List<Change>()
  blocks.retain(block => {
    within_range = [block.length - distance, block.length + distance].filter(
      length => changes.may_become(block.original(design), length)
    )
    for length in within_range { allowed.push(Change { ..block, length }) }
    not within_range.is_empty()
  })

  allowed
}
