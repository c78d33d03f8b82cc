// Finds the smallest change to one block that settles a design, however many lengths it may have.
// It halves the ranges, nearer half first, and drops each half that screening rules out.
import ./budget { Budget }
import ./changes { Change, Remedy }
import ./design { Design }
import ./lengths { Length }
import ./promises
import ./screening
import ./solver

// A block, with its present length, that may move by up to `count` times `step`, which is signed.
type Move { block: Change, step: Int, count: Int }

fn Move.after(self, steps: Int) -> Change {
  Change { ..@block, length: @block.length + steps * @step }
}

// `last_blocked` is the seam that last ruled out a range.
unique type Search { design: read Design, budget: Budget, last_blocked: Size = 0 }

// Each of the blocks is given with its present length. Of changes that are equally small, this
// takes the earlier block, and then the shorter length.
pub fn propose(design: Design, blocks: [Change], step: Length) -> Remedy {
  moves = blocks.flat_map(block => {
    (shorter, longer) = block.original(design).steps_of_leeway(step)
    [Move { block, step: -step, count: shorter }, Move { block, step, count: longer }]
  })

  // Where an offer is promised, a slow machine is no reason to give up.
  budget = if promises.covers_one_block(design) { Budget.unlimited() } else { Budget.of_time(2s) }
  var search = Search { design, budget }
  furthest = moves.map(move => move.count).max() else 0
  if search.nearest(moves, 1, furthest) is some(change) { return :settled([change]) }
  adjustable = design.patterns.sum(pattern => pattern.adjustable_count())
  if adjustable == 1 and search.budget.has_time() { :impossible } else { :gave_up }
}

// The smallest change of `near` to `far` steps that settles the design, unless time runs out.
fn Search.nearest(edit self, moves: [Move], near: Int, far: Int) -> Change? {
  var hopeful = List<Move>()
  for move in moves {
    if not @budget.has_time() { return none }
    if near > move.count or @rules_out(move.after(near), move.after(min(far, move.count))) {
      continue
    }

    if near < far {
      hopeful.push(move)
    } else if solver.solve(changes.apply(@design, [move.after(near)])) is :solved(_) {
      return move.after(near)
    }
  }

  if hopeful.is_empty() { return none }
  middle = (near + far) / 2
  @nearest(hopeful, near, middle) else @nearest(hopeful, middle + 1, far)
}

fn Search.rules_out(edit self, least: Change, most: Change) -> Bool {
  (near, far) = (changes.apply(@design, [least]), changes.apply(@design, [most]))

  // Her own lengths were accepted, so past one that's refused, they all are.
  if near.alignments.any(each => near.exceeds_ratio(each)) { return true }
  if near.strip_beyond_warp() is not none { return true }

  // One seam is much quicker to try than the whole cloth, and it's usually the same one again.
  at_seam = near.alignments.filter(each => each.seam() == @last_blocked)
  if screening.blocked_seam(near, far, at_seam, @budget) is not none { return true }
  @last_blocked = screening.blocked_seam(near, far, near.alignments, @budget) else return false
  true
}
