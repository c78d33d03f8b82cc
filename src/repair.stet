// Looks for new block lengths that settle every conflict, by one method after another.
//
// The one that suits any design is a best-first search. A *trial* that's still stuck is extended by
// changing one more block that has a part in its impasse. Trials that get further across the cloth
// go first, so separate conflicts are settled one after another, and not by trying all their
// combinations.
import ./budget { Budget }
import ./changes { Change, Remedy }
import ./design { Design }
import ./fitting
import ./lengths { Length, finest_typed, half_unit }
import ./matching
import ./nearby
import ./one_block
import ./solver { Impasse }

// The combinations grow exponentially with the adjustable blocks. This many take about a second.
pub const max_trials = 200_000

// All of the design that the search may see. It has no spare patterns, so the rest are renumbered.
fn cloth_of(design: Design) -> Design {
  in_use = design.patterns_in_use()
  Design {
    ..design,
    patterns: in_use.map(pattern => design.patterns[pattern]),
    strips: design.strips.map(pattern => in_use.partition_point(each => each < pattern)),
    on_hand: [],
  }
}

// The steps to try lengths in, coarsest first, since a round length is easier to weave. Half of a
// repeat or the middle of a block may need a finer one, and the last leaves out no length at all.
pub fn steps_for(design: Design) -> List<Length> {
  claim result.last() == finest_typed

  var steps = List<Length>(), step = coarsest_step(cloth_of(design))
  while step > finest_typed and step % finest_typed == 0 {
    steps.push(step)
    step /= 2
  }

  steps + [finest_typed]
}

// Half a unit, or as finely as the weaver measured her blocks.
fn coarsest_step(design: Design) -> Length {
  var step = half_unit
  for alignment in design.alignments { step = step.gcd(alignment.offset) }
  for pattern in design.patterns {
    for block in pattern.blocks {
      step = step.gcd(block.length)
      if block.leeway is some(leeway) { step = step.gcd(leeway.shortest).gcd(leeway.longest) }
    }
  }

  step
}

type Trial { changes: List<Change>, impasse: Impasse, rank: (Int, Int, Int) }

fn goes_first(a: Trial, b: Trial) -> Bool { a.rank < b.rank }

// If changing one block is enough, this finds the smallest such change.
pub fn settle(design: Design, step: Length, trial_limit: Int) -> Remedy {
  claim if result is :settled(found) and settles(design, found) returns is_settled { is_settled }

  if has_rigid_conflict(design) { return :impossible }
  for method in methods(cloth_of(design), step) {
    remedy = attempt(method, design, step, trial_limit)
    if remedy is not :gave_up { return remedy }
  }

  :gave_up
}

pub type Method = search | one_block | fitting | matching | nearby

// Changing few blocks is better advice, so those methods go first. They agree on the smallest
// change to one block, which the search finds sooner unless there are many lengths to try.
fn methods(design: Design, step: Length) -> [Method; 4] {
  lengths_to_try = design.patterns.flat_map(pattern => pattern.blocks).sum(block => {
    (shorter, longer) = block.steps_of_leeway(step)
    shorter + longer
  })

  if lengths_to_try <= 2_000 {
    [:search, :one_block, :fitting, :matching]
  } else {
    [:one_block, :search, :fitting, :matching]
  }
}

pub fn attempt(method: Method, design: Design, step: Length, trial_limit: Int) -> Remedy {
  claim if result is :settled(found) and settles(design, found) returns is_settled { is_settled }

  proposal = propose(method, cloth_of(design), step, trial_limit)
  :settled(renumbered) = proposal else return proposal
  in_use = design.patterns_in_use()
  proposed = renumbered.map(change => Change { ..change, pattern: in_use[change.pattern] })
  if settles(design, proposed) { :settled(without_needless(design, proposed)) } else { :gave_up }
}

fn propose(method: Method, design: Design, step: Length, trial_limit: Int) -> Remedy {
  match method {
    :search => search(design, step, Budget.new(trial_limit))
    :one_block => {
      unchanged = first_trial(design) else return :settled([])
      one_block.propose(design, suspects(design, unchanged), step)
    }
    :fitting =>
      :settled(fitting.propose(design, step, Budget.new(trial_limit)) else return :gave_up)
    :matching => matching.propose(design, step)
    :nearby => :settled(nearby.propose(design, step) else return :gave_up)
  }
}

pub fn settles(design: Design, proposed: [Change]) -> Bool {
  claim if result and changes.apply(design, proposed) returns changed {
    changed.has_enough_warp()
      and every each in changed.alignments { changed.is_in_proportion(each) }
  }

  obstacle(changes.apply(design, proposed)) is none
}

// What keeps this design from getting its marks. It may be one that the reader would refuse.
fn obstacle(design: Design) -> Impasse? {
  if design.alignments.first_where(each => design.exceeds_ratio(each)) is some(refused) {
    return Impasse { snag: :seam(refused.seam()), unmet: design.alignments.size }
  }

  // Shortening another block of that strip may make up for it, so either of its seams will do.
  if design.strip_beyond_warp() is some(strip) {
    return Impasse { snag: :seam(max(strip - 1, 0)), unmet: design.alignments.size }
  }

  if solver.solve(design) is :stuck(impasse) { impasse } else { none }
}

// Returns none if there's nothing to settle.
fn first_trial(design: Design) -> Trial? {
  Trial { changes: [], impasse: try obstacle(design), rank: (0, 0, 0) }
}

fn search(design: Design, step: Length, take budget: Budget) -> Remedy {
  claim if result is :settled(found) and settles(design, found) returns is_settled { is_settled }

  unchanged = first_trial(design) else return :settled([])
  var tried = Set<List<Change>>(), queue = Heap<Trial>()
  queue.push(unchanged, goes_first)
  while queue.pop(goes_first) is some(trial) {
    if not budget.has_time() { return :gave_up }
    var blocks = suspects(design, trial), distance = 0
    while not blocks.is_empty() {
      distance += step
      for change in changes_by(design, edit blocks, distance) {
        combined = ((copy trial.changes) + [change]).sorted_by(each => (each.pattern, each.block))
        if not tried.add(copy combined) { continue }
        if not budget.spend_try() { return :gave_up }
        changed = changes.apply(design, combined)
        impasse = obstacle(changed) else return :settled(combined)

        rank = (impasse.unmet, Int(combined.size), changes.amount(design, combined))
        queue.push(Trial { changes: combined, impasse, rank }, goes_first)
      }
    }
  }

  :impossible
}

// Whether there's a conflict among just the patterns that have no adjustable block.
fn has_rigid_conflict(design: Design) -> Bool {
  alignments = design.alignments.filter(alignment => {
    [alignment.leader.strip, alignment.partner.strip].all(
      strip => design.pattern_of(strip).blocks.all(block => block.leeway is none)
    )
  })

  not solver.can_hold(design, alignments)
}

// The adjustable blocks, not yet changed, of which one has to change to get past a trial's impasse.
// Each is given with its present length.
fn suspects(design: Design, trial: Trial) -> List<Change> {
  // The strips at the snag run from `left` to `right`, and none before `first` has a part in it.
  (left, right, first) = match trial.impasse.snag {
    :seam(seam) => (seam, seam + 1, seam)
    :top(strip) => (max(strip - 1, 0), min(strip + 1, design.strips.size - 1), 0)
  }

  at_snag = design.alignments.filter(alignment => left <= alignment.seam() < right)
  changed = changes.apply(design, trial.changes)
  is_local = obstacle(Design { ..changed, alignments: at_snag }) is not none
  involved = Set.of(if is_local { design.strips[left..right + 1] } else { design.strips[first..] })
  var found = List<Change>()
  for pattern in involved {
    for block, given in design.patterns[pattern].blocks {
      is_changed = trial.changes.any(change => change.pattern == pattern and change.block == block)
      if given.leeway is not none and not is_changed {
        found.push(Change { pattern, block, length: given.length })
      }
    }
  }

  found
}

// The allowed ways to shorten or lengthen one block by this distance. Drops blocks that have none.
fn changes_by(design: Design, edit blocks: List<Change>, distance: Int) -> List<Change> {
  var allowed = List<Change>()
  blocks.retain(block => {
    within_range = [block.length - distance, block.length + distance].filter(
      length => changes.may_become(block.original(design), length)
    )
    for length in within_range { allowed.push(Change { ..block, length }) }
    not within_range.is_empty()
  })

  allowed
}

// A change that settled one conflict may have been made unnecessary by a later one.
fn without_needless(design: Design, settling: [Change]) -> List<Change> {
  claim result == settling or settles(design, result)

  for change in settling {
    others = settling.filter(each => each != change)
    if settles(design, others) { return without_needless(design, others) }
  }

  copy settling
}
