// Looks for new block lengths that settle every conflict, by one method after another.
import ./best_first
import ./budget { Budget }
import ./changes { Change, Remedy }
import ./design { Design }
import ./fitting
import ./lengths { Length, finest_typed, half_unit }
import ./matching
import ./nearby
import ./obstacles { has_rigid_conflict, obstacle, settles, suspects }
import ./one_block

// The combinations grow exponentially with the adjustable blocks. This many take about a second.
pub const max_trials = 200_000

// All of the design that the search may see. It has no spare patterns, so the rest are renumbered.
fn cloth_of(design: Design) -> Design {
  in_use = design.patterns_in_use()
  Design {
    ..design,
    patterns: in_use.map(pattern => design.patterns[pattern]),
    strips: design.strips.map(pattern => in_use.partition_point(each => each < pattern)),
    on_hand: [],
  }
}

// The steps to try lengths in, coarsest first, since a round length is easier to weave. Half of a
// repeat or the middle of a block may need a finer one, and the last leaves out no length at all.
pub fn steps_for(design: Design) -> List<Length> {
  claim result.last() == finest_typed

  var steps = List<Length>(), step = coarsest_step(cloth_of(design))
  while step > finest_typed and step % finest_typed == 0 {
    steps.push(step)
    step /= 2
  }

  steps + [finest_typed]
}

// Half a unit, or as finely as the weaver measured her blocks.
fn coarsest_step(design: Design) -> Length {
  var step = half_unit
  for alignment in design.alignments { step = step.gcd(alignment.offset) }
  for pattern in design.patterns {
    for block in pattern.blocks {
      step = step.gcd(block.length)
      if block.leeway is some(leeway) { step = step.gcd(leeway.shortest).gcd(leeway.longest) }
    }
  }

  step
}

// If changing one block is enough, this finds the smallest such change.
pub fn settle(design: Design, step: Length, trial_limit: Int) -> Remedy {
  claim if result is :settled(found) and settles(design, found) returns is_settled { is_settled }

  if has_rigid_conflict(design) { return :impossible }
  for method in methods(cloth_of(design), step) {
    remedy = attempt(method, design, step, trial_limit)
    if remedy is not :gave_up { return remedy }
  }

  :gave_up
}

pub type Method = best_first | one_block | fitting | matching | nearby

// Changing few blocks is better advice, so those methods go first. They agree on the smallest
// change to one block, which `best_first` finds sooner unless there are many lengths to try.
fn methods(design: Design, step: Length) -> [Method; 4] {
  lengths_to_try = design.patterns.flat_map(pattern => pattern.blocks).sum(block => {
    (shorter, longer) = block.steps_of_leeway(step)
    shorter + longer
  })

  if lengths_to_try <= 2_000 {
    [:best_first, :one_block, :fitting, :matching]
  } else {
    [:one_block, :best_first, :fitting, :matching]
  }
}

pub fn attempt(method: Method, design: Design, step: Length, trial_limit: Int) -> Remedy {
  claim if result is :settled(found) and settles(design, found) returns is_settled { is_settled }

  proposal = propose(method, cloth_of(design), step, trial_limit)
  :settled(renumbered) = proposal else return proposal
  in_use = design.patterns_in_use()
  proposed = renumbered.map(change => Change { ..change, pattern: in_use[change.pattern] })
  if settles(design, proposed) { :settled(without_needless(design, proposed)) } else { :gave_up }
}

fn propose(method: Method, design: Design, step: Length, trial_limit: Int) -> Remedy {
  match method {
    :best_first => best_first.propose(design, step, Budget.new(trial_limit))
    :one_block => {
      impasse = obstacle(design) else return :settled([])
      one_block.propose(design, suspects(design, [], impasse), step)
    }
    :fitting => fitting.propose(design, step, Budget.new(trial_limit))
    :matching => matching.propose(design, step)
    :nearby => nearby.propose(design, step)
  }
}

// A change that settled one conflict may have been made unnecessary by a later one.
fn without_needless(design: Design, settling: [Change]) -> List<Change> {
  claim result == settling or settles(design, result)

  for change in settling {
    others = settling.filter(each => each != change)
    if settles(design, others) { return without_needless(design, others) }
  }

  copy settling
}
