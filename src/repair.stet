// Looks for new block lengths that settle every conflict. All of the search's order is here:
//
// 1. `search` goes from coarse steps to fine ones, for as long as it can rule each out.
// 2. In each step, it tries the `main_methods` in turn, until one has an answer.
// 3. If they all give up, it tries the `last_resorts`, and then stops.
//
// Each method has a module of its own, and only proposes. `attempt` checks what's proposed.
import ./best_first
import ./budget { Budget }
import ./changes { Change, Remedy }
import ./design { Design }
import ./fitting
import ./lengths { Length, finest_typed, half_unit }
import ./matching
import ./nearby
import ./obstacles { has_rigid_conflict, obstacle, settles, suspects }
import ./one_block
import ./promises { offer_reach, offer_step }

// The combinations grow exponentially with the adjustable blocks. This many take about a second.
pub const max_trials = 200_000

// What the whole search comes to, where a Remedy is about just one size of step.
pub type Outcome =
  | settled(List<Change>)
  | impossible                   // no lengths that she could type would do
  | gave_up(ruled_out: Length?)  // the finest step in which every change was tried

pub type Method =
  | best_first                  // tries combinations one by one, until its budget is spent
  | one_block                   // halves the range of each block alone
  | fitting                     // guesses which blocks should meet, and solves for the lengths
  | matching                    // tries every combination, for two patterns with narrow ranges
  | nearby_pair(reach: Length)  // the same for any ranges, within this much of her lengths
  | nearby_hub(reach: Length)   // the same for three patterns

pub fn search(design: Design, trial_limit: Int) -> Outcome {
  claim if result is :settled(found) and settles(design, found) returns is_settled { is_settled }

  var ruled_out: Length? = none
  steps = steps_for(design)
  for index, step in steps {
    match settle(design, step, trial_limit) {
      :settled(found) => return :settled(found)
      :impossible => ruled_out = step
      :gave_up => return fall_back(design, ruled_out, steps[index + 1..], trial_limit)
    }
  }

  :impossible
}

// The steps to try lengths in, coarsest first, since a round length is easier to weave. Half of a
// repeat or the middle of a block may need a finer one, and the last leaves out no length at all.
pub fn steps_for(design: Design) -> List<Length> {
  claim result.last() == finest_typed

  var steps = List<Length>(), step = coarsest_step(cloth_of(design))
  while step > finest_typed and step % finest_typed == 0 {
    steps.push(step)
    step /= 2
  }

  steps + [finest_typed]
}

// Half a unit, or as finely as the weaver measured her blocks.
fn coarsest_step(design: Design) -> Length {
  var step = half_unit
  for alignment in design.alignments { step = step.gcd(alignment.offset) }
  for pattern in design.patterns {
    for block in pattern.blocks {
      step = step.gcd(block.length)
      if block.leeway is some(leeway) { step = step.gcd(leeway.shortest).gcd(leeway.longest) }
    }
  }

  step
}

// Changing few blocks is better advice, so those methods go first. They agree on the smallest
// change to one block, which `best_first` finds sooner unless there are many lengths to try.
fn main_methods(design: Design, step: Length) -> [Method; 4] {
  lengths_to_try = design.patterns.flat_map(pattern => pattern.blocks).sum(block => {
    (shorter, longer) = block.steps_of_leeway(step)
    shorter + longer
  })

  if lengths_to_try <= 2_000 {
    [:best_first, :one_block, :fitting, :matching]
  } else {
    [:one_block, :best_first, :fitting, :matching]
  }
}

// What's left once the main methods have given up on a step. Where several would find a change, the
// order decides which she's offered.
fn last_resorts(ruled_out: Length?, finer_steps: [Length]) -> List<(Method, Length)> {
  // Finer steps give even more combinations, but one block can still be tried in them.
  var resorts: List<(Method, Length)> = finer_steps.map(step => (Method.one_block, step))

  // The rest keep README.md's promise for halves, which any step that was ruled out has covered.
  if ruled_out is not none { return resorts }

  // The shorter reach is much quicker, and gives smaller changes.
  for reach in [offer_reach / 2, offer_reach] {
    resorts.push((:nearby_pair(reach), offer_step))
    resorts.push((:nearby_hub(reach), offer_step))
  }

  resorts
}

// Tries one size of step. If changing one block is enough, this finds the smallest such change.
pub fn settle(design: Design, step: Length, trial_limit: Int) -> Remedy {
  claim if result is :settled(found) and settles(design, found) returns is_settled { is_settled }

  if has_rigid_conflict(design) { return :impossible }
  for method in main_methods(cloth_of(design), step) {
    remedy = attempt(method, design, step, trial_limit)
    if remedy is not :gave_up { return remedy }
  }

  :gave_up
}

// A last resort leaves out too many changes to rule anything out.
fn fall_back(
  design: Design,
  ruled_out: Length?,
  finer_steps: [Length],
  trial_limit: Int,
) -> Outcome {
  claim if result is :settled(found) and settles(design, found) returns is_settled { is_settled }

  for (method, step) in last_resorts(ruled_out, finer_steps) {
    if attempt(method, design, step, trial_limit) is :settled(found) { return :settled(found) }
  }

  :gave_up(ruled_out)
}

pub fn attempt(method: Method, design: Design, step: Length, trial_limit: Int) -> Remedy {
  claim if result is :settled(found) and settles(design, found) returns is_settled { is_settled }

  proposal = propose(method, cloth_of(design), step, trial_limit)
  :settled(renumbered) = proposal else return proposal
  in_use = design.patterns_in_use()
  proposed = renumbered.map(change => Change { ..change, pattern: in_use[change.pattern] })
  if settles(design, proposed) { :settled(without_needless(design, proposed)) } else { :gave_up }
}

fn propose(method: Method, design: Design, step: Length, trial_limit: Int) -> Remedy {
  match method {
    :best_first => best_first.propose(design, step, Budget.new(trial_limit))
    :one_block => {
      impasse = obstacle(design) else return :settled([])
      one_block.propose(design, suspects(design, [], impasse), step)
    }
    :fitting => fitting.propose(design, step, Budget.new(trial_limit))
    :matching => matching.propose(design, step)
    :nearby_pair(reach) => nearby.propose_for_pair(design, step, reach)
    :nearby_hub(reach) => nearby.propose_for_hub(design, step, reach)
  }
}

// All of the design that the search may see. It has no spare patterns, so the rest are renumbered.
fn cloth_of(design: Design) -> Design {
  in_use = design.patterns_in_use()
  Design {
    ..design,
    patterns: in_use.map(pattern => design.patterns[pattern]),
    strips: design.strips.map(pattern => in_use.partition_point(each => each < pattern)),
    on_hand: [],
  }
}

// A change that settled one conflict may have been made unnecessary by a later one.
fn without_needless(design: Design, settling: [Change]) -> List<Change> {
  claim result == settling or settles(design, result)

  for change in settling {
    others = settling.filter(each => each != change)
    if settles(design, others) { return without_needless(design, others) }
  }

  copy settling
}
