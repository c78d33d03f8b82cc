import random
import ./model
import ./solver

fn is_ruled_out(near: Design, far: Design) -> Bool {
  blocked_seam(near, far, near.alignments, Budget.new(0)) is not none
}

test "a range is ruled out only if no length in it works, and one length just if it doesn't" (
  seed: u64,
) {
  var rng = random.new(seed)
  for drawn in [
    model.small_design(edit rng),
    model.workable_design(edit rng).0,
    model.with_top(model.small_design(edit rng), edit rng),
    model.workable_design(edit rng, has_top: true).0,
  ] {
    pattern = drawn.strips[rng.below(drawn.strips.size)]
    block = rng.below(drawn.patterns[pattern].blocks.size)
    varied = List.filled_by(16, index => {
      var design = drawn
      design.patterns[pattern].blocks[block].length = 2 * index + 2
      design
    })

    works = varied.map(design => solver.solve(design) is :solved(_))
    for near, design in varied {
      expect is_ruled_out(design, design) == not works[near]
      for far in [min(near + 2, 15), rng.below(16)] {
        if works[min(near, far)..max(near, far) + 1].has(true) {
          expect not is_ruled_out(design, varied[far])
        }
      }
    }
  }
}
