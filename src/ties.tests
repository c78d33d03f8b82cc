import random
import ./model

test "a cloth is tied in one way just if no two of its layouts agree on a strip" (seed: u64) {
  var rng = random.new(seed)
  design = model.small_design(edit rng)
  :solved(seams) = solver.solve(design) else return
  layouts = model.all_layouts(design)
  expect Ties.new(design, seams).are_one_way() == every strip in 0..design.strips.size {
    Set.of(layouts.map(starts => starts[strip])).size == layouts.size
  }
}
