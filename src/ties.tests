import random
import ./model

fn expect_ways_counted(seed: u64) {
  var rng = random.new(seed)
  design = model.small_design(edit rng)
  :solved(seams) = solver.solve(design) else return
  layouts = model.all_layouts(design)
  aligned = Set.of(design.alignments.map(each => min(each.leader.strip, each.partner.strip)))
  is_one_way = aligned.size == design.strips.size - 1 and every strip in 0..design.strips.size {
    Set.of(layouts.map(starts => starts[strip])).size == layouts.size
  }

  expect Ties.new(design, seams).are_one_way() == is_one_way
}

test "one way means that all neighbors are aligned, and no two layouts agree on a strip" (
  seed: u64,
) {
  expect_ways_counted(seed)
}

test "neighbors with no alignment aren't tied, even if each has only one start" {
  expect_ways_counted(3294802722625579282)
}

test "strips that are slid or realigned still line up, and begin as she asked" (seed: u64) {
  var rng = random.new(seed)
  for has_top in [false, true] {
    (design, given) = model.workable_design(edit rng, has_top)
    :solved(seams) = solver.solve(design) else panic("the design is workable")
    ties = Ties.new(design, seams)
    var starts = copy given
    for _ in 0..12 {
      strip = rng.below(starts.size)
      match rng.below(3) {
        0 => ties.realign(edit starts, strip, edit rng)
        1 => ties.slide(edit starts, strip, rng.below(500))
        else => {
          ties.slide(edit starts, strip, given[strip])

          // Keeping the top may pull the strip on again.
          if not has_top { expect starts[strip] == given[strip] }
        }
      }

      expect model.begins_as_asked(design, starts)
      expect design.alignments.all(alignment => model.lines_up(design, alignment, starts))
    }
  }
}
