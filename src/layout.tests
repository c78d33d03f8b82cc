import random
import ./model
import ./reader

test "the starts are allowed, and are the best whenever they're said to be" (seed: u64) {
  var rng = random.new(seed)
  for _ in 0..4 {
    design = model.small_design(edit rng)
    :solved(seams) = solver.solve(design) else continue
    allowed = model.all_layouts(design)
    least = allowed.map(starts => model.least_weaving(design, starts)).min()
    for width in [1, beam_width(seams)] {
      layout = choose(design, seams, width)
      expect allowed.has(layout.starts)
      if layout.is_least { expect least == model.least_weaving(design, layout.starts) }
      if width > 1 and seams.all(seam => seam is :tied(_)) { expect layout.is_least }
    }
  }
}

test "strips that needn't line up are cut with no waste" {
  design = reader.read_design("length 103\npattern p\nblock a 7\nblock b 30\nstrips p p p p p p")
  :solved(seams) = solver.solve(design) else panic("nothing was asked")
  expect waste(design, choose(design, seams, 1).starts) == 0
}
