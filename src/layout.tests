import random
import ./model
import ./reader

fn choose_with_width(design: Design, seams: [Seam], width: Int) -> Layout {
  choose(design, seams, search(design, seams, width))
}

test "the starts are allowed, and are the best whenever they're said to be" (seed: u64) {
  var rng = random.new(seed)
  for extras in model.mix(plain: 4, top: 4) {
    design = model.with_extras(model.small_design(edit rng), extras, edit rng)
    :solved(seams) = solver.solve(design) else continue
    allowed = model.all_layouts(design)
    least = allowed.map(starts => model.least_weaving(design, starts)).min()
    for width in [1, beam_width(seams)] {
      layout = choose_with_width(design, seams, width)
      expect allowed.has(layout.starts)
      if layout.is_best { expect least == model.least_weaving(design, layout.starts) }
      if width > 1 and seams.all(seam => seam is :tied(_)) { expect layout.is_best }
    }
  }
}

test "strips that needn't line up are cut with no waste" {
  design = reader.read_design("length 103\npattern p\nblock a 7\nblock b 30\nstrips p p p p p p")
  :solved(seams) = solver.solve(design) else panic("nothing was asked")
  expect waste(design, choose_with_width(design, seams, 1).starts) == 0
}

test "strips that needn't line up follow the one that the top names, wherever it is" {
  design = reader.read_design(
    "length 103\npattern p\nblock a 7\nblock b 30\nstrips p p p p p p\ntop {each(1..=6)} a"
  )
  :solved(seams) = solver.solve(design) else panic("no alignment was asked")
  expect waste(design, choose_with_width(design, seams, 1).starts) == 0
}

test "two tops that give the same pieces on their left are both tried on their right" {
  design = reader.read_design("""
    length 40
    pattern p
      block a 5
      block x 5
      block a 5
      block y 5
    pattern q
      block z 20
    pattern r
      block z 10
    strips r p p q
    align 2 a with 1 z
    align 2 x with 3 y
    align 3 {each("x", "y")} end with 4 z
    top 3 a
    """)
  :solved(seams) = solver.solve(design) else panic("the design is workable")
  expect choose_with_width(design, seams, 8).starts[3] == 0
}

// Up to six strips, of which about half the neighbors are aligned, with very short repeats.
fn loose_design(edit rng: random.Rng) -> Design {
  loop {
    var design = model.small_design(edit rng, max_strips: 6)
    design.alignments.retain(_ => rng.chance(0.6))
    var choices = model.repeat_of(design, 0)
    for right in 1..design.strips.size {
      if not is_aligned(design, right - 1) { choices *= model.repeat_of(design, right) }
    }

    // The model tries every layout, so there can't be too many.
    if design.strips.size > 2 and choices <= 1_500 { return design }
  }
}

fn is_aligned(design: Design, left: Int) -> Bool {
  design.alignments.any(each => min(each.leader.strip, each.partner.strip) == left)
}

// Each pair of neighbors has no alignment, or else either one's start settles the other's.
fn is_one_way_or_free(design: Design) -> Bool {
  layouts = model.all_layouts(Design { ..design, top: none })
  for left in 0..design.strips.size - 1 {
    pairs = Set.of(layouts.map(starts => (starts[left], starts[left + 1])))
    ways = min(Set.of(pairs.map(pair => pair.0)).size, Set.of(pairs.map(pair => pair.1)).size)
    if is_aligned(design, left) and ways < pairs.size { return false }
  }

  true
}

// Trying every order of six pieces is too slow. ordering.tests compares the waste with the model.
test "up to six strips that are fixed in one way or not at all get the least weaving" (seed: u64) {
  var rng = random.new(seed)
  for extras in model.mix(plain: 1, top: 1) {
    design = model.with_extras(loose_design(edit rng), extras, edit rng)
    :solved(seams) = solver.solve(design) else continue
    if not is_one_way_or_free(design) { continue }
    allowed = model.all_layouts(design)
    least = allowed.map(starts => waste(design, starts)).min()
    for width in [1, beam_width(seams)] {
      layout = choose_with_width(design, seams, width)
      expect allowed.has(layout.starts) and least == waste(design, layout.starts)
      expect layout.is_best
    }
  }
}
