import random
import ./model
import ./reader

fn is_met_from_the_top(length: Str, green_plain: Int) -> Bool {
  design = reader.read_design("""
    length {length}
    pattern gold
      block motif 10
      block plain 30
    pattern green
      block motif 10
      block plain {green_plain}
    strips gold green
    align 1 motif with 2 motif
    """)
  is_met(design.alignments[0], sewn(design, 0, 0), sewn(design, 1, 0))
}

test "the partner may come more often than the leader, but not less" {
  expect is_met_from_the_top("200", green_plain: each(10, 30))
  expect not is_met_from_the_top("200", green_plain: 70)
}

test "a drift counts as soon as any of the drifted block shows" {
  expect is_met_from_the_top("40", green_plain: 31)
  expect not is_met_from_the_top("40.0001", green_plain: 31)
}

test "agrees with the model" (seed: u64) {
  var rng = random.new(seed)
  for _ in 0..20 {
    design = model.small_design(edit rng)
    marks = design.strips.map(_ => rng.below(50))
    for alignment in design.alignments {
      leading = sewn(design, alignment.leader.strip, marks[alignment.leader.strip])
      following = sewn(design, alignment.partner.strip, marks[alignment.partner.strip])
      expect is_met(alignment, leading, following) == model.lines_up(design, alignment, marks)
    }
  }
}

test "a leader that meets a different partner each time is followed until one is missing" {
  (last_name, is_whole) = each(("a", true), ("b", false))
  design = reader.read_design("""
    length 1000000
    pattern short
      block a 0.0001
    pattern long
      block a 0.0001
      block a 0.0001
      block a 0.0001
      block {last_name} 0.0001
    strips short long
    align 1 a with 2 a
    """)
  expect is_met(design.alignments[0], sewn(design, 0, 0), sewn(design, 1, 0)) == is_whole
}

test "a partner that's never met isn't looked for all down the cloth" {
  design = reader.read_design("""
    length 1000000
    pattern p
      block a 0.0001
      block a 0.0001
    strips p p
    align 1 a with 2 a
    """)
  expect is_met(design.alignments[0], sewn(design, 0, 0), sewn(design, 1, 10))
}

test "agrees with the model on how the cloth begins" (seed: u64) {
  var rng = random.new(seed)
  design = model.with_top(model.small_design(edit rng), edit rng)
  place = design.top?.place else panic("the design has a top")
  for mark in 0..50 {
    expect sewn(design, place.strip, mark).begins_at(place)
      == model.begins_as_asked(design, design.strips.map(_ => Int(mark)))
  }
}
