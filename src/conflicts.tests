import random
import ./model
import ./page { Page, measured }
import ./reader

fn is_possible(design: Design, alignments: [Alignment]) -> Bool {
  not model.all_layouts(Design { ..design, alignments }).is_empty()
}

test "each conflict is real and blames no line needlessly, and none is missed" (seed: u64) {
  var rng = random.new(seed)
  for extras in model.mix(plain: 1, top: 1) {
    design = model.with_extras(model.small_design(edit rng), extras, edit rng)
    found = find(design)
    for conflict in found {
      Conflict { alignments, top } = conflict
      expect not is_possible(design, alignments)
      expect is_possible(Design { ..design, top: none }, alignments) == (top is not none)
      for dropped in alignments {
        expect is_possible(Design { ..design, top }, alignments.filter(each => each != dropped))
      }
    }

    blamed = found.flat_map(conflict => conflict.alignments)
    expect is_possible(design, design.alignments.filter(each => not blamed.has(each)))
  }
}

test "names the lines that conflict, once each" {
  design = reader.read_design("""
    length 200
    pattern gold
      block a 10
      block b 20
    pattern green
      block a 31
    strips gold gold green gold green
    align 1 a with 2 b
    align 1 b end with 2 a middle offset -2
    align gold a with green a
    """)
  expect describe(design, find(design)).trim_end() == """
    These alignments can't hold together:
      line 8: the start of every a on strip 1 is level with the start of some b on strip 2
      line 9: the end of every b on strip 1 is 2 cm below the middle of some a on strip 2

    This alignment can't hold along the whole cloth:
      line 10: the start of every a on strip 2 is level with the start of some a on strip 3
      Pattern gold repeats every 30 cm, but green every 31 cm.
      The same goes for strips 3-4, 4-5.
    """
}

fn expect_described(edit page: Page, alignment: Alignment) {
  Alignment { leader, partner, offset, line } = alignment
  relation = if offset == 0 {
    "level with"
  } else if offset > 0 {
    "_ cm above"
  } else {
    "_ cm below"
  }

  form = "line {line}: the {leader.point.name} of every {leader.block} on strip {leader.strip + 1}"
    + " is {relation} the {partner.point.name} of some {partner.block} on strip {partner.strip + 1}"
  expect page.read(form).all(distance => measured(distance) == offset.abs())
}

test "the report gives each conflict that was found, as she asked for it" (seed: u64) {
  var rng = random.new(seed)
  design = model.small_design(edit rng)
  found = find(design)
  var page = Page.new(describe(design, found))
  for conflict in found {
    [only] = conflict.alignments else {
      _ = page.read("These alignments can't hold together:")
      for alignment in conflict.alignments { expect_described(edit page, alignment) }
      continue
    }

    _ = page.read("This alignment can't hold along the whole cloth:")
    expect_described(edit page, only)
    strips = [only.leader.strip, only.partner.strip]
    names = strips.map(strip => "p{design.strips[strip]}")
    repeats = strips.map(strip => model.repeat_of(design, strip))
    if not model.has_room_for(design, only) {
      _ = page.read("The cloth is too short to show both blocks that far apart.")
    } else if repeats[0] % repeats[1] == 0 {
      _ = page.read("Those blocks are spaced differently on the two strips.")
    } else {
      form = "Pattern {names[0]} repeats every _ cm, but {names[1]} every _ cm."
      expect page.read(form).map(measured) == repeats
    }
  }

  expect page.is_finished()
}

test "says when the offset is too long for the cloth" {
  design =
    reader.read_design("length 50\npattern p\nblock a 10\nstrips p p\nalign 1 a with 2 a offset 60")
  expect describe(design, find(design)).contains("The cloth is too short to show both blocks")
}

test "names the top with the alignments that rule it out, after the other conflicts" {
  // Gold drifts against green, which is hidden only if the cloth shows just one a.
  design = reader.read_design("""
    length 45
    pattern gold
      block a 10
      block b 20
    pattern green
      block a 31
    strips green gold green green
    align gold a with green a
    align 3 a with 4 a offset 60
    top 2 a middle
    """)
  expect describe(design, find(design)).trim_end() == """
    This alignment can't hold along the whole cloth:
      line 9: the start of every a on strip 3 is 60 cm above the start of some a on strip 4
      The cloth is too short to show both blocks that far apart.

    These alignments can't hold together:
      line 8: the start of every a on strip 2 is level with the start of some a on strip 1
      line 10: the middle of some a on strip 2 is level with the top of the cloth
      The same goes for strips 2-3.
    """
}
