// The offers that README.md promises, tried at full size. Its promises of the least weaving and the
// best plan are tried in layout.tests and allotting.tests.
import random
import ./advice { advise }
import ./mistyping { halves, loosely_mismeasured, mismeasured }
import ./model
import ./page { Page }
import ./plan
import ./reader
import ./weaver

fn advice_for(file: Str) -> Text { advise(reader.read_design(file), trial_limit: 1_000) }

// Types the offer in, and expects cutting marks at which everything lines up.
fn expect_working_offer(design: Design, trial_limit: Int) {
  var page = Page.new(advise(design, trial_limit))
  _ = page.read("To make every alignment hold, change:")
  edited = reader.read_design(weaver.design_file(page.follow_offer(design)))
  made = plan.make(edited) else panic("the change settles nothing")
  expect edited.alignments.all(alignment => model.lines_up(edited, alignment, made.marks))
}

// Pairs of a babadua and a plain block, which may change by 2.
fn eight_blocks(name: Str, pairs: [(Int, Int)]) -> Text {
  var text = "pattern {name}\n"
  for (babadua, plain) in pairs {
    text.add("block babadua {babadua}\nblock plain {plain} adjustable {plain - 2} to {plain + 2}\n")
  }

  text
}

fn file_for_eight(p: [(Int, Int)], q: [(Int, Int)], strips: Str, third: Str = "") -> Text {
  "length 360\nhem 2\n{eight_blocks("p", p)}{eight_blocks("q", q)}{third}strips {strips}\n"
    + "align p babadua middle with q plain middle\n"
}

// All eight adjustable blocks have to change, by whole units. `third` is another pattern's lines.
fn needing_units(strips: Str = "p q", third: Str = "") -> Text {
  file_for_eight([(8, 4), (7, 6), (4, 4), (5, 9)], [(8, 7), (9, 6), (6, 4), (6, 7)], strips, third)
}

fn needing_halves() -> Text {
  file_for_eight([(9, 4), (4, 9), (6, 5), (5, 5)], [(9, 4), (9, 9), (8, 4), (8, 7)], "p q p q")
}

// An offer for two patterns

test "a change is offered though it needs all eight adjustable blocks" {
  expect advice_for(needing_units()) == """
    To make every alignment hold, change:
      line 5: plain in pattern p, from 4 to 6 cm
      line 7: plain in pattern p, from 6 to 4 cm
      line 9: plain in pattern p, from 4 to 6 cm
      line 11: plain in pattern p, from 9 to 7 cm
      line 14: plain in pattern q, from 7 to 5 cm
      line 16: plain in pattern q, from 6 to 4 cm
      line 18: plain in pattern q, from 4 to 3 cm
      line 20: plain in pattern q, from 7 to 6 cm
    You would then weave 734.5 cm. Edit the design and run it again for the cutting marks.

    """
}

test "a change is offered though it needs all eight adjustable blocks, and halves" {
  expect advice_for(needing_halves()) == """
    To make every alignment hold, change:
      line 5: plain in pattern p, from 4 to 6 cm
      line 7: plain in pattern p, from 9 to 8.5 cm
      line 9: plain in pattern p, from 5 to 7 cm
      line 11: plain in pattern p, from 5 to 4.5 cm
      line 14: plain in pattern q, from 4 to 2 cm
      line 16: plain in pattern q, from 9 to 7 cm
      line 18: plain in pattern q, from 4 to 2 cm
      line 20: plain in pattern q, from 7 to 5 cm
    You would then weave 1535 cm. Edit the design and run it again for the cutting marks.

    """
}

test "widening two ranges doesn't take the offer away" {
  file = needing_halves()
  expect advice_for(file.replace("7 to 11", "7 to 12")) == advice_for(file)
}

test "a finely measured pattern that's on no strip doesn't take the offer away" {
  file = needing_units()
  expect advice_for("{file}pattern spare\nblock x 10.1") == advice_for(file)
}

test "two patterns of eight blocks that once lined up can be made to again" (seed: u64) {
  var rng = random.new(seed)
  design = mistyping.two_patterns(edit rng, mismeasured)
  if plan.make(design) is none { expect_working_offer(design, 20) }
}

test "two patterns that are at most 4 out in each block get an offer, whatever their ranges" (
  seed: u64,
) {
  var rng = random.new(seed)
  design = mistyping.two_patterns(edit rng, loosely_mismeasured)
  if plan.make(design) is none { expect_working_offer(design, 20) }
}

// An offer for three patterns

test "three patterns get an offer, though it needs all twelve adjustable blocks" {
  file = needing_units("p q r", third: eight_blocks("r", [(5, 8), (4, 6), (4, 7), (7, 7)]))
    + "align r babadua middle with q plain middle\n"
  expect advice_for(file) == """
    To make every alignment hold, change:
      line 5: plain in pattern p, from 4 to 6 cm
      line 7: plain in pattern p, from 6 to 4 cm
      line 9: plain in pattern p, from 4 to 6 cm
      line 11: plain in pattern p, from 9 to 7 cm
      line 14: plain in pattern q, from 7 to 5 cm
      line 16: plain in pattern q, from 6 to 4 cm
      line 18: plain in pattern q, from 4 to 3 cm
      line 20: plain in pattern q, from 7 to 6 cm
      line 23: plain in pattern r, from 8 to 9 cm
      line 25: plain in pattern r, from 6 to 5.5 cm
      line 27: plain in pattern r, from 7 to 5 cm
      line 29: plain in pattern r, from 7 to 7.5 cm
    You would then weave 1101.5 cm. Edit the design and run it again for the cutting marks.

    """
}

test "three patterns that once lined up can be made to again" (seed: u64) {
  var rng = random.new(seed)
  design = mistyping.three_patterns(edit rng)
  if solver.solve(design) is :stuck(_) { expect_working_offer(design, 20) }
}

// An offer for one block

test "one block is changed however finely another was measured" {
  (babadua, plain) = each(("3.3333", "46"), ("3", "46.3333"))
  design = reader.read_design("""
    length 120
    pattern gold
    block babadua 3.3333
    block plain 46
    pattern green
    block babadua {babadua}
    block plain 20 adjustable 10 to 50
    strips gold green
    align 1 babadua with 2 babadua
    align 2 babadua with 1 babadua
    """)
  expect advise(design) == """
    To make every alignment hold, change:
      line 7: plain in pattern green, from 20 to {plain} cm
    You would then weave 240 cm. Edit the design and run it again for the cutting marks.

    """
}

test "a cloth that lined up until one block was mistyped gets an offer" (seed: u64) {
  var rng = random.new(seed)
  design = mistyping.one_block(edit rng)
  if plan.make(design) is none { expect_working_offer(design, 20) }
}

test "a fine length for one block is offered, though round ones for many are given up on" (
  seed: u64,
) {
  var rng = random.new(seed)

  // Only a repeat of an eighth of p's is within reach.
  repeat = 2 * rng.between(32, 35) + 1
  design = reader.read_design("""
    length 400
    pattern p
      block a {halves(repeat)}
    pattern q
      block a 1 adjustable 1 to 1.5
      block b 1 adjustable 1 to 1.5
      block c 2
    strips {"p q ".repeat(rng.between(1, 12))}
    align p a with q a
    align p a middle with q a
    """)
  expect_working_offer(design, 2)
}
