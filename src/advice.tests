import random
import ./design { Block, Leeway, Pattern, Point }
import ./model
import ./page { Page, measured }
import ./reader
import ./solver
import ./weaver

// Gold repeats every 45 cm, and green every 22.
fn advice_with(leeway: Str, trial_limit: Int = 1_000) -> Text {
  design = reader.read_design("""
    length 200
    pattern gold
      block a 45
    pattern green
      block a 10
      block plain 12 {leeway}
    strips gold green
    align 1 a with 2 a
    """)
  advise(design, trial_limit)
}

expect advice_with("adjustable 1 to 40")
  .contains("line 6: plain in pattern green, from 12 to 12.5 cm")

expect advice_with("adjustable 1 to 12").contains("from 12 to 5 cm")

expect advice_with("adjustable 9 to 12", repair.max_trials)
  .starts_with("No change to the adjustable blocks settles this.")

expect advice_with(each("adjustable 9 to 12", "adjustable 9 to 12.1"))
  .starts_with("No change to the adjustable blocks settles this.")

expect advice_with("adjustable 1 to 12", trial_limit: 4).contains("from 12 to 5 cm")
expect advice_with("").starts_with("No block is adjustable.")

// Nothing settles this, but with two alignments and two adjustable blocks that's hard to know.
fn hopeless_advice(leeway: Str, trial_limit: Int = 1_000) -> Text {
  design = reader.read_design("""
    length 200
    pattern gold
      block a 45
    pattern green
      block a 10 adjustable 10 to 10.5
      block plain 11 {leeway}
    strips gold green
    align 1 a with 2 a
    align 1 a end with 2 a
    """)
  advise(design, trial_limit)
}

expect hopeless_advice("adjustable 9 to 11").starts_with("""
  No change to the adjustable blocks, in steps of 0.0625 cm, settles this.
  No finer change was found before the search gave up, though there may be one.
  """)

expect hopeless_advice("adjustable 11 to 11.1").contains("in steps of 0.0125 cm")

expect hopeless_advice("adjustable 9 to 11", trial_limit: 4)
  .starts_with("No change was found before the search gave up")

// Edits the lines that the offer names, and expects each to be one that she allowed to change.
fn follow_offer(edit page: Page, design: Design) -> Design {
  var edited = design
  while page.accept("line _ _ in pattern _ from _ to _ {design.unit}") is some(words) {
    edit pattern = edited.patterns.first_where(each => "{each.name}," == words[2])
      else panic("the offer names a pattern")
    edit block = pattern.blocks.first_where(each => "{each.line}:" == words[0])
      else panic("the offer names one of its lines")
    expect block.name == words[1] and block.length == measured(words[3])

    // She can only type four decimal places.
    length = measured(words[4])
    expect length != block.length and length % 10 == 0
    expect block.leeway is some(leeway) and leeway.shortest <= length <= leeway.longest
    block.length = length
  }

  edited
}

test "the change as it's printed is allowed, and gives the plan that's promised" (seed: u64) {
  var rng = random.new(seed)
  for extras in model.mix(plain: 10, top: 5) {
    drawn = weaver.life_size(model.small_design(edit rng), edit rng)
    design = model.with_extras(drawn, extras, edit rng)
    if plan.make(design) is not none { continue }

    // With so few trials, some offers come from the search and some from the other methods.
    var page = Page.new(advise(design, trial_limit: 12))
    if page.accept("To make every alignment hold, change:") is none { continue }
    edited = follow_offer(edit page, design)
    made = plan.make(edited) else panic("the change settles nothing")
    expect edited.alignments.all(alignment => model.lines_up(edited, alignment, made.marks))
    expect model.begins_as_asked(edited, made.marks)

    promise = "You would then weave _ {design.unit}."
      + " Edit the design and run it again for the cutting marks."
    expect page.read(promise).map(measured) == [made.totals().woven]
    expect page.is_finished()
  }
}

test "a change is offered though it's finer than any length that she gave" {
  // Green has to repeat twice for each of gold's repeats.
  halved = reader.read_design("""
    length 180
    pattern gold
      block a 10
      block b 30.5
    pattern green
      block a 10
      block b 10 adjustable 8 to 12
    strips gold green
    align 1 a with 2 a
    """)
  expect advise(halved).contains("b in pattern green, from 10 to 10.25 cm")

  // Green's b has to begin at the middle of gold's.
  centered = reader.read_design("""
    length 180
    pattern gold
      block a 10
      block b 10.5
      block c 19.5
    pattern green
      block a 15 adjustable 12 to 18
      block b 25 adjustable 22 to 28
    strips gold green
    align 1 a with 2 a
    align 1 b middle with 2 b
    """)
  expect advise(centered).contains("a in pattern green, from 15 to 15.25 cm")
  expect advise(centered).contains("b in pattern green, from 25 to 24.75 cm")
}

// Tries the block at every length in its range that has four decimal places.
fn has_workable_length(design: Design, pattern: Size, block: Size, leeway: Leeway) -> Bool {
  for length in leeway.shortest..=leeway.longest by 10 {
    var edited = design
    edited.patterns[pattern].blocks[block].length = length
    if plan.make(edited) is not none { return true }
  }

  false
}

test "a change is offered just if some length that she could type would do" (seed: u64) {
  var rng = random.new(seed)
  for extras in model.mix(plain: 20, top: 10) {
    scale = [10, 20, 50, 100, 200][rng.below(5)]
    drawn = weaver.scaled(model.small_design(edit rng), scale)
    var design = model.with_extras(drawn, extras, edit rng)
    if plan.make(design) is not none { continue }

    // With one adjustable block, the search never has to give up.
    for edit pattern in design.patterns {
      for edit block in pattern.blocks { block.leeway = none }
    }

    pattern = rng.below(design.patterns.size)
    block = rng.below(design.patterns[pattern].blocks.size)
    leeway = Leeway { shortest: 2 * scale, longest: 6 * scale }
    design.patterns[pattern].blocks[block].leeway = leeway
    expect advise(design).starts_with("To make every alignment hold, change:")
      == has_workable_length(design, pattern, block, leeway)
  }
}

test "an offer can be typed in, and is made just if such a change would do" {
  // Only a length of 1 lets q meet r, and p may then be too long for q.
  (shortest, typed) = (each(99_999..=100_001), each(100_001, 100_002))
  strips = each("p q r", "r q p")
  design = reader.read_design("""
    length 5
    pattern p
      block a {typed} adjustable {shortest} to {typed}
    pattern q
      block a 1.5 adjustable 1 to 1.5
    pattern r
      block a 1
    strips {strips}
    align p a with q a
    align q a with r a
    """)
  var page = Page.new(advise(design, trial_limit: 20))
  is_offered = page.accept("To make every alignment hold, change:") is not none
  expect is_offered == (shortest <= 100_000)
  if is_offered {
    edited = reader.read_design(weaver.design_file(follow_offer(edit page, design)))
    expect edited.patterns.map(pattern => pattern.repeat()) == ["100000", "1", "1"].map(measured)
  }
}

// Pairs of a babadua and a plain block, which may change by 2.
fn eight_blocks(name: Str, pairs: [(Int, Int)]) -> Text {
  var text = "pattern {name}\n"
  for (babadua, plain) in pairs {
    text.add("block babadua {babadua}\nblock plain {plain} adjustable {plain - 2} to {plain + 2}\n")
  }

  text
}

fn file_for_eight(p: [(Int, Int)], q: [(Int, Int)], strips: Str) -> Text {
  "length 360\nhem 2\n{eight_blocks("p", p)}{eight_blocks("q", q)}strips {strips}\n"
    + "align p babadua middle with q plain middle\n"
}

fn advice_for(file: Str) -> Text { advise(reader.read_design(file), trial_limit: 1_000) }

test "a change is offered though it needs all eight adjustable blocks" {
  p = [(8, 4), (7, 6), (4, 4), (5, 9)]
  q = [(8, 7), (9, 6), (6, 4), (6, 7)]
  expect advice_for(file_for_eight(p, q, "p q")) == """
    To make every alignment hold, change:
      line 5: plain in pattern p, from 4 to 6 cm
      line 7: plain in pattern p, from 6 to 4 cm
      line 9: plain in pattern p, from 4 to 6 cm
      line 11: plain in pattern p, from 9 to 7 cm
      line 14: plain in pattern q, from 7 to 5 cm
      line 16: plain in pattern q, from 6 to 4 cm
      line 18: plain in pattern q, from 4 to 3 cm
      line 20: plain in pattern q, from 7 to 6 cm
    You would then weave 734.5 cm. Edit the design and run it again for the cutting marks.

    """
}

test "a change is offered though it needs all eight adjustable blocks, and halves" {
  p = [(9, 4), (4, 9), (6, 5), (5, 5)]
  q = [(9, 4), (9, 9), (8, 4), (8, 7)]
  expect advice_for(file_for_eight(p, q, "p q p q")) == """
    To make every alignment hold, change:
      line 5: plain in pattern p, from 4 to 6 cm
      line 7: plain in pattern p, from 9 to 8.5 cm
      line 9: plain in pattern p, from 5 to 7 cm
      line 11: plain in pattern p, from 5 to 4.5 cm
      line 14: plain in pattern q, from 4 to 2 cm
      line 16: plain in pattern q, from 9 to 7 cm
      line 18: plain in pattern q, from 4 to 2 cm
      line 20: plain in pattern q, from 7 to 5 cm
    You would then weave 1535 cm. Edit the design and run it again for the cutting marks.

    """
}

// Types the offer in, and expects cutting marks at which everything lines up.
fn expect_working_offer(design: Design, trial_limit: Int) {
  var page = Page.new(advise(design, trial_limit))
  _ = page.read("To make every alignment hold, change:")
  edited = reader.read_design(weaver.design_file(follow_offer(edit page, design)))
  made = plan.make(edited) else panic("the change settles nothing")
  expect edited.alignments.all(alignment => model.lines_up(edited, alignment, made.marks))
}

fn halves(count: Int) -> Text { weaver.typed(count * 50_000) }

// A plain block whose range is 4 wide, and has this many halves somewhere in it.
fn mismeasured(edit rng: random.Rng, right: Int) -> Text {
  shortest = rng.between(max(right - 8, 1), right)
  typed = shortest + rng.between(0, 8)
  "block plain {halves(typed)} adjustable {halves(shortest)} to {halves(shortest + 8)}\n"
}

// The same for a range of any width, with a length that's up to 4 out.
fn loosely_mismeasured(edit rng: random.Rng, right: Int) -> Text {
  typed = rng.between(max(right - 8, 1), right + 8)
  shortest = rng.between(1, min(typed, right))
  longest = max(typed, right) + rng.below(if rng.chance(0.9) { 20 } else { 300 })
  "block plain {halves(typed)} adjustable {halves(shortest)} to {halves(longest)}\n"
}

// Two patterns of eight blocks that would line up if their plain blocks were typed rightly.
fn once_lined_up(edit rng: random.Rng, type_plain: fn(edit random.Rng, Int) -> Text) -> Design {
  // These are in halves. Each of q's babadua takes up what's left between two meetings.
  babadua = List.filled_by(4, _ => 2 * rng.between(4, 9))
  plain = List.filled_by(4, _ => rng.between(8, 18))
  met = List.filled_by(4, _ => 2 * rng.between(2, 7))
  (leader, partner) = (rng.below(3), rng.below(3))
  var p = "pattern p\n", q = "pattern q\n"
  for index in 0..4 {
    next = (index + 1) % 4
    apart = plain[index] + (babadua[index] * (2 - leader) + babadua[next] * leader) / 2
    left = apart - (met[index] * (2 - partner) + met[next] * partner) / 2
    p.add("block babadua {halves(babadua[index])}\n{type_plain(edit rng, plain[index])}")
    q.add("{type_plain(edit rng, met[index])}block babadua {halves(left)}\n")
  }

  text = "length {halves(rng.between(40, 800))}\nhem 2\n{p}{q}"
    + "strips {"p q ".repeat(rng.between(1, 12))}\n"
    + "align p babadua {Point.all[leader].name} with q plain {Point.all[partner].name}"
    + " offset {halves(rng.between(-10, 10))}"
  reader.read_design(text)
}

test "two patterns of eight blocks that once lined up can be made to again" (seed: u64) {
  var rng = random.new(seed)
  design = once_lined_up(edit rng, mismeasured)
  if plan.make(design) is none { expect_working_offer(design, 20) }
}

test "two patterns that are at most 4 out in each block get an offer, whatever their ranges" (
  seed: u64,
) {
  var rng = random.new(seed)
  design = once_lined_up(edit rng, loosely_mismeasured)
  if plan.make(design) is none { expect_working_offer(design, 20) }
}

test "one block is changed however finely another was measured" {
  (babadua, plain) = each(("3.3333", "46"), ("3", "46.3333"))
  design = reader.read_design("""
    length 120
    pattern gold
    block babadua 3.3333
    block plain 46
    pattern green
    block babadua {babadua}
    block plain 20 adjustable 10 to 50
    strips gold green
    align 1 babadua with 2 babadua
    align 2 babadua with 1 babadua
    """)
  expect advise(design) == """
    To make every alignment hold, change:
      line 7: plain in pattern green, from 20 to {plain} cm
    You would then weave 240 cm. Edit the design and run it again for the cutting marks.

    """
}

test "a cloth that lined up until one block was mistyped gets an offer" (seed: u64) {
  var rng = random.new(seed)

  // Blocks are from 1 to 100 long. Either they're all round, or they're finely measured.
  scale = if rng.chance(0.5) { 50_000 } else { 10 * rng.between(5_000, 33_333) }
  var design = weaver.scaled(model.workable_design(edit rng).0, scale)
  pattern = design.strips[rng.below(design.strips.size)]
  edit blocks = design.patterns[pattern].blocks
  for edit block in blocks {
    if rng.chance(0.5) {
      block.leeway = Leeway { shortest: block.length, longest: block.length + 500_000 }
    }
  }

  edit mistyped = blocks[rng.below(blocks.size)]
  typed = 100_000 * rng.between(1, 60)
  mistyped.leeway = Leeway {
    shortest: min(typed, mistyped.length),
    longest: max(typed, mistyped.length),
  }

  mistyped.length = typed
  if plan.make(design) is none { expect_working_offer(design, 20) }
}

test "a fine length for one block is offered, though round ones for many are given up on" (
  seed: u64,
) {
  var rng = random.new(seed)

  // Only a repeat of an eighth of p's is within reach.
  repeat = 2 * rng.between(32, 35) + 1
  design = reader.read_design("""
    length 400
    pattern p
      block a {halves(repeat)}
    pattern q
      block a 1 adjustable 1 to 1.5
      block b 1 adjustable 1 to 1.5
      block c 2
    strips {"p q ".repeat(rng.between(1, 12))}
    align p a with q a
    align p a middle with q a
    """)
  expect_working_offer(design, 2)
}

test "an offer never changes a pattern that's on hand, or outgrows the warp" (seed: u64) {
  var rng = random.new(seed)
  for _ in 0..10 {
    design = weaver.scaled(model.with_bands(model.small_design(edit rng), edit rng), 10)
    if plan.make(design) is not none { continue }
    var page = Page.new(advise(design, trial_limit: 12))
    woven = Set.of(design.on_hand.map(band => band.pattern)).keys().sorted()
    for pattern in woven.map(index => design.patterns[index]) {
      if pattern.blocks.any(block => block.leeway is not none) {
        _ = page.read("Pattern {pattern.name} is already woven, so its blocks can't change.")
      }
    }

    expect page.accept("Pattern _ is already woven, so its blocks can't change.") is none
    if page.accept("To make every alignment hold, change:") is none { continue }
    edited = follow_offer(edit page, design)
    expect woven.all(index => edited.patterns[index] == design.patterns[index])
    expect plan.make(reader.read_design(weaver.design_file(edited))) is not none
  }
}

test "a length that the warp is too short for isn't offered" {
  (warp, plain, advised) = each(
    ("132", "", "a in pattern green, from 21 to 22 cm"),
    ("131.9999", "", "No change to the adjustable blocks settles this."),
    ("131.9999", "adjustable 1 to 10", "plain in pattern green, from 10 to 3 cm"),
  )
  design = reader.read_design("""
    length 100
    warp {warp}
    pattern gold
      block a 8
    pattern green
      block a 21 adjustable 20 to 40
      block plain 10 {plain}
    strips gold green
    align 2 a with 1 a
    """)
  expect advise(design).contains(advised)
}

test "a finely measured pattern that's on no strip doesn't take the offer away" {
  file = file_for_eight([(8, 4), (7, 6), (4, 4), (5, 9)], [(8, 7), (9, 6), (6, 4), (6, 7)], "p q")
  expect advice_for("{file}pattern spare\nblock x 10.1") == advice_for(file)
}

// Adds a pattern that's on no strip, anywhere among the others, with any measures and ranges.
fn with_spare(take design: Design, edit rng: random.Rng) -> Design {
  blocks = List.filled_by(rng.between(1, 10), _ => {
    step = [10, 10_000, 50_000][rng.below(3)]
    length = step * rng.between(1, 200)
    leeway = Leeway { shortest: step, longest: length + step * rng.below(3_000) }
    Block { name: "a", length, leeway: if rng.chance(0.5) { leeway } else { none } }
  })

  at = rng.below(design.patterns.size + 1)
  design.patterns.insert(at, Pattern { name: "spare", blocks })
  for edit pattern in design.strips {
    if pattern >= at { pattern += 1 }
  }

  design
}

test "a pattern that's on no strip makes no difference to the search" (seed: u64) {
  var rng = random.new(seed)
  for _ in 0..5 {
    design = weaver.life_size(model.small_design(edit rng), edit rng)
    has_search = plan.make(design) is none and design.patterns.any(each => each.is_adjustable())
    if has_search {
      expect advise(with_spare(design, edit rng), 12) == advise(design, 12)
    }
  }
}

test "widening two ranges doesn't take the offer away" {
  file =
    file_for_eight([(9, 4), (4, 9), (6, 5), (5, 5)], [(9, 4), (9, 9), (8, 4), (8, 7)], "p q p q")
  expect advice_for(file.replace("7 to 11", "7 to 12")) == advice_for(file)
}

test "three patterns get an offer, though it needs all twelve adjustable blocks" {
  file = "length 360\nhem 2\n"
    + eight_blocks("p", [(8, 4), (7, 6), (4, 4), (5, 9)])
    + eight_blocks("q", [(8, 7), (9, 6), (6, 4), (6, 7)])
    + eight_blocks("r", [(5, 8), (4, 6), (4, 7), (7, 7)])
    + "strips p q r\nalign p babadua middle with q plain middle\n"
    + "align r babadua middle with q plain middle\n"
  expect advice_for(file) == """
    To make every alignment hold, change:
      line 5: plain in pattern p, from 4 to 6 cm
      line 7: plain in pattern p, from 6 to 4 cm
      line 9: plain in pattern p, from 4 to 6 cm
      line 11: plain in pattern p, from 9 to 7 cm
      line 14: plain in pattern q, from 7 to 5 cm
      line 16: plain in pattern q, from 6 to 4 cm
      line 18: plain in pattern q, from 4 to 3 cm
      line 20: plain in pattern q, from 7 to 6 cm
      line 23: plain in pattern r, from 8 to 9 cm
      line 25: plain in pattern r, from 6 to 5.5 cm
      line 27: plain in pattern r, from 7 to 5 cm
      line 29: plain in pattern r, from 7 to 7.5 cm
    You would then weave 1101.5 cm. Edit the design and run it again for the cutting marks.

    """
}

// A pattern whose babadua would have this point so many halves apart, if it were typed rightly.
fn spaced_pattern(edit rng: random.Rng, name: Str, gaps: [Int], point: Int) -> Text {
  babadua = gaps.map(_ => 2 * rng.between(1, 5))
  var text = "pattern {name}\n"
  for index, gap in gaps {
    plain = gap - (babadua[index] * (2 - point) + babadua[(index + 1) % gaps.size] * point) / 2
    text.add("block babadua {halves(babadua[index])}\n{mismeasured(edit rng, plain)}")
  }

  text
}

test "three patterns that once lined up can be made to again" (seed: u64) {
  var rng = random.new(seed)

  // Each pattern has the same gaps, but perhaps several times over, and begins at any of them.
  gaps = List.filled_by([1, 2, 3, 4, 4][rng.below(5)], _ => rng.between(11, 32))
  var file = "length 400\nhem 2\n", sides = List<Text>()
  for name in ["p", "q", "r"] {
    (count, first, point) = (gaps.size * rng.between(1, 4 / gaps.size), rng.below(4), rng.below(3))
    own = List.filled_by(count, index => gaps[(first + index) % gaps.size])
    file.add(spaced_pattern(edit rng, name, own, point))
    sides.push("{name} babadua {Point.all[point].name}")
  }

  for other in [0, 2] {
    (leader, partner) = if rng.chance(0.5) { (other, 1) } else { (1, other) }
    file.add("align {sides[leader]} with {sides[partner]} offset {halves(rng.between(-11, 11))}\n")
  }

  var strips = List.filled_by(rng.below(21), _ => "{["p", "q", "r"][rng.below(3)]}")
  for pair in ["p q", "q r"] { strips.insert(rng.below(strips.size + 1), pair) }
  file.add("strips {strips.join(" ")}\n")
  if rng.chance(0.3) { file.add("top {rng.between(1, 4)} plain middle\n") }
  design = reader.read_design(file)
  if solver.solve(design) is :stuck(_) { expect_working_offer(design, 20) }
}
