// What has to be true of any offer: it's allowed, it works when it's typed in, and on a small
// design it's made whenever it can be.
import random
import ./advice { advise }
import ./design { Block, Design, Leeway, Pattern }
import ./model
import ./page { Page, measured }
import ./plan
import ./reader
import ./weaver

// Tries the block at every length in its range that has four decimal places.
fn has_workable_length(design: Design, pattern: Size, block: Size, leeway: Leeway) -> Bool {
  for length in leeway.shortest..=leeway.longest by 10 {
    var edited = design
    edited.patterns[pattern].blocks[block].length = length
    if plan.make(edited) is not none { return true }
  }

  false
}

// Adds a pattern that's on no strip, anywhere among the others, with any measures and ranges.
fn with_spare(take design: Design, edit rng: random.Rng) -> Design {
  blocks = List.filled_by(rng.between(1, 10), _ => {
    step = [10, 10_000, 50_000][rng.below(3)]
    length = step * rng.between(1, 200)
    leeway = Leeway { shortest: step, longest: length + step * rng.below(3_000) }
    Block { name: "a", length, leeway: if rng.chance(0.5) { leeway } else { none } }
  })

  at = rng.below(design.patterns.size + 1)
  design.patterns.insert(at, Pattern { name: "spare", blocks })
  for edit pattern in design.strips {
    if pattern >= at { pattern += 1 }
  }

  design
}

test "the change as it's printed is allowed, and gives the plan that's promised" (seed: u64) {
  var rng = random.new(seed)
  for extras in model.mix(plain: 10, top: 5) {
    drawn = weaver.life_size(model.small_design(edit rng), edit rng)
    design = model.with_extras(drawn, extras, edit rng)
    if plan.make(design) is not none { continue }

    // With so few trials, some offers come from the search and some from the other methods.
    var page = Page.new(advise(design, trial_limit: 12))
    if page.accept("To make every alignment hold, change:") is none { continue }
    edited = page.follow_offer(design)
    made = plan.make(edited) else panic("the change settles nothing")
    expect edited.alignments.all(alignment => model.lines_up(edited, alignment, made.marks))
    expect model.begins_as_asked(edited, made.marks)

    promise = "You would then weave _ {design.unit}."
      + " Edit the design and run it again for the cutting marks."
    expect page.read(promise).map(measured) == [made.totals().woven]
    expect page.is_finished()
  }
}

test "an offer never changes a pattern that's on hand, or outgrows the warp" (seed: u64) {
  var rng = random.new(seed)
  for _ in 0..10 {
    design = weaver.scaled(model.with_bands(model.small_design(edit rng), edit rng), 10)
    if plan.make(design) is not none { continue }
    var page = Page.new(advise(design, trial_limit: 12))
    woven = Set.of(design.on_hand.map(band => band.pattern)).keys().sorted()
    for pattern in woven.map(index => design.patterns[index]) {
      if pattern.blocks.any(block => block.leeway is not none) {
        _ = page.read("Pattern {pattern.name} is already woven, so its blocks can't change.")
      }
    }

    expect page.accept("Pattern _ is already woven, so its blocks can't change.") is none
    if page.accept("To make every alignment hold, change:") is none { continue }
    edited = page.follow_offer(design)
    expect woven.all(index => edited.patterns[index] == design.patterns[index])
    expect plan.make(reader.read_design(weaver.design_file(edited))) is not none
  }
}

test "a length that the warp is too short for isn't offered" {
  (warp, plain, advised) = each(
    ("132", "", "a in pattern green, from 21 to 22 cm"),
    ("131.9999", "", "No change to the adjustable blocks settles this."),
    ("131.9999", "adjustable 1 to 10", "plain in pattern green, from 10 to 3 cm"),
  )
  design = reader.read_design("""
    length 100
    warp {warp}
    pattern gold
      block a 8
    pattern green
      block a 21 adjustable 20 to 40
      block plain 10 {plain}
    strips gold green
    align 2 a with 1 a
    """)
  expect advise(design).contains(advised)
}

test "an offer can be typed in, and is made just if such a change would do" {
  // Only a length of 1 lets q meet r, and p may then be too long for q.
  (shortest, typed) = (each(99_999..=100_001), each(100_001, 100_002))
  strips = each("p q r", "r q p")
  design = reader.read_design("""
    length 5
    pattern p
      block a {typed} adjustable {shortest} to {typed}
    pattern q
      block a 1.5 adjustable 1 to 1.5
    pattern r
      block a 1
    strips {strips}
    align p a with q a
    align q a with r a
    """)
  var page = Page.new(advise(design, trial_limit: 20))
  is_offered = page.accept("To make every alignment hold, change:") is not none
  expect is_offered == (shortest <= 100_000)
  if is_offered {
    edited = reader.read_design(weaver.design_file(page.follow_offer(design)))
    expect edited.patterns.map(pattern => pattern.repeat()) == ["100000", "1", "1"].map(measured)
  }
}

test "a change is offered just if some length that she could type would do" (seed: u64) {
  var rng = random.new(seed)
  for extras in model.mix(plain: 20, top: 10) {
    scale = [10, 20, 50, 100, 200][rng.below(5)]
    drawn = weaver.scaled(model.small_design(edit rng), scale)
    var design = model.with_extras(drawn, extras, edit rng)
    if plan.make(design) is not none { continue }

    // With one adjustable block, the search never has to give up.
    for edit pattern in design.patterns {
      for edit block in pattern.blocks { block.leeway = none }
    }

    pattern = rng.below(design.patterns.size)
    block = rng.below(design.patterns[pattern].blocks.size)
    leeway = Leeway { shortest: 2 * scale, longest: 6 * scale }
    design.patterns[pattern].blocks[block].leeway = leeway
    expect advise(design).starts_with("To make every alignment hold, change:")
      == has_workable_length(design, pattern, block, leeway)
  }
}

test "a change is offered though it's finer than any length that she gave" {
  // Green has to repeat twice for each of gold's repeats.
  halved = reader.read_design("""
    length 180
    pattern gold
      block a 10
      block b 30.5
    pattern green
      block a 10
      block b 10 adjustable 8 to 12
    strips gold green
    align 1 a with 2 a
    """)
  expect advise(halved).contains("b in pattern green, from 10 to 10.25 cm")

  // Green's b has to begin at the middle of gold's.
  centered = reader.read_design("""
    length 180
    pattern gold
      block a 10
      block b 10.5
      block c 19.5
    pattern green
      block a 15 adjustable 12 to 18
      block b 25 adjustable 22 to 28
    strips gold green
    align 1 a with 2 a
    align 1 b middle with 2 b
    """)
  expect advise(centered).contains("a in pattern green, from 15 to 15.25 cm")
  expect advise(centered).contains("b in pattern green, from 25 to 24.75 cm")
}

test "a pattern that's on no strip makes no difference to the search" (seed: u64) {
  var rng = random.new(seed)
  for _ in 0..5 {
    design = weaver.life_size(model.small_design(edit rng), edit rng)
    has_search = plan.make(design) is none and design.patterns.any(each => each.is_adjustable())
    if has_search {
      expect advise(with_spare(design, edit rng), 12) == advise(design, 12)
    }
  }
}
