import random
import ./design { Leeway }
import ./model
import ./reader
import ./weaver

test "finds the change that trying each length in turn finds" (seed: u64) {
  var rng = random.new(seed)
  for drawn in [
    model.small_design(edit rng),
    model.workable_design(edit rng).0,
    model.with_top(model.small_design(edit rng), edit rng),
    model.workable_design(edit rng, has_top: true).0,
  ] {
    var design = weaver.scaled(drawn, 3), blocks = List<Change>()
    pattern = design.strips[rng.below(design.strips.size)]
    for block in 0..min(design.patterns[pattern].blocks.size, 2) {
      edit given = design.patterns[pattern].blocks[block]
      given.leeway = Leeway { shortest: 2, longest: 90 }
      if block == 0 { given.length = 2 * rng.between(1, 45) }
      blocks.push(Change { pattern, block, length: given.length })
    }

    if solver.solve(design) is :solved(_) { continue }
    smallest = blocks
      .flat_map(block => List.filled_by(45, index => Change { ..block, length: 2 * index + 2 }))
      .filter(change => solver.solve(changes.apply(design, [change])) is :solved(_))
      .min_by(change => changes.amount(design, [change]))
    match smallest {
      some(change) => expect propose(design, blocks, 2) == :settled([change])
      none => expect propose(design, blocks, 2) is not :settled(_)
    }
  }
}

test "there's no deadline at the very edge of what's promised" {
  long = "block a 100 adjustable 90 to 102.5\n".repeat(8)
  text = "length 1000000\npattern p\n{long}pattern q\nblock a 1\nstrips {"p q ".repeat(12)}"
  expect promises.covers_one_block(reader.read_design(text))
  expect not promises.covers_one_block(reader.read_design("{text} p"))
}

test "the widest range on the shortest blocks doesn't use up the memory" {
  design = reader.read_design("""
    length 1000000
    pattern p
      block a 0.0002 adjustable 0.0002 to 1000000
    pattern q
      block a 0.0003
    strips p q
    align p a with q a
    align q a with p a
    """)
  block = Change { pattern: 0, block: 0, length: 20 }
  expect propose(design, [block], 10) == :settled([Change { ..block, length: 30 }])
}
