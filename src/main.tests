// The command as a whole, and what's true of its answer to any design. Examples of each kind of
// answer are in the main_*.tests files, which share the helpers here.
import random
import server/scenarios { run_command, start_command }
import ./model
import ./page { expect_true_page }
import ./solver
import ./weaver

const checks = """
  length 100
  hem 2
  pattern gold
    block babadua 10
    block plain 10
  pattern unused
    block plain 5
  strips gold gold gold
  align 1 babadua with 2 plain
  align 2 babadua with 3 plain offset 0.5
  """

// Runs the real main on a simulated machine.
pub fn with_tool(scene: fn()) {
  scenarios.run(main, autostart: false, files: [("checks", checks)], scene)
}

// The page for this design file, once it has been read back and found true.
pub fn true_page(input: Str) -> Text {
  design = reader.read_design(input)
  (exit, printed) = answer(design)
  expect exit == :planned
  expect_true_page(design, printed)
  printed
}

// `marks` is all of the page that comes before the preview.
pub fn expect_marks(input: Str, marks: Str) {
  expect true_page(input).cut_text("\n\nThe finished cloth").0 == marks
}

test "prints the cutting marks" with scenarios {
  with_tool(() => {
    result = run_command("checks")
    expect result.exit_code == 0 and result == run_command("-", input: checks)
    expect result.stdout.starts_with("""
      Cut 3 pieces of 104 cm, including a hem of 2 cm at each end.
      Begin each pattern with its first block, and measure the marks from there.

      Pattern gold: weave 323.5 cm. It repeats every 20 cm.
         From     To  Length  Use      Begins
            0    104     104  strip 1  at babadua (repeat 1, block 1)
          104    110       6  waste
          110    214     104  strip 2  at plain (repeat 6, block 2)
          214  219.5     5.5  waste
        219.5  323.5     104  strip 3  9.5 cm into plain (repeat 11, block 2)
        pieces 300 + hems 12 + waste 11.5 = 323.5 cm woven

      In all: pieces 300 + hems 12 + waste 11.5 = 323.5 cm woven
      No other way to cut needs less weaving.
      """)
  })
}

test "the longest cloth of the shortest blocks gets its marks" with scenarios {
  with_tool(() => {
    result = run_command("-", input: "length 1000000\npattern p\nblock a 0.0001\nstrips p")
    expect result.exit_code == 0
    expect result.stdout.contains("0  1000000  1000000  strip 1  at a (repeat 1, block 1)")
    expect result.stdout.contains("Only the top 1 cm of 1000000 cm is drawn")
  })
}

test "a reader that goes away ends the tool with 141" with scenarios {
  with_tool(() => {
    process = start_command("checks")
    process.close_output()
    expect process.wait_for_exit(1m) == 141
  })
}

test "every design gets an answer, and a conflict only if there's no way to cut" (seed: u64) {
  var rng = random.new(seed)
  design = model.small_design(edit rng)
  is_impossible = model.all_layouts(design).is_empty()
  expect (answer(design).0 == :conflict) == is_impossible

  // With so few trials, the search gives way to the other methods. They only try typed lengths.
  if is_impossible {
    expect not advice.advise(weaver.scaled(design, 10), trial_limit: 3).is_empty()
  }
}

test "cutting by the printed page gives the cloth that was asked for" (seed: u64) with scenarios {
  var rng = random.new(seed)
  design = weaver.life_size(model.workable_design(edit rng).0, edit rng)
  with_tool(() => {
    result = run_command("-", input: weaver.design_file(design))
    expect result.exit_code == 0 and result.stderr == ""
    expect_true_page(design, result.stdout)
  })
}

// A test that runs the whole command gets only a few seeds, and this one gets many.
test "every page is true of its design" (seed: u64) {
  var rng = random.new(seed)
  for drawn in [model.small_design(edit rng), model.workable_design(edit rng).0] {
    design = weaver.life_size(drawn, edit rng)
    if solver.solve(design) is :solved(_) { expect_true_page(design, answer(design).1) }
  }
}

test "every page is true of her warp and her bands" (seed: u64) {
  var rng = random.new(seed)
  for drawn in [model.small_design(edit rng), model.workable_design(edit rng).0] {
    design = weaver.scaled(model.with_bands(drawn, edit rng), 6_250)
    made = plan.make(design, effort: 3_000) else continue
    expect_true_page(design, page_for(design, made))
  }
}

test "a cloth that can begin as she asked gets a page, and does" (seed: u64) {
  var rng = random.new(seed)
  drawn = model.workable_design(edit rng, has_top: true).0
  for each in [drawn, model.with_bands(drawn, edit rng)] {
    design = weaver.scaled(each, 6_250)
    typed = reader.read_design(weaver.design_file(design))
    made = plan.make(typed, effort: 3_000) else panic("the design is workable")
    expect_true_page(design, page_for(typed, made))
  }
}

test "the page says that no way needs less weaving just when that's known" (seed: u64) {
  var rng = random.new(seed)
  design = model.small_design(edit rng)
  made = plan.make(design) else return
  expect answer(design).1.contains("No other way to cut needs less weaving.") == made.is_best
  if made.is_best {
    least = model.all_layouts(design).map(starts => model.least_weaving(design, starts)).min()
    expect least == made.totals().woven
  }
}
