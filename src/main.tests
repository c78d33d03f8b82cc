// These tests run the real main on a simulated machine.
import random
import server/scenarios { CommandResult, run_command, start_command }
import ./model
import ./page { Page }
import ./solver
import ./weaver

const checks = """
  length 100
  hem 2
  pattern gold
    block babadua 10
    block plain 10
  pattern unused
    block plain 5
  strips gold gold gold
  align 1 babadua with 2 plain
  align 2 babadua with 3 plain offset 0.5
  """

fn with_tool(scene: fn()) {
  scenarios.run(main, autostart: false, files: [("checks", checks)], scene)
}

test "prints the cutting marks" with scenarios {
  with_tool(() => {
    result = run_command("checks")
    expect result.exit_code == 0 and result == run_command("-", input: checks)
    expect result.stdout.starts_with("""
      Cut 3 pieces of 104 cm, including a hem of 2 cm at each end.
      Begin each pattern with its first block, and measure the marks from there.

      Pattern gold: weave 323.5 cm. It repeats every 20 cm.
         From     To  Length  Use      Begins
            0    104     104  strip 1  at babadua (repeat 1, block 1)
          104    110       6  waste
          110    214     104  strip 2  at plain (repeat 6, block 2)
          214  219.5     5.5  waste
        219.5  323.5     104  strip 3  9.5 cm into plain (repeat 11, block 2)
        pieces 300 + hems 12 + waste 11.5 = 323.5 cm woven

      In all: pieces 300 + hems 12 + waste 11.5 = 323.5 cm woven
      No other way to cut needs less weaving.
      """)
  })
}

test "a conflict exits with 1, and the change that's offered settles it" with scenarios {
  drifting = """
    length 180
    pattern gold
      block babadua 10
      block adwen 30
    pattern green
      block babadua 10
      block plain 32 adjustable 28 to 34
    strips gold green
    align 1 babadua with 2 plain
    """
  with_tool(() => {
    stdout = """
      This alignment can't hold along the whole cloth:
        line 9: the start of every babadua on strip 1 is level with the start of some plain on strip 2
        Pattern gold repeats every 40 cm, but green every 42 cm.

      To make every alignment hold, change:
        line 7: plain in pattern green, from 32 to 30 cm
      You would then weave 370 cm. Edit the design and run it again for the cutting marks.

      """
    expect run_command("-", input: drifting) == CommandResult { exit_code: 1, stdout }
    settled = run_command("-", input: drifting.replace("plain 32", "plain 30"))
    expect settled.exit_code == 0 and settled.stdout.contains("= 370 cm woven")
    expect settled.stdout.contains("\n    0 #A# =C=\n")
  })
}

test "a design that can't be read exits with 2" with scenarios {
  with_tool(() => {
    expect run_command("x")
      == CommandResult { exit_code: 2, stderr: "kente: \"x\": no such file or folder\n" }
    expect run_command("-", input: "\nlength")
      == CommandResult { exit_code: 2, stderr: "kente: line 2: expected a number\n" }
    expect run_command("-", input: [0xFF])
      == CommandResult { exit_code: 2, stderr: "kente: the design isn't UTF-8 text\n" }
  })
}

test "a reader that goes away ends the tool with 141" with scenarios {
  with_tool(() => {
    process = start_command("checks")
    process.close_output()
    expect process.wait_for_exit(1m) == 141
  })
}

test "every design gets an answer, and a conflict only if there's no way to cut" (seed: u64) {
  var rng = random.new(seed)
  design = model.small_design(edit rng)
  is_impossible = model.all_layouts(design).is_empty()
  expect (answer(design).0 == :conflict) == is_impossible

  // With so few trials, the search gives way to the other methods. They only try typed lengths.
  if is_impossible {
    expect not advice.advise(weaver.scaled(design, 10), trial_limit: 3).is_empty()
  }
}

// Cuts by the page, and sews the pieces together.
fn expect_true_page(design: Design, printed: Str) {
  var page = Page.new(printed)
  marks = page.cut_pieces(design)
  expect design.alignments.all(alignment => model.lines_up(design, alignment, marks))
  expect model.begins_as_asked(design, marks)
  expect page.read_preview(design, marks) == design.length
  expect page.is_finished()
}

test "cutting by the printed page gives the cloth that was asked for" (seed: u64) with scenarios {
  var rng = random.new(seed)
  design = weaver.life_size(model.workable_design(edit rng).0, edit rng)
  with_tool(() => {
    result = run_command("-", input: weaver.design_file(design))
    expect result.exit_code == 0 and result.stderr == ""
    expect_true_page(design, result.stdout)
  })
}

// A test that runs the whole command gets only a few seeds, and this one gets many.
test "every page is true of its design" (seed: u64) {
  var rng = random.new(seed)
  for drawn in [model.small_design(edit rng), model.workable_design(edit rng).0] {
    design = weaver.life_size(drawn, edit rng)
    if solver.solve(design) is :solved(_) { expect_true_page(design, answer(design).1) }
  }
}

test "the page says that no way needs less weaving just when that's known" (seed: u64) {
  var rng = random.new(seed)
  design = model.small_design(edit rng)
  made = plan.make(design) else return
  expect answer(design).1.contains("No other way to cut needs less weaving.") == made.is_least
  if made.is_least {
    least = model.all_layouts(design).map(starts => model.least_weaving(design, starts)).min()
    expect least == made.totals().woven
  }
}

test "the longest cloth of the shortest blocks gets its marks" with scenarios {
  with_tool(() => {
    result = run_command("-", input: "length 1000000\npattern p\nblock a 0.0001\nstrips p")
    expect result.exit_code == 0
    expect result.stdout.contains("0  1000000  1000000  strip 1  at a (repeat 1, block 1)")
    expect result.stdout.contains("Only the top 1 cm of 1000000 cm is drawn")
  })
}

// Line 7 aligns a pattern of one block with another.
fn two_blocks(length: Str, leader: Str, partner: Str) -> Text {
  "length {length}\npattern p\nblock a {leader}\npattern q\nblock b {partner}\n"
    + "strips p q\nalign p a with q b\n"
}

test "a repeat that's over 100,000 times its partner's is refused" with scenarios {
  with_tool(() => {
    for (length, repeat) in [("120", "10.0001"), ("1000000", "1000000")] {
      stderr = "kente: line 7: pattern 'p' repeats every {repeat} cm,"
        + " which is more than 100,000 times the 0.0001 cm of pattern 'q'\n"
      expect run_command("-", input: two_blocks(length, repeat, "0.0001"))
        == CommandResult { exit_code: 2, stderr }
    }
  })
}

test "a length that would be refused isn't offered" with scenarios {
  with_tool(() => {
    // A length of 1 would line up too, and is rounder.
    stdout = """
      This alignment can't hold along the whole cloth:
        line 7: the start of every a on strip 1 is level with the start of some b on strip 2
        Pattern p repeats every 100001 cm, but q every 1.5 cm.

      To make every alignment hold, change:
        line 5: b in pattern q, from 1.5 to 1.375 cm
      You would then weave 800000 cm. Edit the design and run it again for the cutting marks.

      """
    expect run_command("-", input: two_blocks("400000", "100001", "1.5 adjustable 1 to 1.5"))
      == CommandResult { exit_code: 1, stdout }
  })
}

test "exactly 100,000 times is accepted, and so is a short repeat that leads" with scenarios {
  with_tool(() => {
    for (leader, partner) in [("100000", "1"), ("1", "1000000")] {
      result = run_command("-", input: two_blocks("1", leader, partner))
      expect result.exit_code == 0 and result.stdout.contains("waste 0 = 2 cm woven")
    }
  })
}

// Line 10 is the alignment, so that what's added begins at line 11.
fn stole(added: Str, nkyimkyim: Str = "20", strips: Str = "gold green gold green gold") -> Text {
  """
    length 120
    hem 2
    pattern gold
    block babadua 10
    block nkyimkyim {nkyimkyim}
    pattern green
    block babadua 10
    block adwen 20 adjustable 18 to 24
    strips {strips}
    align gold babadua middle with green adwen middle
    {added}
    """
}

const woven_conflict = """
  This alignment can't hold along the whole cloth:
    line 10: the middle of every babadua on strip 1 is level with the middle of some adwen on strip 2
    Pattern gold repeats every 32 cm, but green every 30 cm.
    The same goes for strips 2-3, 3-4, 4-5.

  Pattern green is already woven, so its blocks can't change.
  """

test "a woven pattern is named once, and only if it had an adjustable block" with scenarios {
  with_tool(() => {
    input = stole("have green 300\nhave gold 200\nhave green 50", nkyimkyim: "22")
    stdout = """
      {woven_conflict}
      No block is adjustable. To allow a change, write it as 'block plain 10 adjustable 8 to 12'.

      """
    expect run_command("-", input: input) == CommandResult { exit_code: 1, stdout }
  })
}

test "every page is true of her warp and her bands" (seed: u64) {
  var rng = random.new(seed)
  for drawn in [model.small_design(edit rng), model.workable_design(edit rng).0] {
    design = weaver.scaled(model.with_bands(drawn, edit rng), 6_250)
    made = plan.make(design, effort: 3_000) else continue
    expect_true_page(design, page_for(design, made))
  }
}

// The preview that follows is checked against the marks.
fn expect_marks(input: Str, marks: Str) {
  design = reader.read_design(input)
  (exit, printed) = answer(design)
  expect exit == :planned and printed.cut_text("\n\nThe finished cloth").0 == marks
  expect_true_page(design, printed)
}

test "a warp that's too short for one band gives two" {
  input = stole("warp 289")
  expect_marks(input, """
    Cut 5 pieces of 124 cm, including a hem of 2 cm at each end.
    Begin each new band with its first block. Measure marks from their band's beginning.

    Pattern gold, band 1: weave 274 cm. It repeats every 30 cm.
      From   To  Length  Use      Begins
         0  124     124  strip 1  at babadua (repeat 1, block 1)
       124  150      26  waste
       150  274     124  strip 3  at babadua (repeat 6, block 1)
      pieces 240 + hems 8 + waste 26 = 274 cm woven

    Pattern gold, band 2: weave 124 cm. It repeats every 30 cm.
      From   To  Length  Use      Begins
         0  124     124  strip 5  at babadua (repeat 1, block 1)
      pieces 120 + hems 4 + waste 0 = 124 cm woven

    Pattern green, band 1: weave 289 cm. It repeats every 30 cm.
      From   To  Length  Use      Begins
         0   15      15  waste
        15  139     124  strip 2  5 cm into adwen (repeat 1, block 2)
       139  165      26  waste
       165  289     124  strip 4  5 cm into adwen (repeat 6, block 2)
      pieces 240 + hems 8 + waste 41 = 289 cm woven

    In all: pieces 600 + hems 20 + waste 67 = 687 cm woven
    This is the best way to cut.
    """)
}

test "the cloth's top moves to suit a band on hand" {
  input = stole("have gold 274 from 7", strips: "gold green gold")
  expect_marks(input, """
    Cut 3 pieces of 124 cm, including a hem of 2 cm at each end.
    Begin each new band with its first block. Measure marks from their band's beginning.

    Pattern gold, band 1: 274 cm on hand (line 11). It repeats every 30 cm.
      From   To  Length  Use      Begins
         0  124     124  strip 1  7 cm into babadua (repeat 1, block 1)
       124  150      26  waste
       150  274     124  strip 3  7 cm into babadua (repeat 6, block 1)
      pieces 240 + hems 8 + waste 26 + left 0 = 274 cm on hand

    Pattern green, band 1: weave 146 cm. It repeats every 30 cm.
      From   To  Length  Use      Begins
         0   22      22  waste
        22  146     124  strip 2  12 cm into adwen (repeat 1, block 2)
      pieces 120 + hems 4 + waste 22 = 146 cm woven

    In all: pieces 360 + hems 12 + waste 48 + left 0 = 274 cm on hand + 146 cm woven
    This is the best way to cut.
    """)
}

test "flaws are skipped, and a band that's too short is left whole" {
  input = stole("""
    warp 154
    have gold 460
    flaw 124 to 126
    flaw 170 to 185
    flaw 175 to 180
    have green 100
    have green 150 from 12.5
    """)
  expect_marks(input, """
    Cut 5 pieces of 124 cm, including a hem of 2 cm at each end.
    Begin each new band with its first block. Measure marks from their band's beginning.

    Pattern gold, band 1: 460 cm on hand (line 12). It repeats every 30 cm.
      From   To  Length  Use      Begins
         0  124     124  strip 1  at babadua (repeat 1, block 1)
       124  210      86  waste
       210  334     124  strip 3  at babadua (repeat 8, block 1)
       334  460     126  left
      pieces 240 + hems 8 + waste 86 + left 126 = 460 cm on hand

    Pattern gold, band 2: weave 124 cm. It repeats every 30 cm.
      From   To  Length  Use      Begins
         0  124     124  strip 5  at babadua (repeat 1, block 1)
      pieces 120 + hems 4 + waste 0 = 124 cm woven

    Pattern green, band 1: 100 cm on hand (line 16). It repeats every 30 cm.
      From   To  Length  Use   Begins
         0  100     100  left
      pieces 0 + hems 0 + waste 0 + left 100 = 100 cm on hand

    Pattern green, band 2: 150 cm on hand (line 17). It repeats every 30 cm.
       From     To  Length  Use      Begins
          0    2.5     2.5  waste
        2.5  126.5     124  strip 2  5 cm into adwen (repeat 1, block 2)
      126.5    150    23.5  left
      pieces 120 + hems 4 + waste 2.5 + left 23.5 = 150 cm on hand

    Pattern green, band 3: weave 139 cm. It repeats every 30 cm.
      From   To  Length  Use      Begins
         0   15      15  waste
        15  139     124  strip 4  5 cm into adwen (repeat 1, block 2)
      pieces 120 + hems 4 + waste 15 = 139 cm woven

    In all: pieces 600 + hems 20 + waste 103.5 + left 249.5 = 710 cm on hand + 263 cm woven
    This is the best way to cut.
    """)
}

test "with enough on hand, as little of it as possible is used" {
  input = """
    length 100
    hem 2
    pattern gold
    block babadua 8
    block adwen 12
    block plain 20
    strips gold gold gold gold
    align gold babadua with gold babadua offset 9
    have gold 1000 from 3
    have gold 230 from 21
    """
  expect_marks(input, """
    Cut 4 pieces of 104 cm, including a hem of 2 cm at each end.
    Begin each new band with its first block. Measure marks from their band's beginning.

    Pattern gold, band 1: 1000 cm on hand (line 9). It repeats every 40 cm.
      From    To  Length  Use      Begins
         0   104     104  strip 4  3 cm into babadua (repeat 1, block 1)
       104   107       3  waste
       107   211     104  strip 1  10 cm into plain (repeat 3, block 3)
       211  1000     789  left
      pieces 200 + hems 8 + waste 3 + left 789 = 1000 cm on hand

    Pattern gold, band 2: 230 cm on hand (line 10). It repeats every 40 cm.
      From   To  Length  Use      Begins
         0  104     104  strip 2  1 cm into plain (repeat 1, block 3)
       104  111       7  waste
       111  215     104  strip 3  4 cm into adwen (repeat 4, block 2)
       215  230      15  left
      pieces 200 + hems 8 + waste 7 + left 15 = 230 cm on hand

    In all: pieces 400 + hems 16 + waste 10 + left 804 = 1230 cm on hand + 0 cm woven
    This is the best way to cut.
    """)
}

test "an offer leaves a woven pattern alone, and counts only new bands" with scenarios {
  with_tool(() => {
    input = stole("have green 300", nkyimkyim: "22 adjustable 19 to 23")
    stdout = """
      {woven_conflict}
      To make every alignment hold, change:
        line 5: nkyimkyim in pattern gold, from 22 to 20 cm
      You would then weave 424 cm. Edit the design and run it again for the cutting marks.

      """
    expect run_command("-", input: input) == CommandResult { exit_code: 1, stdout }
  })
}

test "a short warp, or a flaw outside its band, is refused" with scenarios {
  with_tool(() => {
    for (added, message) in [
      ("warp 153.9999", "line 11: the warp has to be at least 154 cm"),
      ("have gold 300\nflaw 290 to 300\nhave green 200\nflaw 190 to 201", "line 14: a flaw has to"),
    ] {
      result = run_command("-", input: stole(added))
      expect result.exit_code == 2 and result.stdout == "" and result.stderr.contains(message)
    }
  })
}

test "a cloth that can begin as she asked gets a page, and does" (seed: u64) {
  var rng = random.new(seed)
  drawn = model.workable_design(edit rng, has_top: true).0
  for each in [drawn, model.with_bands(drawn, edit rng)] {
    design = weaver.scaled(each, 6_250)
    typed = reader.read_design(weaver.design_file(design))
    made = plan.make(typed, effort: 3_000) else panic("the design is workable")
    expect_true_page(design, page_for(typed, made))
  }
}

test "the stole begins on a whole block, though that wastes most of a repeat" {
  input = stole("top 1 babadua")
  expect_marks(input, """
    Cut 5 pieces of 124 cm, including a hem of 2 cm at each end.
    Begin each pattern with its first block, and measure the marks from there.

    Pattern gold: weave 452 cm. It repeats every 30 cm.
      From   To  Length  Use      Begins
         0   28      28  waste
        28  152     124  strip 1  18 cm into nkyimkyim (repeat 1, block 2)
       152  178      26  waste
       178  302     124  strip 3  18 cm into nkyimkyim (repeat 6, block 2)
       302  328      26  waste
       328  452     124  strip 5  18 cm into nkyimkyim (repeat 11, block 2)
      pieces 360 + hems 12 + waste 80 = 452 cm woven

    Pattern green: weave 287 cm. It repeats every 30 cm.
      From   To  Length  Use      Begins
         0   13      13  waste
        13  137     124  strip 2  3 cm into adwen (repeat 1, block 2)
       137  163      26  waste
       163  287     124  strip 4  3 cm into adwen (repeat 6, block 2)
      pieces 240 + hems 8 + waste 39 = 287 cm woven

    In all: pieces 600 + hems 20 + waste 119 = 739 cm woven
    No other way to cut needs less weaving.
    """)
}

test "the top may come first, and name the middle of a block on any strip" {
  input = "TOP 4 Adwen middle\n{stole("")}"
  expect_marks(input, """
    Cut 5 pieces of 124 cm, including a hem of 2 cm at each end.
    Begin each pattern with its first block, and measure the marks from there.

    Pattern gold: weave 427 cm. It repeats every 30 cm.
      From   To  Length  Use      Begins
         0    3       3  waste
         3  127     124  strip 1  3 cm into babadua (repeat 1, block 1)
       127  153      26  waste
       153  277     124  strip 3  3 cm into babadua (repeat 6, block 1)
       277  303      26  waste
       303  427     124  strip 5  3 cm into babadua (repeat 11, block 1)
      pieces 360 + hems 12 + waste 55 = 427 cm woven

    Pattern green: weave 292 cm. It repeats every 30 cm.
      From   To  Length  Use      Begins
         0   18      18  waste
        18  142     124  strip 2  8 cm into adwen (repeat 1, block 2)
       142  168      26  waste
       168  292     124  strip 4  8 cm into adwen (repeat 6, block 2)
      pieces 240 + hems 8 + waste 44 = 292 cm woven

    In all: pieces 600 + hems 20 + waste 99 = 719 cm woven
    No other way to cut needs less weaving.
    """)
}

test "of two blocks with the top's name, the one that saves weaving is taken" {
  input = """
    length 100
    hem 2
    pattern red
    block babadua 6
    block adwen 10
    block babadua 6
    block plain 18
    strips red red red
    align red adwen middle with red plain middle
    top 1 babadua
    """
  expect_marks(input, """
    Cut 3 pieces of 104 cm, including a hem of 2 cm at each end.
    Begin each pattern with its first block, and measure the marks from there.

    Pattern red: weave 378 cm. It repeats every 40 cm.
      From   To  Length  Use      Begins
         0   14      14  waste
        14  118     104  strip 1  8 cm into adwen (repeat 1, block 2)
       118  134      16  waste
       134  238     104  strip 3  8 cm into adwen (repeat 4, block 2)
       238  274      36  waste
       274  378     104  strip 2  12 cm into plain (repeat 7, block 4)
      pieces 300 + hems 12 + waste 66 = 378 cm woven

    In all: pieces 300 + hems 12 + waste 66 = 378 cm woven
    No other way to cut needs less weaving.
    """)
}

test "the top holds with a warp, a band on hand and a flaw" {
  input = stole("warp 289\nhave gold 460\nflaw 170 to 185\ntop 3 nkyimkyim")
  expect_marks(input, """
    Cut 5 pieces of 124 cm, including a hem of 2 cm at each end.
    Begin each new band with its first block. Measure marks from their band's beginning.

    Pattern gold, band 1: 460 cm on hand (line 12). It repeats every 30 cm.
      From   To  Length  Use      Begins
         0    8       8  waste
         8  132     124  strip 1  8 cm into babadua (repeat 1, block 1)
       132  188      56  waste
       188  312     124  strip 3  8 cm into babadua (repeat 7, block 1)
       312  460     148  left
      pieces 240 + hems 8 + waste 64 + left 148 = 460 cm on hand

    Pattern gold, band 2: weave 132 cm. It repeats every 30 cm.
      From   To  Length  Use      Begins
         0    8       8  waste
         8  132     124  strip 5  8 cm into babadua (repeat 1, block 1)
      pieces 120 + hems 4 + waste 8 = 132 cm woven

    Pattern green, band 1: weave 147 cm. It repeats every 30 cm.
      From   To  Length  Use      Begins
         0   23      23  waste
        23  147     124  strip 2  13 cm into adwen (repeat 1, block 2)
      pieces 120 + hems 4 + waste 23 = 147 cm woven

    Pattern green, band 2: weave 147 cm. It repeats every 30 cm.
      From   To  Length  Use      Begins
         0   23      23  waste
        23  147     124  strip 4  13 cm into adwen (repeat 1, block 2)
      pieces 120 + hems 4 + waste 23 = 147 cm woven

    In all: pieces 600 + hems 20 + waste 118 + left 148 = 460 cm on hand + 426 cm woven
    This is the best way to cut.
    """)
}

test "the cloth may begin where a block ends" {
  input = """
    length 60
    pattern gold
    block babadua 10
    block nkyimkyim 20
    strips gold
    top 1 babadua end
    """
  expect_marks(input, """
    Cut 1 piece of 60 cm.
    Begin each pattern with its first block, and measure the marks from there.

    Pattern gold: weave 70 cm. It repeats every 30 cm.
      From  To  Length  Use      Begins
         0  10      10  waste
        10  70      60  strip 1  at nkyimkyim (repeat 1, block 2)
      pieces 60 + hems 0 + waste 10 = 70 cm woven

    In all: pieces 60 + hems 0 + waste 10 = 70 cm woven
    No other way to cut needs less weaving.
    """)
}

test "a second top, or one on a missing strip or block, is refused" with scenarios {
  with_tool(() => {
    for (added, message) in [
      ("top 1 babadua\ntop 3 babadua", "line 12: 'top' is given twice"),
      ("top 6 babadua", "line 11: there's no strip 6"),
      ("top 1 adwen", "line 11: pattern 'gold' has no block 'adwen'"),
    ] {
      expect run_command("-", input: stole(added))
        == CommandResult { exit_code: 2, stderr: "kente: {message}\n" }
    }
  })
}

test "a top that the alignments rule out is a conflict, which the offer settles" with scenarios {
  // Without its top, this cloth is cut so as to show just one babadua.
  input = """
    length 45
    pattern gold
      block babadua 10
      block adwen 20
    pattern green
      block plain 31 adjustable 28 to 34
    strips gold green
    align 1 babadua with 2 plain
    top 1 babadua
    """
  with_tool(() => {
    stdout = """
      These alignments can't hold together:
        line 8: the start of every babadua on strip 1 is level with the start of some plain on strip 2
        line 9: the start of some babadua on strip 1 is level with the top of the cloth

      To make every alignment hold, change:
        line 6: plain in pattern green, from 31 to 30 cm
      You would then weave 90 cm. Edit the design and run it again for the cutting marks.

      """
    expect run_command("-", input: input) == CommandResult { exit_code: 1, stdout }
    expect run_command("-", input: input.replace("top 1 babadua", "")).exit_code == 0
    settled = input.replace("plain 31", "plain 30")
    expect_true_page(reader.read_design(settled), run_command("-", input: settled).stdout)
  })
}

test "a strip that needn't line up is cut between two that must" {
  input = "length 41\nhem 2\npattern p\nblock a 6\nblock b 10\nstrips p p p\nalign 2 a with 3 b\n"
  expect_marks(input, """
    Cut 3 pieces of 45 cm, including a hem of 2 cm at each end.
    Begin each pattern with its first block, and measure the marks from there.

    Pattern p: weave 135 cm. It repeats every 16 cm.
      From   To  Length  Use      Begins
         0   45      45  strip 3  at a (repeat 1, block 1)
        45   90      45  strip 1  7 cm into b (repeat 3, block 2)
        90  135      45  strip 2  4 cm into b (repeat 6, block 2)
      pieces 123 + hems 12 + waste 0 = 135 cm woven

    In all: pieces 123 + hems 12 + waste 0 = 135 cm woven
    No other way to cut needs less weaving.
    """)
}

// Blocks that are 10 long, named m and a number.
fn motifs(first: Int, last: Int) -> Text {
  List.filled_by(last - first + 1, index => "block m{first + index} 10\n").join("")
}

// The first lines of the preview. The whole page is checked against the design.
fn preview_top(input: Str, count: Size) -> List<Text> {
  design = reader.read_design(input)
  printed = answer(design).1
  expect_true_page(design, printed)
  lines = printed.lines()
  heading =
    lines.find_where(line => line.starts_with("The finished")) else panic("it has a preview")
  lines[heading..heading + count].map(line => "{line}")
}

test "with eleven names, a block that's cut by the top edge has a small letter" {
  expect preview_top("length 110\nhem 2\npattern p\n{motifs(1, 11)}strips p\n", 5) == [
    "The finished cloth, in cm from the top. A letter marks where a block begins.",
    "A small letter marks a block that's cut by the top edge.",
    "       1",
    "    0 #a#",
    "      ###",
  ]
}

test "a block that begins at the top edge keeps its capital, beside one that's cut" {
  input = "length 60\nhem 2\npattern p\n{motifs(1, 6)}pattern q\n{motifs(7, 12)}strips p q\n"
    + "align 1 m1 with 2 m7 middle\ntop 1 m1\n"
  expect preview_top(input, 5)[1..] == [
    "A small letter marks a block that's cut by the top edge.",
    "      1   2",
    "   0 #A# +g+",
    "     ### +++",
  ]
}

test "inches are spelled out, and ten names that show need no small letters" {
  input = "unit {each("in", "IN", "In")}\nlength 95\nhem 2\npattern p\n{motifs(1, 11)}strips p\n"
  expect preview_top(input, 3) == [
    "The finished cloth, in inches from the top. A letter marks where a block begins.",
    "      1",
    "   0 ###",
  ]
}
