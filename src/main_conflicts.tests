// What the command prints for a conflict, word for word.
import server/scenarios { CommandResult, run_command }
import ./main { with_tool }
import ./page { expect_true_page }
import ./reader
import ./samples { stole, two_blocks }

const woven_conflict = """
  This alignment can't hold along the whole cloth:
    line 10: the middle of every babadua on strip 1 is level with the middle of some adwen on strip 2
    Pattern gold repeats every 32 cm, but green every 30 cm.
    The same goes for strips 2-3, 3-4, 4-5.

  Pattern green is already woven, so its blocks can't change.
  """

test "a conflict exits with 1, and the change that's offered settles it" with scenarios {
  drifting = """
    length 180
    pattern gold
      block babadua 10
      block adwen 30
    pattern green
      block babadua 10
      block plain 32 adjustable 28 to 34
    strips gold green
    align 1 babadua with 2 plain
    """
  with_tool(() => {
    stdout = """
      This alignment can't hold along the whole cloth:
        line 9: the start of every babadua on strip 1 is level with the start of some plain on strip 2
        Pattern gold repeats every 40 cm, but green every 42 cm.

      To make every alignment hold, change:
        line 7: plain in pattern green, from 32 to 30 cm
      You would then weave 370 cm. Edit the design and run it again for the cutting marks.

      """
    expect run_command("-", input: drifting) == CommandResult { exit_code: 1, stdout }
    settled = run_command("-", input: drifting.replace("plain 32", "plain 30"))
    expect settled.exit_code == 0 and settled.stdout.contains("= 370 cm woven")
    expect settled.stdout.contains("\n    0 #A# =C=\n")
  })
}

test "a top that the alignments rule out is a conflict, which the offer settles" with scenarios {
  // Without its top, this cloth is cut so as to show just one babadua.
  input = """
    length 45
    pattern gold
      block babadua 10
      block adwen 20
    pattern green
      block plain 31 adjustable 28 to 34
    strips gold green
    align 1 babadua with 2 plain
    top 1 babadua
    """
  with_tool(() => {
    stdout = """
      These alignments can't hold together:
        line 8: the start of every babadua on strip 1 is level with the start of some plain on strip 2
        line 9: the start of some babadua on strip 1 is level with the top of the cloth

      To make every alignment hold, change:
        line 6: plain in pattern green, from 31 to 30 cm
      You would then weave 90 cm. Edit the design and run it again for the cutting marks.

      """
    expect run_command("-", input: input) == CommandResult { exit_code: 1, stdout }
    expect run_command("-", input: input.replace("top 1 babadua", "")).exit_code == 0
    settled = input.replace("plain 31", "plain 30")
    expect_true_page(reader.read_design(settled), run_command("-", input: settled).stdout)
  })
}

test "a length that would be refused isn't offered" with scenarios {
  with_tool(() => {
    // A length of 1 would line up too, and is rounder.
    stdout = """
      This alignment can't hold along the whole cloth:
        line 7: the start of every a on strip 1 is level with the start of some b on strip 2
        Pattern p repeats every 100001 cm, but q every 1.5 cm.

      To make every alignment hold, change:
        line 5: b in pattern q, from 1.5 to 1.375 cm
      You would then weave 800000 cm. Edit the design and run it again for the cutting marks.

      """
    expect run_command("-", input: two_blocks("400000", "100001", "1.5 adjustable 1 to 1.5"))
      == CommandResult { exit_code: 1, stdout }
  })
}

test "a woven pattern is named once, and only if it had an adjustable block" with scenarios {
  with_tool(() => {
    input = stole("have green 300\nhave gold 200\nhave green 50", nkyimkyim: "22")
    stdout = """
      {woven_conflict}
      No block is adjustable. To allow a change, write it as 'block plain 10 adjustable 8 to 12'.

      """
    expect run_command("-", input: input) == CommandResult { exit_code: 1, stdout }
  })
}

test "an offer leaves a woven pattern alone, and counts only new bands" with scenarios {
  with_tool(() => {
    input = stole("have green 300", nkyimkyim: "22 adjustable 19 to 23")
    stdout = """
      {woven_conflict}
      To make every alignment hold, change:
        line 5: nkyimkyim in pattern gold, from 22 to 20 cm
      You would then weave 424 cm. Edit the design and run it again for the cutting marks.

      """
    expect run_command("-", input: input) == CommandResult { exit_code: 1, stdout }
  })
}

test "if only a spare pattern is adjustable, no change settles the conflict" with scenarios {
  input = """
    length 120
    pattern gold
    block babadua 10
    block plain 20
    pattern green
    block babadua 10
    block plain 21
    pattern spare
    block plain 10 adjustable 8 to 12
    strips gold green
    align 1 babadua with 2 babadua
    """
  with_tool(() => {
    stdout = """
      This alignment can't hold along the whole cloth:
        line 11: the start of every babadua on strip 1 is level with the start of some babadua on strip 2
        Pattern gold repeats every 30 cm, but green every 31 cm.

      No change to the adjustable blocks settles this.
      Widen their ranges, make another block adjustable, or drop an alignment.

      """
    expect run_command("-", input: input) == CommandResult { exit_code: 1, stdout }
  })
}

test "an offset that's too long for the cloth is a conflict" with scenarios {
  input = """
    length 50
    pattern gold
    block babadua 10
    block plain 20
    strips gold gold
    align 1 babadua with 2 babadua offset -60
    """
  with_tool(() => {
    stdout = """
      This alignment can't hold along the whole cloth:
        line 6: the start of every babadua on strip 1 is 60 cm below the start of some babadua on strip 2
        The cloth is too short to show both blocks that far apart.

      No block is adjustable. To allow a change, write it as 'block plain 10 adjustable 8 to 12'.

      """
    expect run_command("-", input: input) == CommandResult { exit_code: 1, stdout }
  })
}

test "a finely measured spare pattern has no part in the offer" with scenarios {
  input = """
    length 45
    pattern spare
    block plain 10.1 adjustable 8 to 12
    pattern gold
    block babadua 10
    block adwen 20
    pattern green
    block plain 32 adjustable 28 to 34
    strips gold green
    align 1 babadua with 2 plain
    top 1 babadua
    """
  with_tool(() => {
    stdout = """
      These alignments can't hold together:
        line 10: the start of every babadua on strip 1 is level with the start of some plain on strip 2
        line 11: the start of some babadua on strip 1 is level with the top of the cloth

      To make every alignment hold, change:
        line 8: plain in pattern green, from 32 to 30 cm
      You would then weave 90 cm. Edit the design and run it again for the cutting marks.

      """
    expect run_command("-", input: input) == CommandResult { exit_code: 1, stdout }
  })
}
