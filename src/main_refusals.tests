// What the command says of a design that it can't read, or refuses.
import server/scenarios { CommandResult, run_command }
import ./main { with_tool }
import ./samples { five_decimal_places, stole, two_blocks }

test "a design that can't be read exits with 2" with scenarios {
  with_tool(() => {
    expect run_command("x")
      == CommandResult { exit_code: 2, stderr: "kente: \"x\": no such file or folder\n" }
    expect run_command("-", input: "\nlength")
      == CommandResult { exit_code: 2, stderr: "kente: line 2: expected a number\n" }
    expect run_command("-", input: [0xFF])
      == CommandResult { exit_code: 2, stderr: "kente: the design isn't UTF-8 text\n" }
  })
}

test "a repeat that's over 100,000 times its partner's is refused" with scenarios {
  with_tool(() => {
    for (length, repeat) in [("120", "10.0001"), ("1000000", "1000000")] {
      stderr = "kente: line 7: pattern 'p' repeats every {repeat} cm,"
        + " which is more than 100,000 times the 0.0001 cm of pattern 'q'\n"
      expect run_command("-", input: two_blocks(length, repeat, "0.0001"))
        == CommandResult { exit_code: 2, stderr }
    }
  })
}

test "exactly 100,000 times is accepted, and so is a short repeat that leads" with scenarios {
  with_tool(() => {
    for (leader, partner) in [("100000", "1"), ("1", "1000000")] {
      result = run_command("-", input: two_blocks("1", leader, partner))
      expect result.exit_code == 0 and result.stdout.contains("waste 0 = 2 cm woven")
    }
  })
}

test "a short warp, or a flaw outside its band, is refused" with scenarios {
  with_tool(() => {
    for (added, message) in [
      ("warp 153.9999", "line 11: the warp has to be at least 154 cm"),
      ("have gold 300\nflaw 290 to 300\nhave green 200\nflaw 190 to 201", "line 14: a flaw has to"),
    ] {
      result = run_command("-", input: stole(added))
      expect result.exit_code == 2 and result.stdout == "" and result.stderr.contains(message)
    }
  })
}

test "a second top, or one on a missing strip or block, is refused" with scenarios {
  with_tool(() => {
    for (added, message) in [
      ("top 1 babadua\ntop 3 babadua", "line 12: 'top' is given twice"),
      ("top 6 babadua", "line 11: there's no strip 6"),
      ("top 1 adwen", "line 11: pattern 'gold' has no block 'adwen'"),
    ] {
      expect run_command("-", input: stole(added))
        == CommandResult { exit_code: 2, stderr: "kente: {message}\n" }
    }
  })
}

test "a band's length has only four decimal places, even if a plan printed five" with scenarios {
  with_tool(() => {
    result = run_command("-", input: five_decimal_places("61.53125"))
    expect result.exit_code == 2 and result.stdout == "" and result.stderr.contains("line 8")
  })
}
