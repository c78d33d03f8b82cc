// These tests run the real main on a simulated machine.
import server/scenarios { CommandResult, run_command, start_command }

const checks = """
  length 100
  hem 2
  pattern gold
    block babadua 10
    block plain 10
  pattern unused
    block plain 5
  strips gold gold gold
  align 1 babadua with 2 plain
  align 2 babadua with 3 plain offset 0.5
  """

fn with_tool(scene: fn()) {
  scenarios.run(main, autostart: false, files: [("checks", checks)], scene)
}

test "prints the cutting marks" with scenarios {
  with_tool(() => {
    result = run_command("checks")
    expect result.exit_code == 0 and result == run_command("-", input: checks)
    expect result.stdout.starts_with("""
      Cut 3 pieces of 104 cm, including a hem of 2 cm at each end.
      Begin each pattern with its first block, and measure the marks from there.

      Pattern gold: weave 323.5 cm. It repeats every 20 cm.
         From     To  Length  Use      Begins
            0    104     104  strip 1  at babadua (repeat 1, block 1)
          104    110       6  waste
          110    214     104  strip 2  at plain (repeat 6, block 2)
          214  219.5     5.5  waste
        219.5  323.5     104  strip 3  9.5 cm into plain (repeat 11, block 2)
        pieces 300 + hems 12 + waste 11.5 = 323.5 cm woven

      In all: pieces 300 + hems 12 + waste 11.5 = 323.5 cm woven
      No other way to cut needs less weaving.
      """)
  })
}

test "a design that can't be read exits with 2" with scenarios {
  with_tool(() => {
    expect run_command("x")
      == CommandResult { exit_code: 2, stderr: "kente: \"x\": no such file or folder\n" }
    expect run_command("-", input: "\nlength")
      == CommandResult { exit_code: 2, stderr: "kente: line 2: expected a number\n" }
    expect run_command("-", input: [0xFF])
      == CommandResult { exit_code: 2, stderr: "kente: the design isn't UTF-8 text\n" }
  })
}

test "a reader that goes away ends the tool with 141" with scenarios {
  with_tool(() => {
    process = start_command("checks")
    process.close_output()
    expect process.wait_for_exit(1m) == 141
  })
}
