import ./reader

expect [letters(0), letters(25), letters(26), letters(702)] == ["A", "Z", "AA", "AAA"]

test "shows each block where it lies, however thin, and leaves out the hems" {
  design = reader.read_design("""
    length 36
    hem 1
    pattern gold
      block motif 3
      block thread 0.25
      block plain 96.75
    strips gold gold
    """)
  lines = draw(design, [0, 9_900_000]).lines().map(each => "{each}")
  expect lines[1..8] == [
    "        1   2",
    "     0 ### #A#",
    "       ### ###",
    "     2 .B. ###",
    "  2.25 =C= ###",
    "     3 === .B.",
    "  3.25 === =C=",
  ]
  expect lines[8..40].all(each => each == "       === ===")
  expect lines[40..] == ["    36", "", "  #A# motif", "  .B. thread", "  =C= plain"]
}
