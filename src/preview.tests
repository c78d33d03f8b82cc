import random
import ./model
import ./page { Page }
import ./reader
import ./weaver

expect [letters(0), letters(25), letters(26), letters(702)] == ["A", "Z", "AA", "AAA"]

test "shows each block where it lies, however thin, and leaves out the hems" {
  design = reader.read_design("""
    length 36
    hem 1
    pattern gold
      block motif 3
      block thread 0.25
      block plain 96.75
    strips gold gold
    """)
  lines = draw(design, [0, 9_900_000]).lines().map(each => "{each}")
  expect lines[1..8] == [
    "        1   2",
    "     0 ### #A#",
    "       ### ###",
    "     2 .B. ###",
    "  2.25 =C= ###",
    "     3 === .B.",
    "  3.25 === =C=",
  ]
  expect lines[8..40].all(each => each == "       === ===")
  expect lines[40..] == ["    36", "", "  #A# motif", "  .B. thread", "  =C= plain"]
}

test "a preview that stops early is true as far as it goes, and says so" (seed: u64) {
  var rng = random.new(seed)
  design = weaver.life_size(model.small_design(edit rng), edit rng)
  marks = design.strips.map(_ => rng.below(5 * design.length))
  row_limit = rng.between(1, 12)
  var page = Page.new(draw(design, marks, row_limit)), ends = Set<Int>()
  for strip, mark in marks {
    for laid in model.laid_blocks(design, strip, mark) {
      if 0 < laid.to < design.length { ends.add(laid.to) }
    }
  }

  bottom = ends.keys().sorted().get(row_limit - 1) else design.length
  expect page.read_preview(design, marks) == bottom
  expect page.is_finished()
}

test "a name has one letter, however each pattern capitalizes it" {
  design =
    reader.read_design("length 9\npattern p\nblock Adwen 9\npattern q\nblock adwen 9\nstrips p q")
  expect draw(design, [0, 0]).contains("  0 #A# #A#\n")
}

test "the preview tells which block each strip begins with, however many names it has" (seed: u64) {
  var rng = random.new(seed)
  count = rng.between(8, if rng.chance(0.5) { 13 } else { 60 })
  blocks = List.filled_by(count, index => "block m{index} {rng.between(1, 3)}\n").join("")
  design = reader.read_design(
    "unit {["cm", "in", "iN", "inch"][rng.below(4)]}\nlength {rng.between(1, 3 * count)}\n"
      + "hem {rng.below(3)}\npattern p\n{blocks}strips {"p ".repeat(rng.between(1, 4))}"
  )
  marks = design.strips.map(_ => 100_000 * rng.below(200))
  var page = Page.new(draw(design, marks))
  expect page.read_preview(design, marks) == design.length
  expect page.is_finished()
}
