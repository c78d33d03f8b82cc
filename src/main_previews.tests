// How the preview begins on a whole page.
import ./main { true_page }

// Blocks that are 10 long, named m and a number.
fn motifs(first: Int, last: Int) -> Text {
  List.filled_by(last - first + 1, index => "block m{first + index} 10\n").join("")
}

// The first lines of the preview. The whole page is checked against the design.
fn preview_top(input: Str, count: Size) -> List<Text> {
  printed = true_page(input)
  lines = printed.lines()
  heading =
    lines.find_where(line => line.starts_with("The finished")) else panic("it has a preview")
  lines[heading..heading + count].map(line => "{line}")
}

test "with eleven names, a block that's cut by the top edge has a small letter" {
  expect preview_top("length 110\nhem 2\npattern p\n{motifs(1, 11)}strips p\n", 5) == [
    "The finished cloth, in cm from the top. A letter marks where a block begins.",
    "A small letter marks a block that's cut by the top edge.",
    "       1",
    "    0 #a#",
    "      ###",
  ]
}

test "a block that begins at the top edge keeps its capital, beside one that's cut" {
  input = "length 60\nhem 2\npattern p\n{motifs(1, 6)}pattern q\n{motifs(7, 12)}strips p q\n"
    + "align 1 m1 with 2 m7 middle\ntop 1 m1\n"
  expect preview_top(input, 5)[1..] == [
    "A small letter marks a block that's cut by the top edge.",
    "      1   2",
    "   0 #A# +g+",
    "     ### +++",
  ]
}

test "inches are spelled out, and ten names that show need no small letters" {
  input = "unit {each("in", "IN", "In")}\nlength 95\nhem 2\npattern p\n{motifs(1, 11)}strips p\n"
  expect preview_top(input, 3) == [
    "The finished cloth, in inches from the top. A letter marks where a block begins.",
    "      1",
    "   0 ###",
  ]
}
