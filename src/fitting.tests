import ./reader
import ./repair
import ./solver

// A pattern of blocks b0, b1 and so on, which may each change by `leeway`.
fn pattern(name: Str, sizes: [Int], leeway: Int) -> Text {
  var text = "pattern {name}\n"
  for index, size in sizes {
    text.add("block b{index} {size} adjustable {size - leeway} to {size + leeway}\n")
  }

  text
}

// The equations settle it, and theirs is the offer when the search has too few trials.
fn is_settled(text: Str) -> Bool {
  design = reader.read_design("length 360\nhem 2\n{text}")
  step = repair.steps_for(design)[0]
  repair.settle(design, step, 100) is :settled(found)
    and repair.attempt(:fitting, design, step, 100) == :settled(found)
    and solver.solve(changes.apply(design, found)) is :solved(_)
}

test "a large drift is shared among many blocks" {
  patterns = pattern("gold", [10; 6], 1) + pattern("green", [11, 12, 11, 12, 11, 12], 1)
  expect is_settled("{patterns}strips gold green gold\nalign gold b0 with green b0")
}

test "every block of one pattern is brought level with another's" {
  var text =
    pattern("gold", [10, 12, 9, 14, 8, 11], 3) + pattern("green", [12, 10, 11, 11, 10, 9], 3)
  point = each(Point.all).name
  for index in 0..6 {
    text.add("align gold b{index} {point} with green b{index} {point} offset 1\n")
  }

  expect is_settled("{text}strips gold green gold")
}

test "a pattern that can't change sets the repeat of all the others" {
  var text = pattern("p0", [10, 10, 20], 0)
  for index in 1..5 {
    text.add(pattern("p{index}", [10, 10, 20 + index], 5))
    text.add("align p{index - 1} b0 with p{index} b1\n")
  }

  expect is_settled("{text}strips p0 p1 p2 p3 p4")
}

test "a wide range and a long offset don't overflow the equations" {
  design = reader.read_design("""
    length 10000
    pattern p
      block a 0.0031
    pattern q
      block a 0.002 adjustable 0.002 to 1000000
    strips p q
    align 1 a with 2 a offset 1000000
    align 1 a with 2 a
    """)
  expect propose(design, 10, Budget.new(100)) == :gave_up
}
