import ./reader

test "however wide a range is, a block is tried just within reach either way" {
  steps = each(-9..=9)
  design = reader.read_design(
    "length 400\npattern p\nblock a 60\npattern q\nblock a {60 + steps} adjustable 1 to 1000\n"
      + "strips p q\nalign p a with q a\n"
  )
  expect (propose_for_pair(design, 100_000, 800_000) is :settled(_)) == (steps.abs() <= 8)
}
