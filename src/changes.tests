import ./reader

test "only an adjustable block may change, and only within its range" {
  design =
    reader.read_design("length 9\npattern p\nblock a 3\nblock b 4 adjustable 2 to 5\nstrips p")
  [fixed, adjustable] = design.patterns[0].blocks else panic("there are two blocks")
  expect not may_become(fixed, 400_000)
  expect may_become(adjustable, each(200_000, 500_000))
  expect not may_become(adjustable, each(199_999, 500_001))

  changed = apply(design, [Change { pattern: 0, block: 1, length: 500_000 }])
  expect changed.patterns[0].blocks == [fixed, Block { ..adjustable, length: 500_000 }]
}
