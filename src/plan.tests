import random
import ./model
import ./reader

test "there's a plan whenever one is possible, and its cuts line up" (seed: u64) {
  var rng = random.new(seed)
  design = model.small_design(edit rng)
  plan = make(design) else {
    expect model.all_layouts(design).is_empty()
    return
  }

  expect design.alignments.all(alignment => model.lines_up(design, alignment, plan.marks))
  starts =
    List.filled_by(plan.marks.size, strip => plan.marks[strip] % model.repeat_of(design, strip))
  expect plan.totals().woven == model.least_weaving(design, starts)
}

test "a wide design that's known to be workable gets a plan" (seed: u64) {
  var rng = random.new(seed)
  (design, starts) = model.workable_design(edit rng)
  plan = make(design) else panic("a conflict was reported, though {starts} would do")
  expect design.alignments.all(alignment => model.lines_up(design, alignment, plan.marks))

  // The model tries every order of the pieces, which is too slow for more of them.
  if plan.is_best and starts.size <= 6 {
    expect plan.totals().woven <= model.least_weaving(design, starts)
  }
}

test "the inspection refuses a missing, extra, moved or wrongly patterned piece" {
  design = reader.read_design("length 9\npattern p\nblock a 7\npattern q\nblock b 3\nstrips p q")
  var plan = make(design) else panic("nothing was asked")
  match each(0..4) {
    0 => plan.bands[0].cuts.clear()
    1 => plan.bands[0].cuts.push(plan.bands[1].cuts[0])
    2 => plan.marks[0] += 1
    else => swap(edit plan.bands[0].cuts, edit plan.bands[1].cuts)
  }

  expect not plan.has_one_piece_per_strip(design)
}

test "an alignment isn't met by leaving its block off the cloth, though that would save weaving" {
  design = reader.read_design("""
    length 10
    hem 2
    pattern p
      block plain 50
      block motif 4
    pattern q
      block motif 1
    strips p q
    align 1 motif with 2 motif
    """)

  // The motif's middle is 52 along the band, and comes at the very bottom of the cloth.
  expect make(design)?.marks is some([4_000_000, 0])
}

test "two strips of one pattern line up, though a block is far longer than the cloth" {
  design = reader.read_design("""
    length 120
    pattern gold
      block motif 20
      block plain 300
    strips gold gold
    align 1 motif with 2 motif
    align 1 plain with 2 plain
    """)
  expect make(design)?.marks is some([0, 32_000_000])
}

test "an alignment isn't met by leaving its partner off the cloth, though that would save weaving" {
  design = reader.read_design("""
    length 120
    hem 2
    pattern gold
      block plain 150
      block motif 20
    pattern green
      block plain 150
      block star 8
    strips gold green
    align 1 motif end with 2 star start
    """)

  // The star's middle is 154 along its band, and comes at the very bottom of the cloth.
  expect make(design)?.marks is some([5_200_000, 3_200_000])
}

const stocked = "length 9\npattern p\nblock a 7\nstrips p\nwarp 16\nhave p 8\nflaw 1 to 2\nhave p 3"

test "the inspection refuses a band on hand that's lost, doubled or altered" {
  design = reader.read_design(stocked)
  var plan = make(design) else panic("nothing was asked")
  match each(0..4) {
    0 => _ = plan.bands.remove(0)
    1 => plan.bands[1] = plan.bands[0]
    2 => plan.bands[0].pattern = 1
    else => if edit plan.bands[0].on_hand is some(had) { had.flaws.clear() }
  }

  expect not plan.has_her_bands(design)
}

test "the inspection refuses a piece on a flaw or off its band, and a band beyond the warp" {
  plan = make(reader.read_design(stocked)) else panic("nothing was asked")
  expect plan.bands[2].is_workable(900_000) and not plan.bands[2].is_workable(899_999)
  (from, to, is_workable) = each(
    (0, 100_000, true),
    (200_000, 800_000, true),
    (-1, 100_000, false),
    (0, 100_001, false),
    (0, 800_000, false),
    (199_999, 800_000, false),
    (200_000, 800_001, false),
  )
  band = Band { ..plan.bands[0], cuts: [cutting.Cut { strip: 0, waste: from, from, to }] }
  expect band.is_workable(1) == is_workable
}
