import random
import ./design { Block, Pattern, Place, Point }
import ./model
import ./reader

// Follows the links from each start of the first strip.
fn linked_layouts(design: Design) -> List<List<Int>> {
  :solved(seams) = solve(design) else return []
  var layouts: List<List<Int>> = [[]]
  for strip in 0..design.strips.size {
    layouts = layouts.flat_map(layout => {
      starts = if strip > 0 and seams[strip - 1] is :tied(links) {
        left = layout[strip - 1]
        links
          .filter(link => link.starts.any(span => span.from <= left < span.to))
          .map(link => left + link.shift)
      } else {
        List.filled_by(model.repeat_of(design, strip), start => Int(start))
      }

      starts.map(start => layout + [start])
    })
  }

  layouts
}

fn expect_agreement(edit rng: random.Rng) {
  design = model.small_design(edit rng)
  expected = model.all_layouts(design)
  expect linked_layouts(design).sorted() == expected
  expect (solve(design) is :stuck(_)) == expected.is_empty()
}

test "finds exactly the layouts that trying every start finds" (seed: u64) {
  var rng = random.new(seed)
  for _ in 0..5 { expect_agreement(edit rng) }
}

test "the first leader on the cloth may be in the second repeat" {
  var rng = random.new(12659999177657749960)
  expect_agreement(edit rng)
}

test "a leader that meets every partner once may still miss on its next turn" {
  partners = each(1..5)
  file = "pattern p\nblock a 1\npattern q\n{"block a 1\n".repeat(partners)}block b 1\n"
    + "strips p q\nalign 1 a with 2 a\n"
  expect solve(reader.read_design("{file}length {partners}")) is :solved(_)
  expect solve(reader.read_design("{file}length {partners}.0001")) is :stuck(_)
  expect solve(reader.read_design("{file}length 1000000")) is :stuck(_)
}

test "a leader that meets a long and a short partner in turn may be seen with just one of them" {
  leading = Pattern { name: "p", blocks: [Block { name: "a", length: 6 }] }
  blocks = [("a", 6), ("a", 2), ("b", 4)].map(((name, length)) => Block { name, length })
  alignment = Alignment {
    leader: Place { strip: 0, block: "a", point: each(Point.all) },
    partner: Place { strip: 1, block: "a" },
    offset: each(-20..=20),
  }

  design = Design {
    unit: "cm",
    length: 20,
    hem: 1,
    patterns: [leading, Pattern { name: "q", blocks }],
    strips: [0, 1],
    alignments: [alignment],
  }

  expect linked_layouts(design).sorted() == model.all_layouts(design)
}

test "a top is ruled out just if no layout begins that way" (seed: u64) {
  var rng = random.new(seed)
  for _ in 0..5 {
    design = model.with_top(model.small_design(edit rng), edit rng)
    expect (solve(design) is :stuck(_)) == model.all_layouts(design).is_empty()
  }
}
