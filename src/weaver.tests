// Types designs as a weaver would, for tests. Like the model, it calls none of the program's
// functions, not even to write or read a number.
import random
import ./design { Design, Leeway, Place }
import ./spans { Span }

pub fn typed(ticks: Int) -> Text {
  sign = if ticks < 0 { "-" } else { "" }
  "{sign}{ticks.abs() / 100_000}.{(ticks.abs() % 100_000 / 10).zero_pad(4)}"
}

// One of the model's designs, measured in ten-thousandths, sixteenths, whole units or thousands.
pub fn life_size(take design: Design, edit rng: random.Rng) -> Design {
  scale = [10, 6_250, 100_000, 123_456_780][rng.below(4)]
  design.unit = if rng.chance(0.5) { "cm" } else { "in" }
  scaled(design, scale)
}

pub fn scaled(take design: Design, scale: Int) -> Design {
  design.length *= scale
  design.hem *= scale
  for edit alignment in design.alignments { alignment.offset *= scale }
  for edit pattern in design.patterns {
    for edit block in pattern.blocks {
      block.length *= scale
      block.leeway = block.leeway.map(leeway => Leeway {
        shortest: leeway.shortest * scale,
        longest: leeway.longest * scale,
      })
    }
  }

  if design.warp is some(warp) { design.warp = warp * scale }
  for edit band in design.on_hand {
    band.length *= scale
    band.start *= scale
    band.flaws = band.flaws.map(flaw => Span { from: flaw.from * scale, to: flaw.to * scale })
  }

  design
}

// The model numbers the lines of the blocks first, then the alignments, the top and the bands.
pub fn design_file(design: Design) -> Text {
  var file = ""
  for pattern in design.patterns {
    file.add("pattern {pattern.name}\n")
    for block in pattern.blocks {
      file.add("block {block.name} {typed(block.length)}")
      if block.leeway is some(leeway) {
        file.add(" adjustable {typed(leeway.shortest)} to {typed(leeway.longest)}")
      }

      file.add("\n")
    }
  }

  for each in design.alignments {
    file.add("align {side(each.leader)} with {side(each.partner)} offset {typed(each.offset)}\n")
  }

  if design.top is some(top) { file.add("top {side(top.place)}\n") }
  for band in design.on_hand {
    name = design.patterns[band.pattern].name
    file.add("have {name} {typed(band.length)} from {typed(band.start)}\n")
    for flaw in band.flaws { file.add("flaw {typed(flaw.from)} to {typed(flaw.to)}\n") }
  }

  if design.warp is some(warp) { file.add("warp {typed(warp)}\n") }
  for pattern in design.strips { file.add("strips {design.patterns[pattern].name}\n") }
  file + "unit {design.unit}\nlength {typed(design.length)}\nhem {typed(design.hem)}\n"
}

fn side(place: Place) -> Text { "{place.strip + 1} {place.block} {place.point.name}" }
