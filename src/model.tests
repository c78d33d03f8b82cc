// A slow, obvious model of the cloth, for tests. It lays out blocks one by one and tries every
// start, and calls none of the program's functions. Its designs are only a few ticks long.
import random
import ./design { Alignment, Block, Design, Leeway, OnHand, Pattern, Place, Point, Top }
import ./spans { Span }

// Lengths are even, as the reader's are.
pub fn small_design(edit rng: random.Rng, max_strips: Int = 4) -> Design {
  var patterns = List<Pattern>(), line = 0
  for number in 0..rng.between(1, 2) {
    var blocks = List<Block>()
    line += 1
    for _ in 0..rng.between(1, 3) {
      line += 1
      name = if rng.chance(0.5) { "a" } else { "b" }
      leeway: Leeway? = if rng.chance(0.4) { Leeway { shortest: 2, longest: 6 } } else { none }
      blocks.push(Block { name, length: 2 * rng.between(1, 3), leeway, line })
    }

    patterns.push(Pattern { name: "p{number}", blocks })
  }

  var strips = List<Size>(), alignments = List<Alignment>()
  for _ in 0..rng.between(1, max_strips) { strips.push(rng.below(patterns.size)) }
  for right in 1..strips.size {
    for _ in 0..[0, 1, 1, 1, 2][rng.below(5)] {
      line += 1
      var leader = some_place(edit rng, patterns[strips[right - 1]], right - 1)
      var partner = some_place(edit rng, patterns[strips[right]], right)
      if rng.chance(0.5) { swap(edit leader, edit partner) }
      offset = if rng.chance(0.3) { rng.between(-20, 20) } else { 0 }
      alignments.push(Alignment { leader, partner, offset, line })
    }
  }

  length = rng.between(1, 30)
  Design { unit: "cm", length, hem: rng.below(4), patterns, strips, alignments }
}

// A design that's too large for `all_layouts`, with starts at which its alignments hold. The starts
// are drawn first, and the alignments are then read off the cloth that they give.
pub fn workable_design(edit rng: random.Rng, has_top: Bool = false) -> (Design, List<Int>) {
  var patterns = List<Pattern>(), line = 0
  for number in 0..rng.between(1, 4) {
    var blocks = List<Block>(), left = [20, 40, 60, 120, 2 * rng.between(5, 60)][rng.below(5)]
    line += 1
    while left > 0 {
      line += 1
      length = min(left, 2 * rng.between(1, 15))
      blocks.push(Block { name: ["a", "b", "c", "nkyɛmfrɛ"][rng.below(4)], length, line })
      left -= length
    }

    patterns.push(Pattern { name: "p{number}", blocks })
  }

  strips = List.filled_by(rng.between(1, 12), _ => Size(rng.below(patterns.size)))
  (length, hem) = (rng.between(1, 300), if rng.chance(0.2) { 0 } else { rng.below(50) })
  var design = Design { unit: "cm", length, hem, patterns, strips, alignments: [] }
  var starts = List.filled_by(design.strips.size, strip => rng.below(repeat_of(design, strip)))
  if has_top { design = with_top(design, edit rng) }
  while design.top is some(Top { place, .. }) and not begins_as_asked(design, starts) {
    starts[place.strip] = (starts[place.strip] + 1) % repeat_of(design, place.strip)
  }

  for right in 1..starts.size {
    for _ in 0..rng.below(5) {
      alignment = Alignment {
        ..glimpsed_alignment(edit rng, design, starts, right),
        line: line + 1,
      }

      if lines_up(design, alignment, starts) {
        design.alignments.push(alignment)
        line += 1
      }
    }
  }

  if edit design.top is some(top) { top.line = line + 1 }
  (design, starts)
}

// The optional lines that a test adds to a design that it has drawn.
pub table Extras | has_warp: Bool | has_top: Bool {
  plain          | false          | false
  warp           | true           | false
  warp_and_top   | true           | true
  top            | false          | true
}

// For a test that draws many designs, this many of each kind.
pub fn mix(plain: Size, warp: Size = 0, warp_and_top: Size = 0, top: Size = 0) -> List<Extras> {
  List.filled(plain, Extras.plain)
    + List.filled(warp, Extras.warp)
    + List.filled(warp_and_top, Extras.warp_and_top)
    + List.filled(top, Extras.top)
}

// The warp has so little room to spare that it rules out some changes.
pub fn with_extras(take design: Design, extras: Extras, edit rng: random.Rng) -> Design {
  if extras.has_warp { design.warp = shortest_warp(design) + rng.below(4) }
  if extras.has_top { with_top(design, edit rng) } else { design }
}

// Adds a `top` line, which the alignments may not allow.
pub fn with_top(take design: Design, edit rng: random.Rng) -> Design {
  strip = rng.below(design.strips.size)
  place = some_place(edit rng, design.patterns[design.strips[strip]], strip)
  design.top = Top { place, line: line_after_alignments(design) }
  design
}

fn line_after_alignments(design: Design) -> Int {
  design.patterns.sum(pattern => 1 + pattern.blocks.size) + design.alignments.size + 1
}

// Adds a warp, or up to five bands on hand with up to ten flaws in all, or both.
pub fn with_bands(take design: Design, edit rng: random.Rng) -> Design {
  piece = design.hem + design.length + design.hem
  var line = if design.top is some(top) { top.line + 1 } else { line_after_alignments(design) }
  count = rng.below(6)
  for _ in 0..count {
    pattern = rng.below(design.patterns.size)
    repeat = design.patterns[pattern].blocks.sum(block => block.length)
    length = rng.between(1, 3 * piece + 2 * repeat)
    flaws = List.filled_by(rng.below(10 / max(count, 3) + 1), _ => {
      from = rng.below(length)
      Span { from, to: min(from + rng.between(1, repeat), length) }
    })

    design.on_hand.push(OnHand { pattern, length, start: rng.below(repeat), flaws, line })
    line += 1 + flaws.size
  }

  if count == 0 or rng.chance(0.7) { design.warp = shortest_warp(design) + rng.below(3 * piece) }
  design
}

// An alignment that's true of the first leader on the cloth, but perhaps of no other.
fn glimpsed_alignment(
  edit rng: random.Rng,
  design: Design,
  starts: [Int],
  right: Size,
) -> Alignment {
  var leader = some_place(edit rng, design.patterns[design.strips[right - 1]], right - 1)
  var partner = some_place(edit rng, design.patterns[design.strips[right]], right)
  if rng.chance(0.5) { swap(edit leader, edit partner) }
  offset = first_level(design, partner, starts) - first_level(design, leader, starts)
  Alignment { leader, partner, offset }
}

fn first_level(design: Design, place: Place, marks: [Int]) -> Int {
  blocks = laid_blocks(design, place.strip, marks[place.strip], repeat_of(design, place.strip))
  first = blocks.first_where(laid => laid.name == place.block and laid.to > 0)
    else panic("each repeat has the block")
  first.level(place.point)
}

fn some_place(edit rng: random.Rng, pattern: Pattern, strip: Size) -> Place {
  block = pattern.blocks[rng.below(pattern.blocks.size)].name
  Place { strip, block, point: Point.all[rng.below(3)] }
}

pub fn repeat_of(design: Design, strip: Size) -> Int {
  design.patterns[design.strips[strip]].blocks.sum(block => block.length)
}

// A block as it lies, measured from the top of the finished cloth.
pub data Laid { name: Text, from: Int, to: Int }

// The strip's blocks, from more than `margin` above the cloth to more than that below it.
pub fn laid_blocks(design: Design, strip: Size, mark: Int, margin: Int = 0) -> List<Laid> {
  var laid = List<Laid>(), at = -mark - design.hem
  while at >= -margin { at -= repeat_of(design, strip) }
  while at <= design.length + margin {
    for block in design.patterns[design.strips[strip]].blocks {
      laid.push(Laid { name: block.name, from: at, to: at + block.length })
      at += block.length
    }
  }

  laid
}

fn Laid.level(self, point: Point) -> Int {
  match point {
    :start => @from
    :middle => (@from + @to) / 2
    :end => @to
  }
}

// Half of the block is on the cloth, or it fills half of the cloth.
fn Laid.is_in_view(self, cloth_length: Int) -> Bool {
  showing = min(@to, cloth_length) - max(@from, 0)
  2 * showing >= @to - @from or 2 * showing >= cloth_length
}

pub fn lines_up(design: Design, alignment: Alignment, marks: [Int]) -> Bool {
  Alignment { leader, partner, offset, .. } = alignment
  showing = laid_blocks(design, leader.strip, marks[leader.strip])
    .filter(laid => laid.name == leader.block and laid.to > 0 and laid.from < design.length)

  // A leader that shows only in part may have its point beyond the cloth.
  margin = offset.abs() + repeat_of(design, leader.strip)
  partners = laid_blocks(design, partner.strip, marks[partner.strip], margin)
    .filter(laid => laid.name == partner.block)
  var is_seen = false
  for laid in showing {
    met = partners.first_where(
      each => each.level(partner.point) == laid.level(leader.point) + offset
    ) else return false
    if laid.is_in_view(design.length) and met.is_in_view(design.length) { is_seen = true }
  }

  is_seen
}

pub fn begins_as_asked(design: Design, marks: [Int]) -> Bool {
  Top { place, .. } = design.top else return true
  laid_blocks(design, place.strip, marks[place.strip])
    .any(laid => laid.name == place.block and laid.level(place.point) == 0)
}

// Whether some leader and some partner could be laid as the alignment says, with both in view.
pub fn has_room_for(design: Design, alignment: Alignment) -> Bool {
  Alignment { leader, partner, offset, .. } = alignment
  for start in 0..repeat_of(design, leader.strip) {
    for laid in laid_blocks(design, leader.strip, start) {
      if laid.name != leader.block or not laid.is_in_view(design.length) { continue }
      for other in laid_blocks(design, partner.strip, 0) {
        down = laid.level(leader.point) + offset - other.level(partner.point)
        moved = Laid { ..other, from: other.from + down, to: other.to + down }
        if other.name == partner.block and moved.is_in_view(design.length) { return true }
      }
    }
  }

  false
}

// Every list of starts, one for each strip, at which all the alignments and any `top` line hold.
pub fn all_layouts(design: Design) -> List<List<Int>> {
  var layouts: List<List<Int>> = [[]]
  for strip in 0..design.strips.size {
    due = design.alignments.filter(each => max(each.leader.strip, each.partner.strip) == strip)
    var longer = List<List<Int>>()
    for layout in layouts {
      for start in 0..repeat_of(design, strip) {
        starts = layout + [start]
        if due.all(alignment => lines_up(design, alignment, starts)) { longer.push(starts) }
      }
    }

    layouts = longer
  }

  layouts.filter(starts => begins_as_asked(design, starts))
}

// The shortest band that gives pieces with these starts, found by trying every order.
pub fn shortest_band(starts: [Int], repeat: Int, cut_length: Int, woven: Int = 0) -> Int {
  var ends = List<Int>()
  for index, start in starts {
    var at = woven, others = copy starts
    _ = others.remove(index)
    while at % repeat != start { at += 1 }
    ends.push(shortest_band(others, repeat, cut_length, at + cut_length))
  }

  ends.min() else woven
}

pub fn least_weaving(design: Design, layout: [Int]) -> Int {
  var woven = 0
  for index, pattern in design.patterns {
    var starts = List<Int>()
    for strip, start in layout {
      if design.strips[strip] == index { starts.push(start) }
    }

    repeat = pattern.blocks.sum(block => block.length)
    woven += shortest_band(starts, repeat, design.hem + design.length + design.hem)
  }

  woven
}

// The least new bands, weaving and length used on hand that give pieces with these starts, found by
// trying every order and every place to go on to the next band. `at` is the last cut on this band.
pub fn least_cost_of(
  design: Design,
  pattern: Size,
  starts: [Int],
  band: Int = 0,
  at: Int = 0,
) -> (Int, Int, Int) {
  had: OnHand? = design.on_hand.filter(each => each.pattern == pattern).get(band)
  so_far = if had is none { (min(at, 1), at, 0) } else { (0, 0, at) }
  if starts.is_empty() { return so_far }

  var costs = List<(Int, Int, Int)>()
  if had is not none or at > 0 {
    costs.push(added(so_far, least_cost_of(design, pattern, starts, band + 1)))
  }

  repeat = design.patterns[pattern].blocks.sum(block => block.length)
  piece = design.hem + design.length + design.hem
  whole = had else OnHand { pattern, length: design.warp else 1_000_000 }
  OnHand { length, start: begins, flaws, .. } = whole
  for index, start in starts {
    var mark = at, others = copy starts
    _ = others.remove(index)
    while (begins + mark) % repeat != start
        or flaws.any(flaw => flaw.from < mark + piece and mark < flaw.to) {
      mark += 1
    }

    if mark + piece <= length {
      costs.push(least_cost_of(design, pattern, others, band, mark + piece))
    }
  }

  costs.min() else panic("a new band has room for any piece")
}

pub fn least_cost(design: Design, layout: [Int]) -> (Int, Int, Int) {
  var cost = (0, 0, 0)
  for pattern in 0..design.patterns.size {
    var starts = List<Int>()
    for strip, start in layout {
      if design.strips[strip] == pattern { starts.push(start) }
    }

    cost = added(cost, least_cost_of(design, pattern, starts))
  }

  cost
}

fn added(a: (Int, Int, Int), b: (Int, Int, Int)) -> (Int, Int, Int) {
  (a.0 + b.0, a.1 + b.1, a.2 + b.2)
}

pub fn shortest_warp(design: Design) -> Int {
  longest = List.filled_by(design.strips.size, strip => repeat_of(design, strip)).max()
    else panic("the cloth has a strip")
  design.hem + design.length + design.hem + longest
}

// Every design that the warp and the model's adjustable blocks allow, with how much each block was
// changed by.
pub fn variations(design: Design) -> List<(Design, List<Int>)> {
  var found: List<(Design, List<Int>)> = [(design, [])]
  for p, pattern in design.patterns {
    for b, block in pattern.blocks {
      if block.leeway is none { continue }
      found = found.flat_map(((earlier, amounts)) => [2, 4, 6].map(length => {
        var varied = earlier
        varied.patterns[p].blocks[b].length = length
        (varied, (amounts + [(length - block.length).abs()]).filter(amount => amount > 0))
      }))
    }
  }

  warp = design.warp else return found
  found.filter(((varied, _)) => shortest_warp(varied) <= warp)
}
