// Finds every way to start the pieces so that all the alignments hold.
//
// For a leader at `a` along its band to meet a partner at `b` along its own,
//
//     partner's start - leader's start  =  b - a - offset   (mod the partner's repeat)
//
// so only a few *shifts* between two neighbors are worth trying. Under each, a leader block either
// meets a partner or has to stay off the cloth, which leaves spans of starts. Alignments only tie
// neighbors, so one pass from right to left narrows these to the starts that suit the whole cloth.
//
// A `top` line narrows no links. It allows its strip only single starts, which unlike spans don't
// merge, and so could multiply at every seam.
import ./design { Alignment, Design, Top }
import ./places { Marked, both_in_view, marked }
import ./spans { Span }

// The strip on a seam's left may have any of these starts, if the one on its right starts `shift`
// later. Each such choice can be carried on to the right edge of the cloth.
pub data Link { shift: Int, starts: List<Span> }

pub fn Link.right_starts(self) -> List<Span> { @starts.map(span => span.shifted(@shift)) }

pub type Seam = free | tied(List<Link>)

pub fn link_count(seams: [Seam]) -> Int {
  seams.sum(seam => if seam is :tied(links) { links.size } else { 0 })
}

// A seam that can't be crossed, or the strip that can't begin as the `top` line says.
pub type Snag = seam(Size) | top(Size)

// The pass could go no further than this snag, and `unmet` alignments were left.
pub data Impasse { snag: Snag, unmet: Int }

// If it's solved, at least one of the layouts that the seams allow begins as the `top` line says.
pub type Solution = solved(List<Seam>) | stuck(Impasse)

pub fn solve(design: Design) -> Solution {
  by_seam = design.alignments.group_by(alignment => alignment.seam())
  var seams = List<Seam>(), unmet: Int = design.alignments.size
  var right_starts: List<Span> = [every_start(design, design.strips.size - 1)]
  for seam in reverse 0..design.strips.size - 1 {
    alignments = by_seam.get(seam) else {
      seams.push(:free)
      right_starts = [every_start(design, seam)]
      continue
    }

    left_starts = every_start(design, seam)
    var links = shifts(design, alignments[0]).map(shift => Link {
      shift,
      starts: spans.intersection([left_starts], right_starts.map(span => span.shifted(-shift))),
    })

    for alignment in alignments {
      narrow(edit links, design, alignment)
      if links.is_empty() { return :stuck(Impasse { snag: :seam(seam), unmet }) }
      unmet -= 1
    }

    right_starts = linked_starts(links)
    seams.push(:tied(links))
  }

  seams.reverse()
  if design.top is some(top) {
    allowed = narrow_from_left(design, edit seams)
    if top_starts(design, top, allowed[top.place.strip]).is_empty() {
      return :stuck(Impasse { snag: :top(top.place.strip), unmet })
    }
  }

  :solved(seams)
}

// Keeps just the choices that can be carried on to the left edge of the cloth too. Returns, for
// each strip, every start at which all the alignments can hold.
pub fn narrow_from_left(design: Design, edit seams: [Seam]) -> List<List<Span>> {
  var allowed =
    List.filled_by(design.strips.size, strip => List.filled(1, every_start(design, strip)))
  for left, edit seam in seams {
    if edit seam is :tied(links) {
      for edit link in links { link.starts = spans.intersection(link.starts, allowed[left]) }
      allowed[left] = linked_starts(links)
      allowed[left + 1] = spans.merged(links.flat_map(link => link.right_starts()))
    }
  }

  allowed
}

// Those of its strip's allowed starts at which the cloth begins as the `top` line says, in order.
pub fn top_starts(design: Design, top: Top, allowed: [Span]) -> List<Int> {
  Marked { repeat, blocks } = marked(design, top.place)
  blocks
    .map(block => (block.point - design.hem).floor_mod(repeat))
    .filter(start => allowed.any(span => span.from <= start < span.to))
    .sorted()
}

// Whether there'd be a way to cut if the design had just these alignments, and any `top` line.
pub fn can_hold(design: Design, alignments: [Alignment]) -> Bool {
  solve(Design { ..design, alignments }) is :solved(_)
}

pub fn linked_starts(links: [Link]) -> List<Span> {
  spans.merged(links.flat_map(link => link.starts))
}

pub fn every_start(design: Design, strip: Size) -> Span {
  Span { from: 0, to: design.pattern_of(strip).repeat() }
}

// Solves the remainder equation for each partner, and each leader that could be the first on the
// cloth. Both starts are kept within their first repeat.
fn shifts(design: Design, alignment: Alignment) -> List<Int> {
  (leaders, partners) = (marked(design, alignment.leader), marked(design, alignment.partner))
  var found = Set<Int>()
  for point in leaders.first_points(design.hem) {
    for partner in partners.blocks {
      var lead = (partner.point - point - alignment.offset).floor_mod(partners.repeat)
      while lead > -leaders.repeat {
        found.add(if alignment.leads_from_left() { lead } else { -lead })
        lead -= partners.repeat
      }
    }
  }

  found.keys()
}

// Keeps just the starts at which this alignment holds.
fn narrow(edit links: List<Link>, design: Design, alignment: Alignment) {
  (leaders, partners) = (marked(design, alignment.leader), marked(design, alignment.partner))
  remainders = Set.of(partners.blocks.map(partner => partner.point % partners.repeat))

  // A leader that's met more times in a row than there are remainders has met one of them twice,
  // and so is met for ever. A cloth that's longer than that rules out no more starts.
  length = min(design.length, (remainders.size + 1) * leaders.repeat)
  sighted = sightings(design, alignment)
  for edit link in links {
    // How far the partner's start and the left strip's start are past the leader's.
    (to_partner, to_left) = if alignment.leads_from_left() {
      (link.shift, 0)
    } else {
      (-link.shift, -link.shift)
    }

    seen = sighted.get(to_partner.floor_mod(partners.repeat)) else {
      link.starts.clear()
      continue
    }

    unspoiled = unspoiled_starts(leaders, design.hem, length, point => {
      remainders.has((point + alignment.offset + to_partner).floor_mod(partners.repeat))
    })

    starts = spans.intersection(unspoiled, seen)
    link.starts = spans.intersection(link.starts, starts.map(span => span.shifted(to_left)))
  }

  links.retain(link => not link.starts.is_empty())
}

// The leader's starts that show no part of any leader that's unmet.
fn unspoiled_starts(leaders: Marked, hem: Int, length: Int, is_met: fn(Int) -> Bool) -> List<Span> {
  var unspoiled: List<Span> = [Span { from: 0, to: leaders.repeat }]
  for turn in hem / leaders.repeat..(hem + length) / leaders.repeat + 2 {
    for block in leaders.blocks {
      if is_met(turn * leaders.repeat + block.point) { continue }

      // With this start, the block begins at the very top of the cloth.
      at_top = turn * leaders.repeat + block.begins - hem
      showing = Span { from: at_top - length + 1, to: at_top + block.length }
      unspoiled = spans.without(unspoiled, showing)
      if unspoiled.is_empty() { return [] }
    }
  }

  unspoiled
}

// The leader's starts at which a leader meets a partner with both in view. They're kept by how far
// the partner's start is past the leader's, as a remainder of the partner's repeat.
fn sightings(design: Design, alignment: Alignment) -> Map<Int, List<Span>> {
  (leaders, partners) = (marked(design, alignment.leader), marked(design, alignment.partner))

  // A leader that's always met has been round all of its partners within this many turns.
  period = min(partners.repeat / partners.repeat.gcd(leaders.repeat), partners.blocks.size)
  var found = Map<Int, List<Span>>()
  for leader in leaders.blocks {
    for partner in partners.blocks {
      tops = both_in_view(leader, partner, alignment.offset, design.length) else continue

      // The first turn that's in view is this one or the next, depending on the start.
      starts = tops.shifted(-design.hem)
      first = (-starts.to).floor_div(leaders.repeat) + 1
      for turn in first..=first + period {
        woven = turn * leaders.repeat
        if starts.from + woven >= leaders.repeat { break }
        lead = (partner.point - leader.point - woven - alignment.offset).floor_mod(partners.repeat)
        found.get_or_insert(lead, []).push(starts.shifted(woven))
      }
    }
  }

  for _, edit starts in found { starts = spans.merged(starts) }
  found
}

// Whether the cloth is long enough to have a leader and its partner both in view.
pub fn has_room_for(design: Design, alignment: Alignment) -> Bool {
  not sightings(design, alignment).is_empty()
}
