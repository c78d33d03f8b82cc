// Chooses, from the starts that the solver allows, those that need least weaving.
//
// This is a beam search from left to right. Strips that are tied by alignments form a *group*,
// which can only slide as a whole. Sliding a cloth that's all one group just adds waste before the
// first cuts, so each candidate keeps its last group as early as its links allow.
//
// With a `top` line, the search begins at that strip, whose group can't slide. It goes from there
// to the left edge, and then to the right one.
import ./cutting { Piece }
import ./design { Design }
import ./interleaving
import ./ordering
import ./promises
import ./solver { Seam }
import ./spans { Span }
import ./ties { Ties }

// `is_best` says that no other starts need less weaving. If it's false, that isn't known.
pub data Layout { starts: List<Int>, is_best: Bool }

// Starts for the strips so far. Those from `group` on may slide later by any amount below `room`.
pub data Candidate { starts: List<Int>, group: Size, room: Int }

// Candidates for the whole cloth, least wasteful first. If it's exhaustive, they and their slides
// give every set of pieces that the alignments and any `top` line allow.
pub data Beam { candidates: List<Candidate>, is_exhaustive: Bool }

// A cloth with more strips or more links keeps fewer candidates, so that it takes no longer.
pub fn beam_width(seams: [Seam]) -> Int {
  strips = seams.size + 1
  choices = 1 + solver.link_count(seams)
  max(min(400_000 / strips.pow(2), 20_000_000 / (strips * choices)), 8)
}

// Takes the beam that `search` found.
pub fn choose(design: Design, seams: [Seam], beam: Beam) -> Layout {
  starts = beam.candidates[0].starts
  is_best = beam.is_exhaustive or waste(design, starts) == 0
  if is_best or not promises.covers_least_weaving(design, seams) {
    return Layout { starts, is_best }
  }

  Layout { starts: interleaving.least_starts(design, seams, starts), is_best: true }
}

pub fn search(design: Design, seams: [Seam], width: Int) -> Beam {
  is_exhaustive = seams.all(seam => seam is :tied(_))
  var beam = Beam { candidates: [Candidate.fixed([])], is_exhaustive }
  if design.top is some(top) {
    (strip, ties) = (top.place.strip, Ties.new(design, seams))
    mirrored = Design { ..design, strips: design.strips[..strip + 1].reversed() }

    // A lone piece wastes just its start, so these are already in order.
    beam.candidates = ties.top_starts.map(start => Candidate.fixed([start]))
    beam.complete(mirrored, ties.leftwards_from(strip), width, turns_back: true)
    beam.candidates = beam.candidates.map(each => Candidate.fixed(each.starts.reversed()))
  }

  beam.complete(design, seams, width)
  beam
}

// Adds the rest of the design's strips. If the search then turns back to carry on from the first
// strip, candidates that differ there have to be kept apart.
fn Beam.complete(edit self, design: Design, seams: [Seam], width: Int, turns_back: Bool = false) {
  for _ in @candidates[0].starts.size..design.strips.size {
    var seen = Set<Outlook>(), ranked = List<(Int, Candidate)>()
    for candidate in @candidates {
      for next in candidate.with_next_strip(design, seams) {
        for slid in next.slides(design) {
          if seen.add(slid.outlook(design, turns_back)) {
            ranked.push((waste(design, slid.starts), slid))
          }
        }
      }
    }

    if ranked.size > width { @is_exhaustive = false }
    ranked.sort_by_int(entry => entry.0)
    @candidates = ranked.first_items(width).map(entry => entry.1)
  }
}

// The pieces to cut from one pattern's band.
pub fn pieces_of(design: Design, starts: [Int], pattern: Size) -> List<Piece> {
  var pieces = List<Piece>()
  for strip, start in starts {
    if design.strips[strip] == pattern { pieces.push(Piece { strip, start }) }
  }

  pieces
}

fn waste(design: Design, starts: [Int]) -> Int {
  var total = 0
  for index, pattern in design.patterns {
    pieces = pieces_of(design, starts, index)
    total += ordering.least_waste(pieces, pattern.repeat(), design.cut_length())
  }

  total
}

fn Candidate.fixed(take starts: List<Int>) -> Candidate { Candidate { starts, group: 0, room: 1 } }

fn Candidate.last_start(self) -> Int { @starts[@starts.size - 1] }

// The starts that the last strip could slide to.
fn Candidate.reach(self) -> Span { Span { from: @last_start(), to: @last_start() + @room } }

pub fn Candidate.slid_by(self, slide: Int) -> List<Int> {
  var starts = @starts
  for strip in @group..starts.size { starts[strip] += slide }
  starts
}

fn Candidate.confined_to(self, reach: Span) -> Candidate {
  starts = @slid_by(reach.from - @last_start())
  Candidate { starts, group: @group, room: reach.to - reach.from }
}

fn Candidate.with_next_strip(self, design: Design, seams: [Seam]) -> List<Candidate> {
  strip = @starts.size
  if strip > 0 and seams[strip - 1] is :tied(links) {
    var longer = List<Candidate>()
    for link in links {
      for span in spans.intersection([@reach()], link.starts) {
        var next = @confined_to(span)
        next.starts.push(span.from + link.shift)
        longer.push(next)
      }
    }

    return longer
  }

  openings: List<Span> = if seams.get(strip) is some(:tied(links)) {
    solver.linked_starts(links)
  } else {
    [solver.every_start(design, strip)]
  }

  openings.map(span => {
    Candidate { starts: @starts + [span.from], group: strip, room: span.to - span.from }
  })
}

// This candidate, and each slide of it that lets its last piece be cut straight after a piece of an
// earlier group that nothing follows yet.
fn Candidate.slides(self, design: Design) -> List<Candidate> {
  pattern = design.strips[@starts.size - 1]
  repeat = design.patterns[pattern].repeat()
  var loose_ends = Map<Int, Int>()
  for piece in pieces_of(design, @starts[..@group], pattern) {
    loose_ends.get_or_insert((piece.start + design.cut_length()) % repeat, 0) += 1
    loose_ends.get_or_insert(piece.start, 0) -= 1
  }

  reach = @reach()
  var slid: List<Candidate> = [self]
  for end, count in loose_ends {
    if count > 0 and reach.from < end < reach.to {
      slid.push(@confined_to(Span { from: end, to: reach.to }))
    }
  }

  slid
}

// All of a candidate that can affect its waste, now or later. Which strip has which piece doesn't.
type Outlook { pieces: List<(Size, Bool, Int)>, first_start: Int?, last_start: Int, room: Int }

fn Candidate.outlook(self, design: Design, turns_back: Bool) -> Outlook {
  var pieces = List<(Size, Bool, Int)>()
  for strip, start in @starts { pieces.push((design.strips[strip], strip >= @group, start)) }
  pieces.sort()
  first_start: Int? = if turns_back { @starts[0] } else { none }
  Outlook { pieces, first_start, last_start: @last_start(), room: @room }
}
