// Finds the starts that need least weaving, for a few groups of strips that slide independently.
//
// Cutting some groups a little earlier never costs weaving. So there's a best layout in which none
// can be: each group is as early as its links allow, or has a piece that's cut straight after one
// of a group that's itself held in place. This places the groups in every order, in those ways.
import ./cutting { Piece }
import ./design { Design, Place, Top }
import ./layout { Candidate }
import ./ordering
import ./solver { Seam }

// The strips from `first` on that are tied together, with all the starts that they may have.
type Group { first: Size, candidates: List<Candidate> }

// A layout in the making has pieces for some of the groups, in the order of their strips.
type Search {
  design: read Design,
  best: List<Piece>,
  least_waste: Int,
  seen: Set<List<Piece>> = Set(),
}

// Returns the `known` starts, unless others need less weaving.
pub fn least_starts(design: Design, seams: [Seam], known: [Int]) -> List<Int> {
  best = pieces_from(0, known)
  var search = Search { design, least_waste: sure_waste(design, best), best }
  search.place([], groups_of(design, seams))
  search.best.map(piece => piece.start)
}

fn groups_of(design: Design, seams: [Seam]) -> List<Group> {
  var groups = List<Group>(), first: Size = 0
  for last in 0..design.strips.size {
    if seams.get(last) is some(:tied(_)) { continue }
    beam = layout.search(part_of(design, first, last), seams[first..last], Int.max_value())
    groups.push(Group { first, candidates: beam.candidates })
    first = last + 1
  }

  groups
}

// These strips as a cloth of their own. The seams stand in for its alignments.
fn part_of(design: Design, first: Size, last: Size) -> Design {
  var part = Design { ..design, strips: design.strips[first..last + 1], alignments: [], top: none }
  if design.top is some(top) and first <= top.place.strip <= last {
    part.top = Top { ..top, place: Place { ..top.place, strip: top.place.strip - first } }
  }

  part
}

fn pieces_from(first: Size, starts: [Int]) -> List<Piece> {
  List.filled_by(starts.size, index => Piece { strip: first + index, start: starts[index] })
}

// Tries each way to add the groups that aren't placed yet.
fn Search.place(edit self, placed: [Piece], groups: [Group]) {
  for group in groups {
    if placed.any(piece => piece.strip == group.first) { continue }
    for starts in group.held_starts(@design, placed) {
      pieces = (pieces_from(group.first, starts) + placed).sorted_by(piece => piece.strip)
      waste = sure_waste(@design, pieces)
      if waste >= @least_waste { continue }
      if pieces.size == @design.strips.size {
        @best = pieces
        @least_waste = waste
      } else if @seen.add(copy pieces) {
        @place(pieces, groups)
      }
    }
  }
}

// The starts from which the group can't slide earlier, for its links or for a piece that's placed.
fn Group.held_starts(self, design: Design, placed: [Piece]) -> List<List<Int>> {
  @candidates.flat_map(candidate => {
    var slides = Set.of([0])
    for own in pieces_from(@first, candidate.starts) {
      for other in placed {
        if design.strips[other.strip] != design.strips[own.strip] { continue }
        end = (other.start + design.cut_length()) % design.pattern_of(own.strip).repeat()
        if 0 < end - own.start < candidate.room { slides.add(end - own.start) }
      }
    }

    slides.map(slide => candidate.slid_by(slide))
  })
}

// No layout that has these pieces wastes less, and if they're all of it, this is what it wastes.
// Another piece can take the place of only as much waste as it has beyond whole repeats.
fn sure_waste(design: Design, placed: [Piece]) -> Int {
  var total = 0
  for pattern, pieces in placed.group_by(piece => design.strips[piece.strip]) {
    (repeat, cut_length) = (design.patterns[pattern].repeat(), design.cut_length())
    unplaced = design.strips.count(each => each == pattern) - pieces.size
    waste = ordering.least_waste(pieces, repeat, cut_length)
    total += max(waste - unplaced * (cut_length % repeat), 0)
  }

  total
}
