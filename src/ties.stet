// The solver's links, narrowed so that each can be carried on to the left edge of the cloth too.
import ./design { Design }
import ./solver { Seam }
import ./spans { Span }

// `allowed` has, for each strip, every start that it has in some layout of the whole cloth.
pub type Ties { seams: List<Seam>, allowed: List<List<Span>> }

pub fn Ties.new(design: Design, take seams: List<Seam>) -> Ties {
  var allowed =
    List.filled_by(design.strips.size, strip => List.filled(1, solver.every_start(design, strip)))
  for left, edit seam in seams {
    if edit seam is :tied(links) {
      for edit link in links { link.starts = spans.intersection(link.starts, allowed[left]) }
      allowed[left] = solver.linked_starts(links)
      allowed[left + 1] =
        spans.merged(links.flat_map(link => link.starts.map(span => span.shifted(link.shift))))
    }
  }

  Ties { seams, allowed }
}

// Whether each strip's start leaves each of its neighbors just one.
pub fn Ties.are_one_way(self) -> Bool {
  for left, seam in @seams {
    :tied(links) = seam else return false
    pairs = links.sum(link => width(link.starts))
    if pairs > width(@allowed[left]) or pairs > width(@allowed[left + 1]) { return false }
  }

  true
}

fn width(starts: [Span]) -> Int { starts.sum(span => span.to - span.from) }
