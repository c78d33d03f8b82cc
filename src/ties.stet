// The solver's links, narrowed so that each can be carried on to the left edge of the cloth too.
import random
import ./design { Design }
import ./solver { Link, Seam }
import ./spans { Span }

// `allowed` has, for each strip, every start at which all the alignments can hold. Strips that are
// tied together have the same number in `groups`.
pub type Ties {
  seams: List<Seam>,
  allowed: List<List<Span>>,
  groups: List<Size>,
  repeats: List<Int>,
  top_strip: Size?,
  pub readonly top_starts: List<Int>,  // those that a `top` line leaves its strip, in order
}

pub fn Ties.new(design: Design, take seams: List<Seam>) -> Ties {
  allowed = solver.narrow_from_left(design, edit seams)
  var groups: List<Size> = [0]
  for left, seam in seams {
    groups.push(if seam is :free { left + 1 } else { groups[left] })
  }

  repeats = design.strips.map(pattern => design.patterns[pattern].repeat())
  top_starts =
    design.top.map(top => solver.top_starts(design, top, allowed[top.place.strip])) else []
  Ties { seams, allowed, groups, repeats, top_strip: design.top?.place.strip, top_starts }
}

// The seams from this strip to the left edge, as they'd be on the cloth's mirror image.
pub fn Ties.leftwards_from(self, strip: Size) -> List<Seam> {
  @seams[..strip].reversed().map(seam => {
    :tied(links) = seam else return Seam.free
    Seam.tied(links.map(link => Link { shift: -link.shift, starts: link.right_starts() }))
  })
}

pub fn Ties.group_of(self, strip: Size) -> Size { @groups[strip] }

pub fn Ties.link_count(self) -> Int { solver.link_count(@seams) }

// Whether each strip's start leaves each of its neighbors just one.
pub fn Ties.are_one_way(self) -> Bool {
  @seams.all(seam => seam is :tied(_)) and @are_one_way_or_free()
}

// The same, for just the neighbors that are aligned.
pub fn Ties.are_one_way_or_free(self) -> Bool {
  for left, seam in @seams {
    :tied(links) = seam else continue
    pairs = links.sum(link => width(link.starts))
    if pairs > width(@allowed[left]) or pairs > width(@allowed[left + 1]) { return false }
  }

  true
}

fn width(starts: [Span]) -> Int { starts.sum(span => span.to - span.from) }

// Gives a strip the first start from `wanted` on that the alignments allow, and then keeps the top.
pub fn Ties.slide(self, edit starts: [Int], strip: Size, wanted: Int) {
  from = wanted % @repeats[strip]
  start = match @allowed[strip].first_where(span => from < span.to) {
    some(span) => max(from, span.from)
    none => @allowed[strip][0].from
  }

  @pin(edit starts, strip, start)
}

// Gives a strip any start that suits one of its neighbors.
pub fn Ties.realign(self, edit starts: [Int], strip: Size, edit rng: random.Rng) {
  neighbor = if rng.chance(0.5) { strip - 1 } else { strip + 1 }
  if rng.choice(@beside(starts, neighbor, strip)) is some(start) { @pin(edit starts, strip, start) }
}

// Pulls a strip to this start. If that spoils the cloth's top, its strip is pulled on to the next
// start that the `top` line allows.
fn Ties.pin(self, edit starts: [Int], strip: Size, start: Int) {
  @pull(edit starts, strip, start)
  top_strip = @top_strip else return
  next = @top_starts.first_where(each => each >= starts[top_strip]) else @top_starts[0]
  if next != starts[top_strip] { @pull(edit starts, top_strip, next) }
}

// Gives a strip an allowed start. Those that have to follow it move by as much, if they can.
fn Ties.pull(self, edit starts: [Int], strip: Size, start: Int) {
  distance = start - starts[strip]
  starts[strip] = start
  for step in [-1, 1] {
    var next = strip + step
    loop {
      choices = @beside(starts, next - step, next)
      moved = choices.min_by(each => (each - starts[next] - distance).floor_mod(@repeats[next]))
        else break
      if choices.has(starts[next]) { break }
      starts[next] = moved
      next += step
    }
  }
}

// The starts that a strip may have beside this neighbor. It's empty if no alignment ties the two.
fn Ties.beside(self, starts: [Int], neighbor: Int, strip: Int) -> List<Int> {
  some(:tied(links)) = @seams.get(min(neighbor, strip)) else return []
  var found = List<Int>()
  for link in links {
    start = starts[neighbor] + (strip - neighbor) * link.shift
    left = if neighbor < strip { starts[neighbor] } else { start }
    if link.starts.any(span => span.from <= left < span.to) { found.push(start) }
  }

  found
}
