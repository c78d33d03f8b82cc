// Positions and spans that move steadily as one block goes from a near length to a far one.
//
// A set of such spans can't always be given exactly by its two ends. So these functions may return
// more than is asked for, but never less, and they're exact when nothing moves.

// A number at each of the two lengths. In between, it follows a straight line.
pub data Line { near: Int, far: Int }

pub fn Line.level(number: Int) -> Line { Line { near: number, far: number } }

pub fn Line.plus(self, other: Line) -> Line {
  Line { near: @near + other.near, far: @far + other.far }
}

pub fn Line.minus(self, other: Line) -> Line { @plus(other.times(-1)) }
pub fn Line.times(self, factor: Int) -> Line { Line { near: @near * factor, far: @far * factor } }

// Twice the number that's halfway.
fn Line.height(self) -> Int { @near + @far }

// Whether this may be a whole number of repeats at some length. Their ratio only ever moves one
// way.
pub fn Line.may_be_multiple_of(self, repeat: Line) -> Bool {
  @near % repeat.near == 0
    or @far % repeat.far == 0
    or @near.floor_div(repeat.near) != @far.floor_div(repeat.far)
}

// From `from` up to, but not including, `to`. It may be empty at one of the two lengths.
pub data Wedge { from: Line, to: Line }

pub fn Wedge.shifted(self, by: Line) -> Wedge { Wedge { from: @from.plus(by), to: @to.plus(by) } }

fn between(from: Line, to: Line) -> Wedge? {
  if from.near >= to.near and from.far >= to.far { return none }
  Wedge { from, to: Line { near: max(from.near, to.near), far: max(from.far, to.far) } }
}

// Either of two limits leaves out nothing that's wanted, so these keep the tighter on the whole.
pub fn Wedge.not_before(self, limit: Line) -> Wedge? {
  if limit.height() > @from.height() { between(limit, @to) } else { self }
}

fn Wedge.before(self, limit: Line) -> Wedge? {
  if limit.height() < @to.height() { between(@from, limit) } else { self }
}

pub fn Wedge.overlap(self, other: Wedge) -> Wedge? {
  (try @not_before(other.from)).before(other.to)
}

fn Wedge.joined(self, other: Wedge) -> Wedge {
  Wedge {
    from: Line { near: min(@from.near, other.from.near), far: min(@from.far, other.from.far) },
    to: Line { near: max(@to.near, other.to.near), far: max(@to.far, other.to.far) },
  }
}

// The whole numbers of repeats by which this may be shifted to overlap the other. Returns none if
// they're very different at the two lengths, as there could then be any number of them.
pub fn Wedge.shifts_onto(self, other: Wedge, repeat: Line) -> List<Line>? {
  (least, most) = (other.from.minus(@to), other.to.minus(@from))
  (near_first, near_end) = (least.near.floor_div(repeat.near) + 1, most.near.ceil_div(repeat.near))
  (far_first, far_end) = (least.far.floor_div(repeat.far) + 1, most.far.ceil_div(repeat.far))
  (first, end) = (min(near_first, far_first), max(near_end, far_end))
  if end - first > 2 * min(near_end - near_first, far_end - far_first) + 4 { return none }
  var shifts = List<Line>()
  for turn in first..end { shifts.push(repeat.times(turn)) }
  shifts
}

pub fn without(wedges: [Wedge], hole: Wedge) -> List<Wedge> {
  var left = List<Wedge>()
  for wedge in wedges {
    if wedge.before(hole.from) is some(part) { left.push(part) }
    if wedge.not_before(hole.to) is some(part) { left.push(part) }
  }

  // The parts may overlap, and so could double in number with each hole.
  if left.size > wedges.size { merged(left) } else { left }
}

// Joins the wedges that overlap halfway between the two lengths.
pub fn merged(wedges: [Wedge]) -> List<Wedge> {
  var apart = List<Wedge>()
  for wedge in wedges.sorted_by(each => each.from.height()) {
    if apart.last() is some(last) and wedge.from.height() <= last.to.height() {
      apart[apart.size - 1] = last.joined(wedge)
    } else {
      apart.push(wedge)
    }
  }

  apart
}
