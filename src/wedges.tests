type Small = Int where -6 <= it <= 6
type Positive = Int where 1 <= it <= 6

// Each number is multiplied by 4, so that it's whole at every quarter of the way.
fn line(near: Int, far: Int) -> Line { Line { near, far }.times(4) }
fn Line.at(self, quarter: Int) -> Int { @near + (@far - @near) / 4 * quarter }

type Drawn = (Small, Small, Positive, Positive)

fn wedge(drawn: Drawn) -> Wedge {
  from = line(drawn.0, drawn.1)
  Wedge { from, to: from.plus(line(drawn.2, drawn.3)) }
}

fn Wedge.has(self, quarter: Int, number: Int) -> Bool {
  @from.at(quarter) <= number < @to.at(quarter)
}

test "no number is lost at any length in between" (first: Drawn, second: Drawn) {
  (a, b) = (wedge(first), wedge(second))
  (both, either, only) = (a.overlap(b), merged([a, b]), without([a], b))
  for quarter in 0..=4 {
    for number in a.from.at(quarter)..a.to.at(quarter) {
      expect either.any(each => each.has(quarter, number))
      if b.has(quarter, number) {
        expect both is some(shared) and shared.has(quarter, number)
      } else {
        expect only.any(each => each.has(quarter, number))
      }
    }
  }
}

test "no whole number of repeats is missed at any length in between" (
  first: Drawn,
  second: Drawn,
  near: Positive,
  far: Positive,
) {
  (a, b, repeat) = (wedge(first), wedge(second), line(near, far))
  for quarter in 0..=4 {
    if a.from.at(quarter) % repeat.at(quarter) == 0 { expect a.from.may_be_multiple_of(repeat) }
    shifts = a.shifts_onto(b, repeat) else continue
    for turn in -20..=20 {
      moved = a.shifted(repeat.times(turn))
      if moved.from.at(quarter) < b.to.at(quarter) and b.from.at(quarter) < moved.to.at(quarter) {
        expect shifts.has(repeat.times(turn))
      }
    }
  }
}
