// Solves linear equations in bounded whole numbers, preferring values near 0.
import ./budget { Budget }

// The unknowns, each times its weight, add up to `total`.
pub data Equation { weights: List<Int>, total: Int }

pub data Bounds { low: Int, high: Int } where low <= high

// Returns none if there's no solution, or if the budget runs out first. A guess takes one try.
pub fn solve(equations: [Equation], take bounds: List<Bounds>, edit budget: Budget) -> List<Int>? {
  narrow = try narrowed(equations, bounds, budget)
  open = narrow.find_where(each => each.low < each.high) else return narrow.map(each => each.low)
  Bounds { low, high } = narrow[open]
  for distance in max(0, max(low, -high))..=max(-low, high) {
    for value in Set.of([-distance, distance]) {
      if not (low <= value <= high) { continue }
      if not budget.spend_try() { return none }
      var guessed = copy narrow
      guessed[open] = Bounds { low: value, high: value }
      if solve(equations, guessed, edit budget) is some(values) { return values }
    }
  }

  none
}

// Tightens the bounds until no one equation rules out any more. Returns none if nothing is left, or
// if time runs out, as it may when two equations take turns to rule out one value each.
fn narrowed(equations: [Equation], take bounds: List<Bounds>, budget: Budget) -> List<Bounds>? {
  while budget.has_time() {
    before = copy bounds
    for equation in equations { bounds = try equation.tightened(bounds) }
    if bounds == before { return bounds }
  }

  none
}

fn Equation.tightened(self, take bounds: List<Bounds>) -> List<Bounds>? {
  // How far the total is above the least that the terms can add up to, and below the most. One
  // term alone may be too large for an Int.
  var rise = i128(@total), fall = -i128(@total)
  for index, weight in @weights {
    (at_low, at_high) = (i128(weight) * bounds[index].low, i128(weight) * bounds[index].high)
    rise -= min(at_low, at_high)
    fall += max(at_low, at_high)
  }

  if rise < 0 or fall < 0 { return none }
  for index, weight in @weights {
    if weight == 0 { continue }
    (up, down) = if weight > 0 { (rise, fall) } else { (fall, rise) }
    low = max(i128(bounds[index].low), bounds[index].high - down / weight.abs())
    high = min(i128(bounds[index].high), bounds[index].low + up / weight.abs())
    if low > high { return none }
    bounds[index] = Bounds { low: Int(low), high: Int(high) }
  }

  bounds
}
