type Small = Int where -3 <= it <= 3

test "finds a solution whenever there is one" (
  rows: List<(Small, Small, Small, Small)>,
  low: Small,
) {
  equations = rows.first_items(3).map(((a, b, c, total)) => Equation { weights: [a, b, c], total })
  var solutions = List<List<Int>>()
  for code in 0..64 {
    (x, y, z) = (low + code / 16, low + code / 4 % 4, low + code % 4)
    if rows.first_items(3).all(((a, b, c, total)) => a * x + b * y + c * z == total) {
      solutions.push([x, y, z])
    }
  }

  var budget = Budget.new(100)
  match solve(equations, List.filled(3, Bounds { low, high: low + 3 }), edit budget) {
    some(values) => expect solutions.has(values)
    none => expect solutions.is_empty()
  }
}

test "leaves an unknown at 0 if it can" {
  var budget = Budget.new(10)
  bounds = List.filled(2, Bounds { low: -5, high: 5 })
  expect solve([Equation { weights: [1, 1], total: 3 }], bounds, edit budget) is some([0, 3])
}

// A weight is up to several whole cloths in ticks, and a block may grow by ten billion steps.
type Weight = Int where -10_000_000_000_000 <= it <= 10_000_000_000_000
type Steps = Int where 0 <= it <= 10_000_000_000

test "tightening keeps a solution, with the largest numbers that a design gives" (
  terms: List<(Weight, Small, Steps, Steps)>,
) {
  equation = Equation {
    weights: terms.map(term => Int(term.0)),
    total: terms.sum(((weight, value, _, _)) => weight * value),
  }

  bounds =
    terms.map(((_, value, below, above)) => Bounds { low: value - below, high: value + above })
  tight = equation.tightened(bounds) else panic("there's a solution")
  for index, term in terms { expect tight[index].low <= term.1 <= tight[index].high }
}
