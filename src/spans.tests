type Small = Int where 0 <= it <= 12

fn spans_of(pairs: [(Small, Small)]) -> List<Span> {
  pairs.map(((a, b)) => Span { from: min(a, b), to: max(a, b) + 1 })
}

fn holds(spans: [Span], number: Int) -> Bool { spans.any(span => span.from <= number < span.to) }

test "spans behave as sets" (first: List<(Small, Small)>, second: List<(Small, Small)>) {
  (a, b) = (merged(spans_of(first)), merged(spans_of(second)))
  expect every i in 1..a.size { a[i - 1].to < a[i].from }
  for number in -1..14 {
    expect holds(a, number) == holds(spans_of(first), number)
    expect holds(intersection(a, b), number) == (holds(a, number) and holds(b, number))
    for hole in b {
      expect holds(without(a, hole), number) == (holds(a, number) and not holds([hole], number))
    }
  }
}
