// Sets of whole numbers, as lists of spans that are in order and don't overlap.

// From `from` up to, but not including, `to`.
pub data Span { from: Int, to: Int } where from < to

pub fn Span.shifted(self, by: Int) -> Span { Span { from: @from + by, to: @to + by } }

pub spec fn covers(spans: [Span], number: Int) -> Bool {
  any span in spans { span.from <= number < span.to }
}

// The numbers that are in any of these spans, which may overlap and come in any order.
pub fn merged(spans: [Span]) -> List<Span> {
  claim every number: Int { covers(result, number) == covers(spans, number) }

  var joined = List<Span>()
  in_order = spans.sorted_by(each => each.from)
  for index, span in in_order {
    invariant every number: Int { covers(joined, number) == covers(in_order[..index], number) }
    invariant if joined.last() is some(last) {
      every later in index..in_order.size { last.from <= in_order[later].from }
    }

    if joined.last() is some(last) and span.from <= last.to {
      joined[joined.size - 1] = Span { from: last.from, to: max(last.to, span.to) }
    } else {
      joined.push(span)
    }
  }

  joined
}

pub fn intersection(first: [Span], second: [Span]) -> List<Span> {
  claim every number: Int {
    covers(result, number) == (covers(first, number) and covers(second, number))
  }

  var shared = List<Span>()
  for a in first {
    for b in second {
      (from, to) = (max(a.from, b.from), min(a.to, b.to))
      if from < to { shared.push(Span { from, to }) }
    }
  }

  shared
}

pub fn without(spans: [Span], hole: Span) -> List<Span> {
  claim every number: Int {
    covers(result, number) == (covers(spans, number) and not (hole.from <= number < hole.to))
  }

  var left = List<Span>()
  for span in spans {
    if span.from < hole.from {
      left.push(Span { from: span.from, to: min(span.to, hole.from) })
    }

    if hole.to < span.to {
      left.push(Span { from: max(span.from, hole.to), to: span.to })
    }
  }

  left
}
