// Finds the order of cuts that wastes least.
//
// Picture the repeat as a circle, with a *stop* at 0 and wherever a piece starts or ends. Weaving
// is a walk from 0 that takes each piece once, from its start to its end, and otherwise goes round
// the circle as waste. The walk leaves each stop as often as it arrives, so the waste on every arc
// is fixed by one number, which is how far it winds in all. So we wind just far enough that no arc
// is passed a negative number of times and all the stops are connected. An Euler trail then exists,
// and no shorter walk does.
import graph
import ./cutting { Piece }

type Circle {
  repeat: Int,
  cut_length: Int,
  stops: List<Int>,
  passes: List<Int>,  // how many times the arc after each stop is woven as waste
}

fn Circle.new(pieces: [Piece], repeat: Int, cut_length: Int) -> Circle {
  var stops: List<Int> = [0]
  for piece in pieces {
    stops.extend([piece.start % repeat, (piece.start + cut_length) % repeat])
  }

  stops.sort()
  stops.dedup()
  var circle = Circle { repeat, cut_length, passes: List.filled(stops.size, 0), stops }
  circle.wind(pieces)
  circle
}

fn Circle.stop_at(self, position: Int) -> Size {
  remainder = position % @repeat
  @stops.partition_point(stop => stop < remainder)
}

fn Circle.wind(edit self, pieces: [Piece]) {
  count = @stops.size
  var joined = graph.UnionFind.new(), islands: Int = count
  for piece in pieces {
    (from, to) = (@stop_at(piece.start), @stop_at(piece.start + @cut_length))
    @passes[from] -= 1
    @passes[to] += 1
    if joined.union(from, to) { islands -= 1 }
  }

  var wound = 0  // in arcs
  for arc in 0..count {
    if arc > 0 { @passes[arc] += @passes[arc - 1] }
    wound = max(wound, (-@passes[arc] - 1) * count + arc + 1)
  }

  for arc in 0..count {
    @passes[arc] += (wound - arc).ceil_div(count)
    if @passes[arc] > 0 and joined.union(arc, (arc + 1) % count) { islands -= 1 }
  }

  while islands > 1 {
    @passes[wound % count] += 1
    if joined.union(wound % count, (wound + 1) % count) { islands -= 1 }
    wound += 1
  }
}

// The waste of `best_order`, without the work of finding that order.
pub fn least_waste(pieces: [Piece], repeat: Int, cut_length: Int) -> Int {
  circle = Circle.new(pieces, repeat, cut_length)
  var waste = 0
  for arc, passes in circle.passes {
    arc_end = circle.stops.get(arc + 1) else repeat
    waste += passes * (arc_end - circle.stops[arc])
  }

  waste
}

// Walks the Euler trail, by Hierholzer's algorithm.
pub fn best_order(pieces: [Piece], repeat: Int, cut_length: Int) -> List<Piece> {
  var circle = Circle.new(pieces, repeat, cut_length)
  var waiting = List.filled(circle.stops.size, List<Piece>())
  for piece in reverse pieces { waiting[circle.stop_at(piece.start)].push(piece) }

  // Each stop on the trail so far, with the piece that led there, or none if waste did.
  var trail: List<(Size, Piece?)> = [(0, none)], last_first = List<Piece>()
  while trail.last() is some((stop, arrived_by)) {
    if waiting[stop].pop() is some(piece) {
      trail.push((circle.stop_at(piece.start + cut_length), piece))
    } else if circle.passes[stop] > 0 {
      circle.passes[stop] -= 1
      trail.push(((stop + 1) % circle.stops.size, none))
    } else {
      if arrived_by is some(piece) { last_first.push(piece) }
      _ = trail.pop()
    }
  }

  last_first.reversed()
}
