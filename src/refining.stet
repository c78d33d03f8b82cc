// Improves an allotment by small random changes, where there are too many ways to try them all.
//
// A change is kept unless it's worse by more than a *margin*, which shrinks to nothing. That lets
// the search climb out of a plan that no single change improves.
import random
import ./design { Design }
import ./supply { Allotment, Cost, Pick, Supply }
import ./ties { Ties }

pub data Refiner { design: read Design, ties: read Ties, supplies: [Supply] }

pub fn Refiner.refine(self, first: Allotment, steps: Int, edit rng: random.Rng) -> Allotment {
  longest = @design.strips.map(pattern => @supplies[pattern].to_weave.repeat).max()
    else panic("the cloth has a strip")
  var best = first, current = first
  for left in reverse 0..steps {
    var next = current
    @vary(edit next, edit rng)
    count = next.starts.size
    @recut(edit next, if rng.chance(0.5) { count } else { max(rng.between(-count / 4, count), 0) })
    if next.sharing.cost < best.sharing.cost { best = next }
    margin = F64(longest) / 4.0 * (F64(left) / F64(steps)).powi(2)
    if is_tolerable(next.sharing.cost, current.sharing.cost, margin) { current = next }
  }

  best
}

// Waste on hand counts a little, since saving it may make room there for another piece.
fn is_tolerable(next: Cost, current: Cost, margin: F64) -> Bool {
  if next <= current { return true }
  next.new_bands == current.new_bands
    and F64(next.woven - current.woven) + F64(next.used - current.used) / 2.0 <= margin
}

fn Refiner.supply_of(self, strip: Size) -> read Supply { @supplies[@design.strips[strip]] }

// Makes one change, which may leave pieces on bands that have no room for them.
fn Refiner.vary(self, edit allotment: Allotment, edit rng: random.Rng) {
  edit picks = allotment.sharing.picks
  at = rng.below(picks.size)
  Pick { strip, band } = picks[at]
  (pattern, supply) = (@design.strips[strip], @supply_of(strip))
  var other = rng.below(picks.size)
  while @design.strips[picks[other].strip] != pattern { other = rng.below(picks.size) }
  match Move.all[rng.below(Move.all.size)] {
    :swap => {
      picks[at].strip = picks[other].strip
      picks[other].strip = strip
    }
    :join_other => {
      moved = Pick { strip, band: picks[other].band }
      _ = picks.remove(at)
      picks.insert(other, moved)
    }
    :change_band => {
      _ = picks.remove(at)
      picks.insert(rng.below(picks.size + 1), Pick {
        strip,
        band: rng.below(supply.on_hand.size + 1),
      })
    }
    :empty_band => {
      // Its pieces go last, each to the first band that has room.
      picks.sort_by(pick => pick.band == band and @design.strips[pick.strip] == pattern)
      for edit pick in picks {
        if pick.band == band and @design.strips[pick.strip] == pattern { pick.band = 0 }
      }
    }
    :realign => @ties.realign(edit allotment.starts, strip, edit rng)
  }
}

type Move = swap | join_other | change_band | empty_band | realign

// Cuts the pieces in turn, each from the next band if its own has no room, and works out the cost.
// From the pick `sliding` on, the first piece of each group slides it so as to waste least.
fn Refiner.recut(self, edit allotment: Allotment, sliding: Int) {
  count = allotment.starts.size
  var ends = @supplies.map(_ => List<Int>()), is_placed = List.filled(count, false)
  for index, edit pick in allotment.sharing.picks {
    (supply, group) = (@supply_of(pick.strip), @ties.group_of(pick.strip))
    edit own_ends = ends[@design.strips[pick.strip]]
    loop {
      own_ends.grow_to(pick.band + 1, 0)
      (stock, at) = (supply.stock(pick.band), own_ends[pick.band])
      if index >= sliding and not is_placed[group] {
        @ties.slide(edit allotment.starts, pick.strip, stock.start() + stock.first_clear(at))
      }

      if stock.next_end(at, allotment.starts[pick.strip]) is some(end) {
        own_ends[pick.band] = end
        break
      }

      // One of this many bands is new and unused, and so has room.
      pick.band = (pick.band + 1) % (supply.on_hand.size + count)
    }

    is_placed[group] = true
  }

  var cost = Cost {}
  for pattern, supply in @supplies {
    for band, end in ends[pattern] { cost = cost.plus(supply.cost(band, end)) }
  }

  allotment.sharing.cost = cost
}
