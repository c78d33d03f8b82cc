// Fits a plan that was made with no bands on hand to a design that has some. It saves weaving by
// cutting all the pieces of a new band from one that's on hand.
import ./design { Design }
import ./stock { Stock }
import ./supply { Allotment, Pick, Sharing, supplies_of }

// Renumbers the bands of an allotment that was made with none on hand.
pub fn after_those_on_hand(design: Design, take allotment: Allotment) -> Allotment {
  supplies = supplies_of(design)
  for edit pick in allotment.sharing.picks {
    pick.band += supplies[design.strips[pick.strip]].on_hand.size
  }

  allotment
}

// The allotment has to use only new bands. The longest choose first, which saves the most unless a
// band on hand has a `from` or a flaw, since whatever has room for one has room for a shorter one.
pub fn reuse(design: Design, allotment: Allotment) -> Allotment {
  starts = allotment.starts
  var sharing = Sharing {}
  for pattern, supply in supplies_of(design) {
    picks = allotment.sharing.picks.filter(pick => design.strips[pick.strip] == pattern)
    runs = picks.group_by(pick => pick.band).values()
    var unused = List.filled_by(supply.on_hand.size, band => band)
    for run in runs.sorted_by(each => -end_on(supply.to_weave, each, starts)) {
      roomy = unused.find_where(band => has_room(supply.stock(band), run, starts))
      band = if roomy is some(index) { unused.remove(index) } else { run[0].band }
      sharing.picks.extend(run.map(pick => Pick { ..pick, band }))
      sharing.cost = sharing.cost.plus(supply.cost(band, end_on(supply.stock(band), run, starts)))
    }
  }

  Allotment { starts, sharing }
}

fn has_room(stock: Stock, run: [Pick], starts: [Int]) -> Bool {
  stock.reaches(end_on(stock, run, starts))
}

// Where the last of these cuts would be. That may be past the band's end.
fn end_on(stock: Stock, run: [Pick], starts: [Int]) -> Int {
  var end = 0
  for pick in run {
    end = stock.next_mark(end, starts[pick.strip]) + stock.cut_length
  }

  end
}
