// Saves weaving by cutting all the pieces of a new band from one that's on hand.
import ./design { Design }
import ./stock { Stock }
import ./supply { Allotment, Pick, Sharing, Supply }

// The allotment has to use only new bands. The longest choose first, which saves the most unless a
// band on hand has a `from` or a flaw, since whatever has room for one has room for a shorter one.
pub fn reuse(design: Design, supplies: [Supply], allotment: Allotment) -> Allotment {
  starts = allotment.starts
  var sharing = Sharing {}
  for pattern, supply in supplies {
    picks = allotment.sharing.picks.filter(pick => design.strips[pick.strip] == pattern)
    runs = picks.group_by(pick => pick.band).values()
    var unused = List.filled_by(supply.on_hand.size, band => band)
    for run in runs.sorted_by(each => -end_on(supply.to_weave, each, starts)) {
      roomy = unused.find_where(band => has_room(supply.stock(band), run, starts))
      band = if roomy is some(index) { unused.remove(index) } else { run[0].band }
      sharing.picks.extend(run.map(pick => Pick { ..pick, band }))
      sharing.cost = sharing.cost.plus(supply.cost(band, end_on(supply.stock(band), run, starts)))
    }
  }

  Allotment { starts, sharing }
}

fn has_room(stock: Stock, run: [Pick], starts: [Int]) -> Bool {
  stock.reaches(end_on(stock, run, starts))
}

// Where the last of these cuts would be. That may be past the band's end.
fn end_on(stock: Stock, run: [Pick], starts: [Int]) -> Int {
  var end = 0
  for pick in run {
    end = stock.next_mark(end, starts[pick.strip]) + stock.cut_length
  }

  end
}
