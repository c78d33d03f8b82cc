// The bands that a pattern's pieces can come from, and what it costs to use them.
import ./design { Design }
import ./stock { Stock }

// Plans are compared by these, in this order. `used` counts each band on hand up to its last cut.
pub data Cost { new_bands: Int = 0, woven: Int = 0, used: Int = 0 }

pub Cost is Ordered

pub fn Cost.plus(self, other: Cost) -> Cost {
  Cost {
    new_bands: @new_bands + other.new_bands,
    woven: @woven + other.woven,
    used: @used + other.used,
  }
}

pub fn Cost.weaving(self) -> (Int, Int) { (@new_bands, @woven) }

// Bands are counted from 0: first those on hand, and then any number of new ones.
pub data Supply { on_hand: List<Stock>, to_weave: Stock }

// One for each pattern.
pub fn supplies_of(design: Design) -> List<Supply> {
  List.filled_by(design.patterns.size, pattern => {
    (repeat, cut_length) = (design.patterns[pattern].repeat(), design.cut_length())
    bands = design.on_hand.filter(band => band.pattern == pattern)
    Supply {
      on_hand: bands.map(band => Stock.woven(band, repeat, cut_length)),
      to_weave: Stock.to_weave(pattern, design.warp, repeat, cut_length),
    }
  })
}

pub fn Supply.stock(self, band: Size) -> read Stock {
  if band < @on_hand.size { @on_hand[band] } else { @to_weave }
}

// The starts that let a piece begin just where a band does or a flaw ends.
pub fn Supply.openings(self) -> List<Int> {
  Set.of(@to_weave.openings() + @on_hand.flat_map(stock => stock.openings())).keys()
}

// Of a band whose last cut is at `end`, which is 0 if nothing is cut from it.
pub fn Supply.cost(self, band: Size, end: Int) -> Cost {
  if band < @on_hand.size { Cost { used: end } } else { Cost { new_bands: end.sign(), woven: end } }
}

// A strip's piece is cut from this band of its pattern, after those picked from it before.
pub data Pick { strip: Size, band: Size }

// Which pieces come from which bands.
pub data Sharing { picks: List<Pick> = [], cost: Cost = Cost {} }

// A sharing of the whole cloth, whose strips have these starts.
pub data Allotment { starts: List<Int>, sharing: Sharing }

pub fn cheapest(allotments: [Allotment]) -> Allotment {
  allotments.min_by(each => each.sharing.cost) else panic("the solver allows some starts")
}
