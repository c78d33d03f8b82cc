// Finds the best way to share one pattern's pieces among its bands.
//
// Pieces that start alike are of one *kind*. A *batch* has some of each kind, and is numbered by
// taking those counts as digits. It never hurts to end a cut sooner, so each band has one best way
// to cut each batch. The best sharing of a batch gives part of it to one band, and shares the rest
// in its own best way.
import ./cutting { Piece }
import ./stock { Stock }
import ./supply { Cost, Pick, Sharing, Supply }

// Each of these pieces adds `weight` to a batch's number.
type Kind { start: Int, strips: List<Size>, weight: Int }

fn Kind.count_in(self, batch: Int) -> Int { batch / @weight % (@strips.size + 1) }

// How a band's cuts end, when it gives a batch as soon as it can.
type Ending { at: Int, last_kind: Size }

// For each batch, how one band would cut it whole, and what part of it that band should take.
type Table { endings: List<Ending?>, parts: List<Int> }

// Roughly how many steps `best` would take. That may be far too many to count in an Int.
pub fn work(supply: Supply, pieces: [Piece]) -> F64 {
  var batches = 1.0, parts = 1.0
  kinds = pieces.group_by(piece => piece.start)
  for _, alike in kinds {
    batches *= F64(alike.size + 1)
    parts *= F64((alike.size + 1) * (alike.size + 2) / 2)
  }

  flaws = supply.on_hand.filter_map(stock => stock.on_hand?.flaws.size).sum()
  bands = supply.on_hand.size + 1
  F64(bands) * parts + F64(20 * bands + flaws) * batches * F64(kinds.size + 1)
}

pub fn best(supply: Supply, pieces: [Piece]) -> Sharing {
  var kinds = List<Kind>(), batches = 1
  for start, alike in pieces.group_by(piece => piece.start) {
    kinds.push(Kind { start, strips: alike.map(piece => piece.strip), weight: batches })
    batches *= alike.size + 1
  }

  // New bands come first, since they alone can give any batch.
  var costs = List.filled(batches, Cost {}), tables = List<Table>()
  for band in reverse 0..supply.on_hand.size + 1 {
    tables.push(add_band(supply, band, kinds, edit costs))
  }

  Sharing { picks: picks_for(batches - 1, kinds, tables.reversed()), cost: costs[batches - 1] }
}

// Lowers the cost of each batch to what it is if this band can be used too.
fn add_band(supply: Supply, band: Size, kinds: [Kind], edit costs: [Cost]) -> Table {
  endings = endings_on(supply.stock(band), kinds, costs.size)
  var parts = List.filled(costs.size, 0)
  for step in 1..costs.size {
    // If the smaller batches are done first, their costs already use this band. That's right for a
    // new one, of which there can be many.
    batch = if band == supply.on_hand.size { step } else { costs.size - step }
    var least: Cost? = if band == supply.on_hand.size { none } else { costs[batch] }
    for part in parts_of(batch, kinds)[1..] {
      ending = endings[part] else continue
      cost = costs[batch - part].plus(supply.cost(band, ending.at))
      if least is some(known) and known <= cost { continue }
      least = cost
      parts[batch] = part
    }

    costs[batch] = least else panic("the warp has room for any piece")
  }

  Table { endings, parts }
}

// An ending is none if the band has no room for that batch.
fn endings_on(stock: Stock, kinds: [Kind], batches: Int) -> List<Ending?> {
  var endings: List<Ending?> = [Ending { at: 0, last_kind: 0 }]
  for batch in 1..batches {
    var soonest: Ending? = none
    for last_kind, kind in kinds {
      if kind.count_in(batch) == 0 { continue }
      before = endings[batch - kind.weight] else continue
      at = stock.next_end(before.at, kind.start) else continue
      if not (soonest is some(known) and known.at < at) { soonest = Ending { at, last_kind } }
    }

    endings.push(soonest)
  }

  endings
}

// Every batch that can be taken from this one, beginning with the empty one.
fn parts_of(batch: Int, kinds: [Kind]) -> List<Int> {
  var parts: List<Int> = [0]
  for kind in kinds {
    added = parts.size * kind.count_in(batch)
    for smaller in 0..added { parts.push(parts[smaller] + kind.weight) }
  }

  parts
}

// There's a table for each band on hand, and then one for all the new bands.
fn picks_for(whole: Int, kinds: [Kind], tables: [Table]) -> List<Pick> {
  var last_first = List<Pick>(), uncut = whole, band: Size = 0
  while uncut > 0 {
    Table { endings, parts } = tables[min(band, tables.size - 1)]
    var part = parts[uncut]
    while part > 0 {
      kind = kinds[endings[part]?.last_kind else panic("a band only takes what it has room for")]
      part -= kind.weight
      uncut -= kind.weight
      last_first.push(Pick { strip: kind.strips[kind.count_in(uncut)], band })
    }

    band += 1
  }

  last_first.reversed()
}
