// Quickly shares one pattern's pieces among its bands, by filling each band in turn.
import ./cutting { Piece }
import ./ordering
import ./stock { Stock }
import ./supply { Pick, Sharing, Supply }

pub fn fill(supply: Supply, pieces: [Piece]) -> Sharing {
  var sharing = Sharing {}, uncut = copy pieces, band: Size = 0
  while not uncut.is_empty() {
    stock = supply.stock(band)
    run = take_all(stock, edit uncut) else take_nearest(stock, edit uncut)
    if run.pieces.is_empty() and stock.on_hand is none { panic("the warp has room for any piece") }
    sharing.picks.extend(run.pieces.map(piece => Pick { strip: piece.strip, band }))
    sharing.cost = sharing.cost.plus(supply.cost(band, run.end))
    band += 1
  }

  sharing
}

// The pieces of one band, in order, and where the last of them ends.
type Run { pieces: List<Piece> = [], end: Int = 0 }

// Returns none unless the band is new, and they all fit on it in their best order.
fn take_all(stock: Stock, edit uncut: List<Piece>) -> Run? {
  if stock.on_hand is not none or not stock.reaches(uncut.size * stock.cut_length) { return none }
  pieces = ordering.best_order(uncut, stock.repeat, stock.cut_length)
  var end = 0
  for piece in pieces { end = try stock.next_end(end, piece.start) }
  uncut.clear()
  Run { pieces, end }
}

// Keeps taking the piece that comes round soonest, until none fits.
fn take_nearest(stock: Stock, edit uncut: List<Piece>) -> Run {
  var run = Run {}
  while uncut.find_min_by(piece => stock.next_mark(run.end, piece.start)) is some(nearest) {
    run.end = stock.next_end(run.end, uncut[nearest].start) else break
    run.pieces.push(uncut.remove(nearest))
  }

  run
}
