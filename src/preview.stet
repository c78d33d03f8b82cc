// Draws the finished cloth as text, from the cutting marks.
//
// A new row begins wherever any block does, so no block is too small to show, and two blocks begin
// on the same row only if they're exactly level. Extra rows keep the picture roughly to scale.
import ./design { Design, Location, Pattern }
import ./lengths { shown }

const textures = "#.=:%~+/*-"
const rows_to_scale = 36

// A cloth may have billions of blocks, so the picture stops at whichever of these comes first.
const max_rows = 10_000
const max_cells = 1_000_000

// A stretch of the cloth, measured from its top, with where each strip is as the stretch begins.
type Row { from: Int, to: Int, strips: List<Location> }

type Look =
  | capital  // `#A#`, where a block begins
  | small    // `#a#`, where the top edge cuts it
  | texture  // `###`, where it carries on

// The rows, and all that has to be known of them as a whole before any is drawn.
type Picture {
  rows: List<Row>,
  keys: Map<Text, Size>,
  bottom: Int,   // how far down the cloth it goes
  margin: Size,  // the width of the levels on its left
  cell_width: Int,
  has_small_letters: Bool,
}

pub fn draw(design: Design, marks: [Int], row_limit: Int = max_rows) -> Text {
  // The rows are those of this cloth, cut at these marks.
  claim top_rows(design, marks, _) returned _

  rows = top_rows(design, marks, min(row_limit, max_cells.ceil_div(marks.size)))
  picture = Picture.new(design, rows)
  var text = picture.heading(design)
  for row in picture.rows { picture.draw_row(edit text, design, row) }
  text.add(picture.line(shown(picture.bottom), []))
  text.add(picture.legend())
  text.add(picture.footnote(design))
  text
}

fn Picture.new(design: Design, take rows: List<Row>) -> Picture {
  keys = keys_of(design, rows)
  bottom = rows[rows.size - 1].to
  margin = rows.map(row => shown(row.to).size).max() else panic("the cloth has a row")
  cell_width = max(3, max("{design.strips.size}".size, letters(keys.size).size))

  // Once two names share a texture, that alone can't say which block the top edge cuts.
  has_small_letters = keys.size > textures.size and rows[0].strips.any(top => top.depth > 0)
  Picture { rows, keys, bottom, margin, cell_width, has_small_letters }
}

fn Picture.heading(self, design: Design) -> Text {
  unit = if design.unit.equals_no_case_ascii("in") { "inches" } else { design.unit }
  var text = "The finished cloth, in {unit} from the top. A letter marks where a block begins.\n"
  if @has_small_letters {
    text.add("A small letter marks a block that's cut by the top edge.\n")
  }

  numbers = List.filled_by(design.strips.size, strip => centered("{strip + 1}", " ", @cell_width))
  text + @line("", numbers)
}

// Adds the row's own line, and as many more as keep it to scale.
fn Picture.draw_row(self, edit text: Text, design: Design, row: Row) {
  height = ((row.to - row.from) * rows_to_scale + @bottom / 2) / @bottom
  var first = List<Text>(), rest = List<Text>()
  for strip in 0..row.strips.size {
    key = @keys.get(row.name_on(design, strip)) else panic("each name has a key")
    first.push(@cell(key, @first_look(row, strip)))
    if height > 1 { rest.push(@cell(key, :texture)) }
  }

  text.add(@line(shown(row.from), first))
  for _ in 1..height { text.add(@line("", rest)) }
}

fn Picture.first_look(self, row: Row, strip: Size) -> Look {
  if row.strips[strip].depth == 0 { return :capital }
  if row.from == 0 and @has_small_letters { :small } else { :texture }
}

fn Picture.legend(self) -> Text {
  var text = "\n"
  for name, key in @keys { text.add("  {@cell(key, :capital)} {name}\n") }
  text
}

fn Picture.footnote(self, design: Design) -> Text {
  if @bottom == design.length { return "" }
  "\nOnly the top {design.measure(@bottom)} of {design.measure(design.length)} is drawn"
    + ", as there are too many blocks to draw them all.\n"
}

// Each strip is where the row says that it is, and stays in that block for the whole row.
spec fn Row.is_true(self, design: Design, marks: [Int]) -> Bool {
  @from < @to <= design.length and @strips.size == marks.size and every strip, location in @strips {
    design.strips.get(strip) is some(index)
      and design.patterns.get(index) is some(pattern)
      and pattern.is_at(location, marks[strip] + design.hem + @from)
      and location.depth + @to - @from <= pattern.blocks[location.block].length
  }
}

fn top_rows(design: Design, marks: [Int], row_limit: Int) -> List<Row> {
  require row_limit > 0
  claim every row in result { row.is_true(design, marks) }

  // The rows run from the top with no gap, and stop only at the bottom or the limit.
  claim 0 < result.size <= row_limit
  claim every index, row in result {
    row.from == if index == 0 { 0 } else { result[index - 1].to }
  }

  claim result.size == row_limit or result[result.size - 1].to == design.length

  var rows = List<Row>(), from = 0
  var strips =
    List.filled_by(marks.size, strip => design.pattern_of(strip).locate(marks[strip] + design.hem))
  while from < design.length and rows.size < row_limit {
    invariant strips.size == marks.size and every strip, location in strips {
      strip < design.strips.size
        and design.strips[strip] < design.patterns.size
        and design.pattern_of(strip).is_at(location, marks[strip] + design.hem + from)
    }

    var height = design.length - from
    for strip, location in strips {
      invariant 0 < height <= design.length - from
      invariant every done in 0..strip {
        strips[done].depth + height <= design.pattern_of(done).blocks[strips[done].block].length
      }

      height = min(height, design.pattern_of(strip).blocks[location.block].length - location.depth)
    }

    rows.push(Row { from, to: from + height, strips })
    strips =
      List.filled_by(marks.size, strip => advanced(design.pattern_of(strip), strips[strip], height))
    from += height
  }

  rows
}

// Goes on along the band, at most to the end of the block.
fn advanced(pattern: Pattern, location: Location, distance: Int) -> Location {
  require location.block < pattern.blocks.size
  claim if 0 <= location.depth + distance <= pattern.blocks[location.block].length {
    pattern.is_at(
      result,
      pattern.woven_at(location.block, location.turn) + location.depth + distance,
    )
  }

  Location { turn, block, depth } = location
  if depth + distance < pattern.blocks[block].length {
    Location { turn, block, depth: depth + distance }
  } else if block + 1 < pattern.blocks.size {
    Location { turn, block: block + 1, depth: 0 }
  } else {
    Location { turn: turn + 1, block: 0, depth: 0 }
  }
}

fn Row.name_on(self, design: Design, strip: Size) -> Str {
  design.pattern_of(strip).blocks[@strips[strip].block].name
}

// Numbers the names that show, down each strip in turn.
fn keys_of(design: Design, rows: [Row]) -> Map<Text, Size> {
  var keys = Map<Text, Size>()
  for strip in 0..design.strips.size {
    for row in rows {
      next_key = keys.size
      _ = keys.get_or_insert(row.name_on(design, strip), next_key)
    }
  }

  keys
}

fn Picture.line(self, label: Str, cells: [Text]) -> Text {
  "  {label.pad_start(@margin)} {cells.join(" ")}".trim_end() + "\n"
}

fn Picture.cell(self, key: Size, look: Look) -> Text {
  label = match look {
    :capital => letters(key)
    :small => letters(key).lower_ascii()
    :texture => ""
  }

  texture = Char(textures[key % textures.size])
  centered(label, "{texture}", @cell_width)
}

fn centered(label: Str, fill: Str, width: Int) -> Text {
  spare = width - label.size
  fill.repeat(spare / 2) + label + fill.repeat(spare - spare / 2)
}

// A to Z, then AA, AB and so on.
fn letters(key: Size) -> Text {
  last = Char(u8(65 + key % 26))
  if key < 26 { "{last}" } else { "{letters(key / 26 - 1)}{last}" }
}
