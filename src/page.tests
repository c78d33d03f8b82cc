// Follows a printed page as a weaver would, knowing only her design, and expects each word of it to
// be true. Like the model, it calls none of the program's functions.
import ./design { Design, OnHand, Pattern }
import ./model { Laid }

// Cuts by the page, and sews the pieces together.
pub fn expect_true_page(design: Design, printed: Str) {
  var page = Page.new(printed)
  marks = page.cut_pieces(design)
  expect design.alignments.all(alignment => model.lines_up(design, alignment, marks))
  expect model.begins_as_asked(design, marks)
  expect page.read_preview(design, marks) == design.length
  expect page.is_finished()
}

// The lines that are still to be read, without the blank ones.
pub type Page { lines: Deque<Text> }

pub fn Page.new(text: Str) -> Page {
  var lines = Deque<Text>()
  for line in text.lines() {
    if not line.is_blank() { lines.push_back(line) }
  }

  Page { lines }
}

pub fn Page.is_finished(self) -> Bool { @lines.is_empty() }

// Takes the next line if it has this form, and returns the word that stands for each `_`.
pub fn Page.accept(edit self, form: Str) -> List<Text>? {
  words = (try @lines.first()).words().map(word => "{word}")
  wanted = form.words().list()
  if words.size != wanted.size { return none }
  var blanks = List<Text>()
  for index, word in words {
    if wanted[index] == "_" { blanks.push(word) } else if wanted[index] != word { return none }
  }

  _ = @lines.pop_front()
  blanks
}

pub fn Page.read(edit self, form: Str) -> List<Text> {
  @accept(form) else panic("expected '{form}', but the page says '{@lines.first() else ""}'")
}

// A printed length, in ticks.
pub fn measured(number: Str) -> Int {
  (whole, fraction) = number.cut('.')
  places = (fraction else "").pad_end(5, '0')
  expect places.size == 5
  "{whole}{places}".to_int() else panic("'{number}' isn't a length")
}

// What came of one band. `used` runs up to its last cut.
type Outcome { pieces: Int, used: Int, on_hand: Int, woven: Int }

fn has_warp_or_bands(design: Design) -> Bool { design.warp is not none or design.on_hand.size > 0 }

// Cuts every band as the page says, and returns where each strip's piece began.
pub fn Page.cut_pieces(edit self, design: Design) -> List<Int> {
  @read_heading(design)
  var marks = Map<Int, Int>(), bands = List<Outcome>()
  for pattern in 0..design.patterns.size { bands.append(@cut_pattern(design, pattern, edit marks)) }
  @read_totals("In all:", design, bands)
  (best, best_found) = if has_warp_or_bands(design) {
    ("This is the best way to cut.", "This is the best way found. Not every way was tried.")
  } else {
    (
      "No other way to cut needs less weaving.",
      "This is the least weaving found. Not every choice of starting points was tried.",
    )
  }

  if @accept(best) is none { _ = @read(best_found) }
  List.filled_by(design.strips.size, strip => marks.get(strip) else panic("a strip has no piece"))
}

fn Page.read_heading(edit self, design: Design) {
  pieces = if design.strips.size == 1 { "1 piece" } else { "{design.strips.size} pieces" }
  cut_length = design.hem + design.length + design.hem
  if design.hem == 0 {
    expect @read("Cut {pieces} of _ {design.unit}.").map(measured) == [cut_length]
  } else {
    form = "Cut {pieces} of _ {design.unit}, including a hem of _ {design.unit} at each end."
    expect @read(form).map(measured) == [cut_length, design.hem]
  }

  if has_warp_or_bands(design) {
    _ = @read(
      "Begin each new band with its first block. Measure marks from their band's beginning."
    )
  } else {
    _ = @read("Begin each pattern with its first block, and measure the marks from there.")
  }
}

fn Page.cut_pattern(
  edit self,
  design: Design,
  index: Size,
  edit marks: Map<Int, Int>,
) -> List<Outcome> {
  earlier = marks.size
  var bands = List<Outcome>()
  for had in design.on_hand.filter(each => each.pattern == index) {
    bands.push(@cut_band(design, index, bands.size + 1, had, edit marks))
  }

  var longest: Int = design.warp else Int.max_value()
  while marks.size < earlier + design.strips.count(each => each == index) {
    band = @cut_band(design, index, bands.size + 1, none, edit marks)
    expect 0 < band.woven <= longest
    longest = band.woven
    bands.push(band)
  }

  expect has_warp_or_bands(design) or bands.size <= 1

  // Pieces that begin alike go to their strips in rising order.
  repeat = design.patterns[index].blocks.sum(block => block.length)
  for _, alike in marks.entry_list()[earlier..].group_by(entry => entry.value % repeat) {
    expect alike.map(entry => entry.key).is_sorted()
  }

  bands
}

fn Page.cut_band(
  edit self,
  design: Design,
  index: Size,
  number: Int,
  had: OnHand?,
  edit marks: Map<Int, Int>,
) -> Outcome {
  pattern = design.patterns[index]
  title = if has_warp_or_bands(design) { "{pattern.name}, band {number}" } else { "{pattern.name}" }
  source = match had {
    some(band) => "_ {design.unit} on hand (line {band.line})"
    none => "weave _ {design.unit}"
  }

  heading = @read("Pattern {title}: {source}. It repeats every _ {design.unit}.").map(measured)
  _ = @read("From To Length Use Begins")

  var reached = 0, pieces = 0
  while not @lines[0].contains("+") and not @lines[0].ends_with("left") {
    if @accept("_ _ _ waste") is some(cells) { cut_off(cells, edit reached) }
    (mark, start) = (reached, had?.start else 0)
    (block, depth) = count_blocks_to(pattern, start + mark)
    begins = if depth == 0 { "at {block}" } else { "_ {design.unit} into {block}" }
    cells = @read("_ _ _ strip _ {begins}")
    if depth > 0 { expect measured(cells[4]) == depth }
    cut_off(cells, edit reached)
    expect reached - mark == design.hem + design.length + design.hem
    if had is some(band) {
      expect not band.flaws.any(flaw => flaw.from < reached and mark < flaw.to)
    }

    strip = (cells[3].to_int() else panic("a strip has a number")) - 1
    expect design.strips[strip] == index and not marks.has(strip)
    marks[strip] = start + mark
    pieces += 1
  }

  used = reached
  if had is some(band) {
    if @accept("_ _ _ left") is some(cells) { cut_off(cells, edit reached) }
    expect reached == band.length
  }

  expect heading == [reached, pattern.blocks.sum(block => block.length)]
  woven = if had is none { reached } else { 0 }
  outcome = Outcome { pieces, used, on_hand: reached - woven, woven }
  @read_totals("", design, [outcome])
  outcome
}

// A row has to begin where the last one ended, and be as long as it says.
fn cut_off(cells: [Text], edit reached: Int) {
  (from, to, length) = (measured(cells[0]), measured(cells[1]), measured(cells[2]))
  expect from == reached and to == from + length and length > 0
  reached = to
}

// Counts from the band's beginning. Returns the block that has this mark, and how deep in it that
// is.
fn count_blocks_to(pattern: Pattern, mark: Int) -> (Text, Int) {
  var at = 0, repeat = 1
  loop {
    for index, block in pattern.blocks {
      if mark < at + block.length {
        return ("{block.name} (repeat {repeat}, block {index + 1})", mark - at)
      }

      at += block.length
    }

    repeat += 1
  }
}

fn Page.read_totals(edit self, label: Str, design: Design, bands: [Outcome]) {
  (count, used) = (bands.sum(band => band.pieces), bands.sum(band => band.used))
  (on_hand, woven) = (bands.sum(band => band.on_hand), bands.sum(band => band.woven))
  (pieces, hems) = (count * design.length, count * 2 * design.hem)
  (waste, left) = (used - pieces - hems, on_hand + woven - used)
  cut = "{label} pieces _ + hems _ + waste _"
  if on_hand == 0 {
    expect @read("{cut} = _ {design.unit} woven").map(measured) == [pieces, hems, waste, woven]
  } else if label.is_empty() {
    expect @read("{cut} + left _ = _ {design.unit} on hand").map(measured)
      == [pieces, hems, waste, left, on_hand]
  } else {
    expect @read("{cut} + left _ = _ {design.unit} on hand + _ {design.unit} woven").map(measured)
      == [pieces, hems, waste, left, on_hand, woven]
  }
}

// Compares the preview with the cloth that these marks give. Returns how far down it was drawn.
pub fn Page.read_preview(edit self, design: Design, marks: [Int]) -> Int {
  unit = if design.unit.lower_ascii() == "in" { "inches" } else { design.unit }
  _ = @read("The finished cloth, in {unit} from the top. A letter marks where a block begins.")
  has_note = @accept("A small letter marks a block that's cut by the top edge.") is not none
  _ = @read(List.filled_by(marks.size, strip => "{strip + 1}").join(" "))

  // A row with no level carries on the one above it.
  var rows = List<(Int?, List<Text>)>()
  cells = "_ ".repeat(marks.size)
  while @accept("_ {cells}") is some(row) {
    rows.push((measured(row[0]), copy row[1..]))
    while not @lines[0].trim()[0].is_digit() and @accept(cells) is some(more) {
      rows.push((none, more))
    }
  }

  bottom = measured(@read("_")[0])
  cloth = List.filled_by(marks.size, strip => {
    model.laid_blocks(Design { ..design, length: bottom }, strip, marks[strip])
      .filter(laid => laid.to > 0 and laid.from < bottom)
  })

  showing = cloth.flat_map(blocks => blocks)
  legend = @read_legend()
  expect Set.of(legend.keys()) == Set.of(showing.map(laid => laid.name))
  expect rows.filter_map(row => row.0)
    == Set.of(showing.map(laid => max(laid.from, 0))).keys().sorted()

  // The first row and the legend leave just one block that each strip could begin with.
  for strip, drawn in rows[0].1 { expect names_for(drawn, legend) == [cloth[strip][0].name] }
  expect has_note == rows[0].1.any(drawn => drawn != drawn.upper_ascii())

  var level = 0
  for (label, drawn) in rows {
    level = label else level
    expect drawn == cloth.map(blocks => picture_at(blocks, level, label is not none, legend))
  }

  if bottom != design.length {
    form = "Only the top _ {design.unit} of _ {design.unit} is drawn,"
      + " as there are too many blocks to draw them all."
    expect bottom < design.length and @read(form).map(measured) == [bottom, design.length]
  }

  bottom
}

// How each name's block begins, as in `#A#`.
fn Page.read_legend(edit self) -> Map<Text, Text> {
  var legend = Map<Text, Text>()
  while @accept("_ _") is some([picture, name]) {
    expect not legend.has(name) and not legend.values().has(picture)
    legend[name] = picture
  }

  legend
}

// The names that a cell could stand for.
fn names_for(drawn: Str, legend: Map<Text, Text>) -> List<Text> {
  legend.keys().filter(name => {
    legend.get(name) is some(picture)
      and (drawn.upper_ascii() == picture or drawn == texture_of(picture))
  })
}

fn picture_at(blocks: [Laid], level: Int, is_labeled: Bool, legend: Map<Text, Text>) -> Text {
  block = blocks.first_where(laid => laid.from <= level < laid.to) else panic("a strip has no gaps")
  picture = legend.get(block.name) else panic("the legend has every name")
  if is_labeled and level == 0 and block.from < 0 and legend.size > 10 {
    return picture.lower_ascii()
  }

  if is_labeled and block.from == level { picture } else { texture_of(picture) }
}

// A label of two letters leaves its texture only at the end, as in `AA+`.
fn texture_of(picture: Str) -> Text { picture.last_bytes(1).repeat(picture.size) }

// Edits the lines that the offer names, and expects each to be one that she allowed to change.
pub fn Page.follow_offer(edit self, design: Design) -> Design {
  var edited = design
  while @accept("line _ _ in pattern _ from _ to _ {design.unit}") is some(words) {
    edit pattern = edited.patterns.first_where(each => "{each.name}," == words[2])
      else panic("the offer names a pattern")
    edit block = pattern.blocks.first_where(each => "{each.line}:" == words[0])
      else panic("the offer names one of its lines")
    expect block.name == words[1] and block.length == measured(words[3])

    // She can only type four decimal places.
    length = measured(words[4])
    expect length != block.length and length % 10 == 0
    expect block.leeway is some(leeway) and leeway.shortest <= length <= leeway.longest
    block.length = length
  }

  edited
}
