// Words a plan for the weaver.
import unicode
import ./cutting { Band, Cut, Totals }
import ./design { Design, Location, Pattern }
import ./lengths { shown, worth }
import ./plan { Plan }

// A line of a band's table, as it's printed.
type Row { from: Text, to: Text, length: Text, purpose: Text, begins: Text }

pub fn describe(design: Design, plan: Plan) -> Text {
  proved require every band in plan.bands { band.is_accounted_for(design.length, design.hem) }
  claim every index, band in plan.bands {
    result.contains(describe_band(design, band, number_of(plan.bands, index)))
  }

  var text = introduction(design)
  for index, band in plan.bands {
    invariant every done in 0..index {
      text.contains(describe_band(design, plan.bands[done], number_of(plan.bands, done)))
    }

    text.add("\n")
    text.add(describe_band(design, band, number_of(plan.bands, index)))
  }

  text + conclusion(design, plan)
}

fn introduction(design: Design) -> Text {
  var text = "Cut {design.strips.size.with_noun("piece")} of {design.measure(design.cut_length())}"
  if design.hem > 0 {
    text.add(", including a hem of {design.measure(design.hem)} at each end")
  }

  text
    + if design.has_one_band_each() {
      ".\nBegin each pattern with its first block, and measure the marks from there.\n"
    } else {
      ".\nBegin each new band with its first block. Measure marks from their band's beginning.\n"
    }
}

fn conclusion(design: Design, plan: Plan) -> Text {
  totals = plan.totals()
  sum = if design.on_hand.is_empty() {
    sum_woven(design, totals)
  } else {
    "{sum_on_hand(design, totals)} + {design.measure(totals.woven)} woven"
  }

  "\nIn all: {sum}\n{verdict(design.has_one_band_each(), plan.is_best)}\n"
}

table verdict(has_one_band_each: Bool, is_best: Bool) -> Str {
  true  | true  => "No other way to cut needs less weaving."
  true  | false => "This is the least weaving found. Not every choice of starting points was tried."
  false | true  => "This is the best way to cut."
  false | false => "This is the best way found. Not every way was tried."
}

// Bands are numbered within their pattern.
fn number_of(bands: [Band], index: Size) -> Int {
  require index < bands.size

  bands[..index].count(band => band.pattern == bands[index].pattern) + 1
}

fn title(design: Design, band: Band, number: Int) -> Text {
  name = design.patterns[band.pattern].name
  if design.has_one_band_each() { "Pattern {name}" } else { "Pattern {name}, band {number}" }
}

fn describe_band(design: Design, band: Band, number: Int) -> Text {
  proved require band.is_accounted_for(design.length, design.hem)
  claim if band.on_hand is none {
    result.starts_with(
      "{title(design, band, number)}: weave {shown(band.totals.woven)} {design.unit}."
    )
  }

  claim result.contains(in_columns(rows_of(design, design.patterns[band.pattern], band)))

  pattern = design.patterns[band.pattern]
  (source, sum) = match band.on_hand {
    some(had) =>
      ("{design.measure(had.length)} on hand (line {had.line})", sum_on_hand(design, band.totals))
    none => ("weave {design.measure(band.totals.woven)}", sum_woven(design, band.totals))
  }

  "{title(design, band, number)}: {source}. "
    + "It repeats every {design.measure(pattern.repeat())}.\n"
    + in_columns(rows_of(design, pattern, band))
    + "  {sum}\n"
}

// The empty cell indents the table.
fn in_columns(rows: [Row]) -> Text {
  var cells: List<List<Text>> = [["", "From", "To", "Length", "Use", "Begins"]]
  for row in rows {
    var line: List<Text> = ["", row.from, row.to, row.length, row.purpose]
    if not row.begins.is_empty() { line.push(row.begins) }
    cells.push(line)
  }

  unicode.format_table(cells, [:left, :right, :right, :right])
}

spec fn Row.spans(self, from: Int, to: Int) -> Bool {
  worth(@from) == from and worth(@to) == to and worth(@length) == to - from
}

spec fn Row.tells_of(self, design: Design, pattern: Pattern, band: Band, cut: Cut) -> Bool {
  @spans(cut.from, cut.to)
    and @purpose == "strip {cut.strip + 1}"
    and leads_to(@begins, design, pattern, (band.on_hand?.start else 0) + cut.from)
}

// Where the weaver ends up if she measures off each row in turn. It's none if a row doesn't begin
// where the last one ended, or isn't as long as it says.
spec fn measured_off(rows: [Row]) -> Int? {
  last = rows.last() else return 0
  from = try measured_off(rows[..rows.size - 1])
  to = try worth(last.to)
  if from < to and last.spans(from, to) { to } else { none }
}

fn rows_of(design: Design, pattern: Pattern, band: Band) -> List<Row> {
  proved require band.is_accounted_for(design.length, design.hem)
  claim measured_off(result)
    == if band.on_hand is some(had) { had.length } else { band.totals.woven }

  // Apart from waste, there's just a row for each cut, and one for anything that's left.
  claim every cut in band.cuts {
    any row in result { row.tells_of(design, pattern, band, cut) }
  }

  claim result.count(row => row.purpose != "waste") == band.cuts.size + min(band.totals.left, 1)
  claim if band.totals.left > 0 { result.last() is some(row) and row.purpose == "left" }

  var rows = List<Row>()
  for index, cut in band.cuts {
    invariant measured_off(rows) == if index == 0 { 0 } else { band.cuts[index - 1].to }
    invariant index == 0 or band.cuts[index - 1].to >= 0
    invariant rows.count(row => row.purpose != "waste") == index

    if cut.waste > 0 {
      rows.push(Row.new(cut.from - cut.waste, cut.from, "waste", ""))
    }

    begins = landmark(design, pattern, band.start() + cut.from)
    rows.push(Row.new(cut.from, cut.to, "strip {cut.strip + 1}", begins))
  }

  Totals { left, on_hand, .. } = band.totals
  if left > 0 { rows.push(Row.new(on_hand - left, on_hand, "left", "")) }
  rows
}

fn Row.new(from: Int, to: Int, purpose: Str, begins: Str) -> Row {
  claim if 0 <= from <= to { result.spans(from, to) }
  claim result.purpose == purpose and result.begins == begins

  Row { from: shown(from), to: shown(to), length: shown(to - from), purpose, begins }
}

// Counting repeats and blocks as these words say brings the weaver to the mark.
spec fn leads_to(words: [u8], design: Design, pattern: Pattern, mark: Int) -> Bool {
  opaque
  any location: Location {
    pattern.is_at(location, mark) and names(words, design, pattern, location)
  }
}

spec fn names(words: [u8], design: Design, pattern: Pattern, location: Location) -> Bool {
  require location.block < pattern.blocks.size

  Location { turn, block, depth } = location
  name = pattern.blocks[block].name
  if depth == 0 {
    return words == "at {name} (repeat {turn + 1}, block {block + 1})"
  }

  any number: Text {
    worth(number) == depth
      and words == "{number} {design.unit} into {name} (repeat {turn + 1}, block {block + 1})"
  }
}

// Says where a mark is by the blocks, which are easier to count than a long band is to measure.
fn landmark(design: Design, pattern: Pattern, mark: Int) -> Text {
  claim leads_to(result, design, pattern, mark)

  Location { turn, block, depth } = pattern.locate(mark)
  named = "{pattern.blocks[block].name} (repeat {turn + 1}, block {block + 1})"
  if depth == 0 { "at {named}" } else { "{design.measure(depth)} into {named}" }
}

fn sum_woven(design: Design, totals: Totals) -> Text {
  "{sum_cut(totals)} = {design.measure(totals.woven)} woven"
}

fn sum_on_hand(design: Design, totals: Totals) -> Text {
  "{sum_cut(totals)} + left {shown(totals.left)} = {design.measure(totals.on_hand)} on hand"
}

fn sum_cut(totals: Totals) -> Text {
  "pieces {shown(totals.pieces)} + hems {shown(totals.hems)} + waste {shown(totals.waste)}"
}
