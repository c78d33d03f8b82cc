// Words a plan for the weaver.
import unicode
import ./cutting { Band, Cut, Totals }
import ./design { Design, Location, Pattern }
import ./lengths { shown, worth }
import ./plan { Plan }

// A line of a band's table, as it's printed.
type Row { from: Text, to: Text, length: Text, purpose: Text, begins: Text }

pub fn describe(design: Design, plan: Plan) -> Text {
  proved require every band in plan.bands { band.is_accounted_for(design.length, design.hem) }
  require plan.bands.size == design.patterns.size
  claim every index, band in plan.bands {
    band.cuts.is_empty() or result.contains(describe_band(design, design.patterns[index], band))
  }

  var text = "Cut {design.strips.size.with_noun("piece")} of {design.measure(design.cut_length())}"
  if design.hem > 0 {
    text.add(", including a hem of {design.measure(design.hem)} at each end")
  }

  text.add(".\nBegin each pattern with its first block, and measure the marks from there.\n")
  for index, band in plan.bands {
    invariant every done in 0..index {
      plan.bands[done].cuts.is_empty()
        or text.contains(describe_band(design, design.patterns[done], plan.bands[done]))
    }

    if not band.cuts.is_empty() {
      text.add("\n")
      text.add(describe_band(design, design.patterns[index], band))
    }
  }

  text + conclusion(design, plan)
}

fn conclusion(design: Design, plan: Plan) -> Text {
  "\nIn all: {describe_totals(design, plan.totals())}\n"
    + if plan.is_least {
      "No other way to cut needs less weaving.\n"
    } else {
      "This is the least weaving found. Not every choice of starting points was tried.\n"
    }
}

fn describe_band(design: Design, pattern: Pattern, band: Band) -> Text {
  proved require band.is_accounted_for(design.length, design.hem)
  claim result.starts_with(
    "Pattern {pattern.name}: weave {shown(band.totals.woven)} {design.unit}."
  )
  claim result.contains(in_columns(rows_of(design, pattern, band)))

  "Pattern {pattern.name}: weave {design.measure(band.totals.woven)}. "
    + "It repeats every {design.measure(pattern.repeat())}.\n"
    + in_columns(rows_of(design, pattern, band))
    + "  {describe_totals(design, band.totals)}\n"
}

// The empty cell indents the table.
fn in_columns(rows: [Row]) -> Text {
  var cells: List<List<Text>> = [["", "From", "To", "Length", "Use", "Begins"]]
  for row in rows {
    var line: List<Text> = ["", row.from, row.to, row.length, row.purpose]
    if not row.begins.is_empty() { line.push(row.begins) }
    cells.push(line)
  }

  unicode.format_table(cells, [:left, :right, :right, :right])
}

spec fn Row.spans(self, from: Int, to: Int) -> Bool {
  worth(@from) == from and worth(@to) == to and worth(@length) == to - from
}

spec fn Row.tells_of(self, design: Design, pattern: Pattern, cut: Cut) -> Bool {
  @spans(cut.from, cut.to)
    and @purpose == "strip {cut.strip + 1}"
    and leads_to(@begins, design, pattern, cut.from)
}

// Where the weaver ends up if she measures off each row in turn. It's none if a row doesn't begin
// where the last one ended, or isn't as long as it says.
spec fn measured_off(rows: [Row]) -> Int? {
  last = rows.last() else return 0
  from = try measured_off(rows[..rows.size - 1])
  to = try worth(last.to)
  if from < to and last.spans(from, to) { to } else { none }
}

fn rows_of(design: Design, pattern: Pattern, band: Band) -> List<Row> {
  proved require band.is_accounted_for(design.length, design.hem)
  claim measured_off(result) == band.totals.woven

  // Apart from waste, there's just a row for each cut.
  claim every cut in band.cuts {
    any row in result { row.tells_of(design, pattern, cut) }
  }

  claim result.count(row => row.purpose != "waste") == band.cuts.size

  var rows = List<Row>()
  for index, cut in band.cuts {
    invariant measured_off(rows) == if index == 0 { 0 } else { band.cuts[index - 1].to }
    invariant index == 0 or band.cuts[index - 1].to >= 0
    invariant rows.count(row => row.purpose != "waste") == index

    if cut.waste > 0 {
      rows.push(Row.new(cut.from - cut.waste, cut.from, "waste", ""))
    }

    piece = Row.new(cut.from, cut.to, "strip {cut.strip + 1}", landmark(design, pattern, cut.from))
    rows.push(piece)
  }

  rows
}

fn Row.new(from: Int, to: Int, purpose: Str, begins: Str) -> Row {
  claim if 0 <= from <= to { result.spans(from, to) }
  claim result.purpose == purpose and result.begins == begins

  Row { from: shown(from), to: shown(to), length: shown(to - from), purpose, begins }
}

// Counting repeats and blocks as these words say brings the weaver to the mark.
spec fn leads_to(words: [u8], design: Design, pattern: Pattern, mark: Int) -> Bool {
  opaque
  any location: Location {
    pattern.is_at(location, mark) and names(words, design, pattern, location)
  }
}

spec fn names(words: [u8], design: Design, pattern: Pattern, location: Location) -> Bool {
  require location.block < pattern.blocks.size

  Location { turn, block, depth } = location
  name = pattern.blocks[block].name
  if depth == 0 {
    return words == "at {name} (repeat {turn + 1}, block {block + 1})"
  }

  any number: Text {
    worth(number) == depth
      and words == "{number} {design.unit} into {name} (repeat {turn + 1}, block {block + 1})"
  }
}

// Says where a mark is by the blocks, which are easier to count than a long band is to measure.
fn landmark(design: Design, pattern: Pattern, mark: Int) -> Text {
  claim leads_to(result, design, pattern, mark)

  Location { turn, block, depth } = pattern.locate(mark)
  named = "{pattern.blocks[block].name} (repeat {turn + 1}, block {block + 1})"
  if depth == 0 { "at {named}" } else { "{design.measure(depth)} into {named}" }
}

fn describe_totals(design: Design, totals: Totals) -> Text {
  "pieces {shown(totals.pieces)} + hems {shown(totals.hems)} + waste {shown(totals.waste)}"
    + " = {design.measure(totals.woven)} woven"
}
