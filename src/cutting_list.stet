// Words a plan for the weaver.
import unicode
import ./cutting { Band, Totals }
import ./design { Design, Location, Pattern }
import ./lengths { shown }
import ./plan { Plan }

pub fn describe(design: Design, plan: Plan) -> Text {
  var text = "Cut {design.strips.size.with_noun("piece")} of {design.measure(design.cut_length())}"
  if design.hem > 0 {
    text.add(", including a hem of {design.measure(design.hem)} at each end")
  }

  text.add(".\nBegin each pattern with its first block, and measure the marks from there.\n")
  for index, band in plan.bands {
    if not band.cuts.is_empty() {
      text.add("\n{describe_band(design, design.patterns[index], band)}")
    }
  }

  text.add("\nIn all: {describe_totals(design, plan.totals())}\n")
  text
    + if plan.is_least {
      "No other way to cut needs less weaving.\n"
    } else {
      "This is the least weaving found. Not every choice of starting points was tried.\n"
    }
}

fn describe_band(design: Design, pattern: Pattern, band: Band) -> Text {
  var rows: List<List<Text>> = [["", "From", "To", "Length", "Use", "Begins"]]
  for cut in band.cuts {
    if cut.waste > 0 { rows.push(row(cut.from - cut.waste, cut.from, "waste")) }
    rows.push(
      row(cut.from, cut.to, "strip {cut.strip + 1}") + [landmark(design, pattern, cut.from)]
    )
  }

  "Pattern {pattern.name}: weave {design.measure(band.totals.woven)}. "
    + "It repeats every {design.measure(pattern.repeat())}.\n"
    + unicode.format_table(rows, [:left, :right, :right, :right])
    + "  {describe_totals(design, band.totals)}\n"
}

// The empty cell indents the table.
fn row(from: Int, to: Int, purpose: Str) -> List<Text> {
  ["", shown(from), shown(to), shown(to - from), purpose]
}

// Says where a mark is by the blocks, which are easier to count than a long band is to measure.
fn landmark(design: Design, pattern: Pattern, mark: Int) -> Text {
  Location { turn, block, depth } = pattern.locate(mark)
  named = "{pattern.blocks[block].name} (repeat {turn + 1}, block {block + 1})"
  if depth == 0 { "at {named}" } else { "{design.measure(depth)} into {named}" }
}

fn describe_totals(design: Design, totals: Totals) -> Text {
  "pieces {shown(totals.pieces)} + hems {shown(totals.hems)} + waste {shown(totals.waste)}"
    + " = {design.measure(totals.woven)} woven"
}
