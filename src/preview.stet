// Draws the finished cloth as text, from the cutting marks.
//
// A new row begins wherever any block does, so no block is too small to show, and two blocks begin
// on the same row only if they're exactly level. Extra rows keep the picture roughly to scale.
import ./design { Design }
import ./lengths { shown }

const textures = "#.=:%~+/*-"
const rows_to_scale = 36

// A block that shows, measured from the top of the cloth. Blocks of one name have the same key.
type Patch { key: Size, from: Int, to: Int }

pub fn draw(design: Design, marks: [Int]) -> Text {
  var keys = Map<Text, Size>(), columns = List<List<Patch>>()
  for strip, mark in marks { columns.push(patches(design, strip, mark, edit keys)) }

  var levels = columns.flat_map(column => column.map(patch => max(patch.from, 0))).sorted()
  levels.dedup()
  levels.push(design.length)

  margin = levels.map(level => shown(level).size).max() else panic("the cloth has a top")
  width = max(3, max("{marks.size}".size, letters(keys.size).size))
  var text =
    "The finished cloth, in {design.unit} from the top. A letter marks where a block begins.\n"
  text.add(
    line("", margin, List.filled_by(marks.size, strip => centered("{strip + 1}", " ", width)))
  )
  for index in 1..levels.size {
    level = levels[index - 1]
    row = columns.map(column => column[column.partition_point(patch => patch.to <= level)])
    text.add(
      line(shown(level), margin, row.map(patch => cell(patch.key, patch.from == level, width)))
    )
    for _ in 1..((levels[index] - level) * rows_to_scale + design.length / 2) / design.length {
      text.add(line("", margin, row.map(patch => cell(patch.key, false, width))))
    }
  }

  text.add(line(shown(design.length), margin, []) + "\n")
  for name, key in keys { text.add("  {cell(key, true, width)} {name}\n") }
  text
}

fn patches(design: Design, strip: Size, mark: Int, edit keys: Map<Text, Size>) -> List<Patch> {
  pattern = design.pattern_of(strip)
  var found = List<Patch>(), from = -((mark + design.hem) % pattern.repeat())
  while from < design.length {
    for block in pattern.blocks {
      to = from + block.length
      if to > 0 and from < design.length {
        next_key = keys.size
        found.push(Patch { key: keys.get_or_insert(block.name, next_key), from, to })
      }

      from = to
    }
  }

  found
}

fn line(label: Str, margin: Size, cells: [Text]) -> Text {
  "  {label.pad_start(margin)} {cells.join(" ")}".trim_end() + "\n"
}

fn cell(key: Size, begins_here: Bool, width: Int) -> Text {
  texture = Char(textures[key % textures.size])
  centered(if begins_here { letters(key) } else { "" }, "{texture}", width)
}

fn centered(label: Str, fill: Str, width: Int) -> Text {
  spare = width - label.size
  fill.repeat(spare / 2) + label + fill.repeat(spare - spare / 2)
}

// A to Z, then AA, AB and so on.
fn letters(key: Size) -> Text {
  last = Char(u8(65 + key % 26))
  if key < 26 { "{last}" } else { "{letters(key / 26 - 1)}{last}" }
}
