// Finds which alignments conflict, and says why.
import ./design { Alignment, Design, Place, Top }
import ./solver { can_hold }

// These can't all hold, but without any one of them the others can.
pub data Conflict { alignments: List<Alignment>, top: Top? }

// Returns conflicts that share no alignment, with any that the `top` line has a part in last. The
// alignments that are in none of them can all hold, on a cloth that begins as that line says.
pub fn find(design: Design) -> List<Conflict> {
  (found, possible) = sift(Design { ..design, top: none })
  if design.top is none { return found }
  found + sift(Design { ..design, alignments: possible }).0
}

// Returns conflicts from left to right, which all blame any `top` line, and the other alignments.
fn sift(design: Design) -> (List<Conflict>, List<Alignment>) {
  var found = List<Conflict>(), possible = List<Alignment>()
  for alignment in design.alignments.sorted_by(each => each.seam()) {
    if not can_hold(design, [alignment]) {
      found.push(Conflict { alignments: [alignment], top: design.top })
      continue
    }

    possible.push(alignment)
    if not can_hold(design, possible) { found.push(take_conflict(design, edit possible)) }
  }

  (found, possible)
}

// Removes a conflict from alignments that can't all hold, by setting aside each that isn't to
// blame.
fn take_conflict(design: Design, edit alignments: List<Alignment>) -> Conflict {
  var blamed = List<Alignment>(), blameless = List<Alignment>()
  for index, alignment in alignments {
    if can_hold(design, (copy blamed) + alignments[index + 1..]) {
      blamed.push(alignment)
    } else {
      blameless.push(alignment)
    }
  }

  alignments = blameless
  Conflict { alignments: blamed, top: design.top }
}

// A statement that names patterns fails in the same way at many seams, so it's described just once.
pub fn describe(design: Design, conflicts: [Conflict]) -> Text {
  var text = ""
  for _, alike in conflicts.group_by(conflict => conflict.lines()) {
    Conflict { alignments, top } = alike[0]
    text.add(
      if alignments.size == 1 and top is none {
        "This alignment can't hold along the whole cloth:\n"
      } else {
        "These alignments can't hold together:\n"
      }
    )
    for alignment in alignments { text.add("  {describe_alignment(design, alignment)}\n") }
    if top is some(asked) { text.add("  {describe_top(asked)}\n") }
    if alignments is [only] and top is none { text.add("  {cause(design, only)}\n") }
    if alike.size > 1 {
      text.add("  The same goes for strips {alike[1..].map(each => each.strips()).join(", ")}.\n")
    }

    text.add("\n")
  }

  text
}

fn Conflict.lines(self) -> (List<Int>, Int?) { (@alignments.map(each => each.line), @top?.line) }

fn Conflict.strips(self) -> Text {
  "{@alignments[0].seam() + 1}-{@alignments[@alignments.size - 1].seam() + 2}"
}

fn describe_alignment(design: Design, alignment: Alignment) -> Text {
  distance = design.measure(alignment.offset.abs())
  relation = match alignment.offset.sign() {
    0 => "level with"
    1 => "{distance} above"
    else => "{distance} below"
  }

  "line {alignment.line}: {describe_place(alignment.leader, "every")} is {relation} "
    + describe_place(alignment.partner, "some")
}

fn describe_top(top: Top) -> Text {
  "line {top.line}: {describe_place(top.place, "some")} is level with the top of the cloth"
}

fn describe_place(place: Place, which: Str) -> Text {
  "the {place.point.name} of {which} {place.block} on strip {place.strip + 1}"
}

// Why an alignment fails all by itself.
fn cause(design: Design, alignment: Alignment) -> Text {
  if not solver.has_room_for(design, alignment) {
    return "The cloth is too short to show both blocks that far apart."
  }

  leading = design.pattern_of(alignment.leader.strip)
  following = design.pattern_of(alignment.partner.strip)
  if leading.repeat() % following.repeat() == 0 {
    return "Those blocks are spaced differently on the two strips."
  }

  "Pattern {leading.name} repeats every {design.measure(leading.repeat())}, "
    + "but {following.name} every {design.measure(following.repeat())}."
}
