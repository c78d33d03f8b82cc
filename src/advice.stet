// Words the search for a remedy for the weaver.
import ./changes { Change }
import ./design { Design }
import ./lengths { Length, shown }
import ./obstacles
import ./plan
import ./repair

const allow_more = "Widen their ranges, make another block adjustable, or drop an alignment.\n"

pub fn advise(design: Design, trial_limit: Int = repair.max_trials) -> Text {
  // The search never sees the ranges of a pattern that's already woven.
  claim before suggest(searched, _) { changes.with_woven_fixed(design) returned searched }

  var text = ""
  for index, pattern in design.patterns {
    if design.is_woven(index) and pattern.is_adjustable() {
      text.add("Pattern {pattern.name} is already woven, so its blocks can't change.\n")
    }
  }

  text + suggest(changes.with_woven_fixed(design), trial_limit)
}

fn suggest(design: Design, trial_limit: Int) -> Text {
  if not design.patterns.any(pattern => pattern.is_adjustable()) {
    return "No block is adjustable. To allow a change, write it as 'block plain 10 adjustable 8 to 12'.\n"
  }

  match repair.search(design, trial_limit) {
    :settled(found) => offer(design, found)
    :impossible => "No change to the adjustable blocks settles this.\n{allow_more}"
    :gave_up(ruled_out) => admit_giving_up(design, ruled_out)
  }
}

// `ruled_out` is the finest step in which every change was tried.
fn admit_giving_up(design: Design, ruled_out: Length?) -> Text {
  unfound = "was found before the search gave up, though there may be one.\n"
  step = ruled_out
    else return "No change {unfound}Try wider ranges on fewer blocks, or drop an alignment.\n"
  "No change to the adjustable blocks, in steps of {design.measure(step)}, settles this.\n"
    + "No finer change {unfound}{allow_more}"
}

fn offer(design: Design, found: [Change]) -> Text {
  // A change doesn't settle anything if its repeats or its warp would be refused.
  proved require if obstacles.settles(design, found) returns is_settled { is_settled }

  // No change is offered unless the changed design has passed inspection.
  claim any changed: Design {
    changes.apply(design, found) returned changed and plan.make(changed) returned some(_)
  }

  changed_plan = plan.make(changes.apply(design, found)) else panic("the change settles nothing")
  var text = "To make every alignment hold, change:\n"
  for change in found {
    block = change.original(design)
    text.add("  line {block.line}: {block.name} in pattern {design.patterns[change.pattern].name}")
    text.add(", from {shown(block.length)} to {design.measure(change.length)}\n")
  }

  woven = design.measure(changed_plan.totals().woven)
  text + "You would then weave {woven}. Edit the design and run it again for the cutting marks.\n"
}
