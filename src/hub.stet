// Tries every combination of lengths for three patterns, of which one, the *hub*, is aligned with
// each of the others in just one way.
//
// It looks only for lengths at which the leaders are met for ever. A cloth that has more of their
// repeats than there are partners allows no others. Such strips line up wherever the cloth begins,
// so neither their order nor a `top` line matters, and once the hub's lengths are chosen, the other
// two patterns are independent.
import ./changes { Change, Remedy }
import ./design { Alignment, Design, Place }
import ./lengths { Length }
import ./places { Marked, marked }
import ./variants { Variant }

// An alignment as the hub sees it, with the other pattern's variants by their repeats.
type Spoke { on_hub: Place, hub_leads: Bool, by_repeat: Map<Int, List<Variant>> }

// Gives up at once on a design of another kind, or one that's too large. On a short cloth the
// meetings may not be in view, so the caller checks the proposal.
pub fn propose(design: Design, step: Length) -> Remedy {
  alignments = design.distinct_alignments()
  hub = hub_of(design, alignments) else return :gave_up
  if not alignments.all(each => variants.are_few_enough(design, each, step)) { return :gave_up }
  spokes = alignments.map(alignment => Spoke.new(design, alignment, hub, step))
  for variant in variants.of(design, spokes[0].on_hub, step) {
    changed = changes.apply(design, variant.changes)
    first = spokes[0].changes_to_suit(changed) else continue
    second = spokes[1].changes_to_suit(changed) else continue
    found = variant.changes + first + second
    return :settled(found.sorted_by(change => (change.pattern, change.block)))
  }

  // A short cloth may allow lengths at which the leaders aren't met for ever.
  :gave_up
}

fn hub_of(design: Design, alignments: [Alignment]) -> Size? {
  sides = alignments.flat_map(each => [each.leader.strip, each.partner.strip])
  patterns = sides.map(strip => design.strips[strip])
  if alignments.size != 2 or Set.of(patterns).size != 3 { return none }
  patterns[..2].first_where(pattern => patterns[2..].has(pattern))
}

fn Spoke.new(design: Design, alignment: Alignment, hub: Size, step: Length) -> Spoke {
  Alignment { leader, partner, .. } = alignment
  hub_leads = design.strips[leader.strip] == hub
  (on_hub, other) = if hub_leads { (leader, partner) } else { (partner, leader) }
  by_repeat = variants.of(design, other, step).group_by(variant => variant.marked.repeat)
  Spoke { on_hub, hub_leads, by_repeat }
}

// The fewest and smallest changes that suit the other pattern to the hub as this design has it.
fn Spoke.changes_to_suit(self, design: Design) -> List<Change>? {
  hub = marked(design, @on_hub)
  var suiting = List<List<Change>>()
  for repeat, alike in @by_repeat {
    period = repeat.gcd(hub.repeat)
    least = alike.first_where(other => {
      if @hub_leads {
        meet_for_ever(hub, other.marked, period)
      } else {
        meet_for_ever(other.marked, hub, period)
      }
    })

    if least is some(variant) { suiting.push(variant.changes) }
  }

  suiting.min_by(each => (each.size, changes.amount(design, each)))
}

// `period` is the greatest common divisor of the repeats. As the strips go on, each leader comes to
// lie at every multiple of that round its partner's repeat, and needs a partner at each.
fn meet_for_ever(leaders: Marked, partners: Marked, period: Int) -> Bool {
  if partners.repeat > partners.blocks.size * period { return false }
  partners.blocks.any(first => {
    shift = first.point - leaders.blocks[0].point
    leaders.blocks.all(leader => {
      met = partners.blocks.count(partner => (partner.point - leader.point - shift) % period == 0)
      met * period == partners.repeat
    })
  })
}
