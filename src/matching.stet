// Tries every combination of lengths for two patterns that are aligned in just one way.
//
// Such a cloth lines up if any two of its neighbors do, since a pattern's pieces can all start
// alike. Each pattern has only thousands of *variants*, but there are millions of pairs of them. So
// the leading variants are grouped by how far it is from one leader to the next, and each group
// keeps just the variants of the other pattern that have a partner there. The same is then done for
// the leader after that, until the cloth is filled or nothing is left. A `top` line then has to be
// met by that pair of neighbors, on the side that has its strip's pattern.
import ./changes { Change, Remedy }
import ./design { Alignment, Design }
import ./lengths { Length }
import ./places { Marked, MarkedBlock, both_in_view }
import ./spans { Span }
import ./variants { Variant, usual_lengths }

// The block of a variant that's to be in the topmost meeting on the cloth.
type Anchor { variant: Size, block: Size }

type Matcher { leading: List<Variant>, following: List<Variant>, offset: Int, cloth_length: Int }

// Gives up at once on a design of another kind, or one that's too large.
pub fn propose(design: Design, step: Length, max_lengths: Int = usual_lengths) -> Remedy {
  alignment = sole_alignment(design) else return :gave_up
  if not variants.are_few_enough(design, alignment, step, max_lengths) { return :gave_up }
  var matcher = Matcher {
    leading: variants.of(design, alignment.leader, step),
    following: variants.of(design, alignment.partner, step),
    offset: alignment.offset,
    cloth_length: design.length,
  }

  matcher.drop_unseen()
  found =
    matcher.extend(anchors(matcher.leading), anchors(matcher.following), 1) else return :impossible
  :settled(found.sorted_by(change => (change.pattern, change.block)))
}

// The alignment between two different patterns of which all the others are copies.
fn sole_alignment(design: Design) -> Alignment? {
  [only] = design.distinct_alignments() else return none
  if design.strips[only.leader.strip] != design.strips[only.partner.strip] { only } else { none }
}

fn anchors(all: [Variant]) -> List<Anchor> {
  var found = List<Anchor>()
  for variant, each in all {
    for block in 0..each.marked.blocks.size { found.push(Anchor { variant, block }) }
  }

  found
}

// Drops the variants that can't have a meeting in view, whichever they're paired with. Each would
// otherwise be followed all the way down the cloth before that was noticed.
fn Matcher.drop_unseen(edit self) {
  (offset, cloth_length) = (@offset, @cloth_length)
  partners = one_of_each_length(@following)
  @leading.retain(variant => variant.may_be_seen_with(partners, offset, cloth_length))
  leaders = one_of_each_length(@leading)
  @following.retain(variant => variant.may_be_seen_with(leaders, -offset, cloth_length))
}

fn one_of_each_length(all: [Variant]) -> List<MarkedBlock> {
  Map.of(all.flat_map(variant => variant.marked.blocks), block => (block.length, block)).values()
}

// The `met` leaders from each of these anchors on are spaced alike, and all have partners beside
// any of the `partners`. Returns the changes for some pair that lines up along the whole cloth.
fn Matcher.extend(self, leaders: [Anchor], partners: [Anchor], met: Int) -> List<Change>? {
  if partners.is_empty() { return none }
  if @cut_here(leaders, partners, met) is some(found) { return found }

  // Once the cloth could begin below the anchor, the next anchor takes over.
  unfinished = leaders.filter(anchor => @lowest_top(anchor, met) < @leader(anchor, 0).ends())
  groups = unfinished.group_by(anchor => @distance(anchor, met))
  meeting = @meeting_at(groups.keys(), partners)
  for index, alike in groups.values() {
    if @extend(alike, meeting[index], met + 1) is some(found) { return found }
  }

  none
}

// For each distance, those of the anchors that have a partner that far below. Each anchor is taken
// just once, since fetching its variant is the slow part.
fn Matcher.meeting_at(self, distances: [Int], partners: [Anchor]) -> List<List<Anchor>> {
  var meeting = distances.map(_ => List<Anchor>())
  for anchor in partners {
    for index, distance in distances {
      if @partner(anchor, distance) is not none { meeting[index].push(anchor) }
    }
  }

  meeting
}

// Looks for a cloth that shows no leaders but those that are met, and has one meeting in view.
fn Matcher.cut_here(self, leaders: [Anchor], partners: [Anchor], met: Int) -> List<Change>? {
  long_enough = leaders.filter(anchor => @highest_top(anchor) <= @lowest_top(anchor, met))
  if long_enough.is_empty() { return none }
  for nth in 0..met {
    // Whether a partner is in view depends only on its length, so one of each length will do.
    distance = @distance(long_enough[0], nth)
    var by_length = Map<Int, (Anchor, MarkedBlock)>()
    var tops_by_length = Map<Int, List<Span>>()
    for anchor in partners {
      partner = @partner(anchor, distance) else panic("each of these leaders is met")
      if by_length.has(partner.length) { continue }

      // If the `top` line is for this side, it has to be one that suits some leader.
      variant = @following[anchor.variant]
      if variant.top is not none {
        possible = tops_by_length.get_or_insert_by(partner.length, () => {
          spans.merged(long_enough.filter_map(leader => @tops(leader, met, nth, partner)))
        })

        if not possible.any(tops => variant.may_begin(anchor.block, tops)) { continue }
      }

      by_length[partner.length] = (anchor, partner)
    }

    for anchor in long_enough {
      for _, (other, partner) in by_length {
        tops = @tops(anchor, met, nth, partner) else continue
        (leading, following) = (@leading[anchor.variant], @following[other.variant])
        if leading.may_begin(anchor.block, tops.shifted(@offset))
            and following.may_begin(other.block, tops) {
          return leading.changes + following.changes
        }
      }
    }
  }

  none
}

// Where a cloth may begin that shows just leaders that are met, and has the `nth` of them in view
// with this partner. That's measured from the point of the partner that the anchor meets.
fn Matcher.tops(self, anchor: Anchor, met: Int, nth: Int, partner: MarkedBlock) -> Span? {
  in_view = try both_in_view(@leader(anchor, nth), partner, @offset, @cloth_length)
  from = max(in_view.from, @highest_top(anchor))
  to = min(in_view.to, @lowest_top(anchor, met) + 1)
  if from >= to { return none }
  Span { from, to }.shifted(-@leader(anchor, 0).point - @offset)
}

// The leader that comes `nth` after the anchor.
fn Matcher.leader(self, anchor: Anchor, nth: Int) -> MarkedBlock {
  @leading[anchor.variant].marked.nth(anchor.block + nth)
}

fn Matcher.distance(self, anchor: Anchor, nth: Int) -> Int {
  @leader(anchor, nth).point - @leader(anchor, 0).point
}

// The partner that's this far below the anchor, as it is in the first repeat.
fn Matcher.partner(self, anchor: Anchor, distance: Int) -> MarkedBlock? {
  Marked { repeat, blocks } = @following[anchor.variant].marked
  point = (blocks[anchor.block].point + distance) % repeat
  blocks.first_where(block => block.point == point or block.point == point + repeat)
}

// How high the cloth may begin and still hide the leader before the anchor.
fn Matcher.highest_top(self, anchor: Anchor) -> Int { @leader(anchor, -1).ends() }

// How low it may begin and still hide the first leader that isn't known to be met.
fn Matcher.lowest_top(self, anchor: Anchor, met: Int) -> Int {
  @leader(anchor, met).begins - @cloth_length
}
