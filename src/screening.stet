// Rules out a whole range of lengths for one block at once.
//
// Every position on a band moves in a straight line as that block grows. So this crosses the cloth
// seam by seam, as the solver does, but keeps wedges in place of spans. It may let a range through
// in which nothing works, though less often as the range narrows, and never for a single length.
//
// It follows the *top* of the cloth along each band, since a hem moves every start alike.
import ./budget { Budget }
import ./design { Alignment, Design, Place }
import ./places { Marked, MarkedBlock, in_view, marked }
import ./wedges { Line, Wedge }

// A seam that can't be crossed with any length from that in `near` to that in `far`, if the cloth
// has just these alignments and any `top` line. Returns none if there may be no such seam, or if
// time runs out.
pub fn blocked_seam(near: Design, far: Design, alignments: [Alignment], budget: Budget) -> Size? {
  // A repeat that grows much longer could take in any number of its neighbor's.
  for index, pattern in near.patterns {
    if far.patterns[index].repeat() > 2 * pattern.repeat() { return none }
  }

  by_seam = alignments.group_by(alignment => alignment.seam())

  // The cloth is crossed from each edge to this strip.
  goal = near.top?.place.strip else 0
  var asked = near.top.map(top => asked_tops(near, far, top.place))
  for edge in [near.strips.size - 1, 0] {
    // The tops that suit the cloth so far, give or take whole repeats, or none if any will do.
    var tops: List<Wedge>? = none
    step = (goal - edge).sign()
    for crossed in 0..(goal - edge).abs() {
      (from, to) = (edge + crossed * step, edge + (crossed + 1) * step)
      seam = min(from, to)
      at_seam = by_seam.get(seam) else {
        tops = none
        continue
      }

      repeat = repeat_of(near, far, to)
      reached = try cross(near, far, at_seam, from, tops, budget)
      if reached.is_empty() { return seam }
      tops = folded(reached, repeat)
      if to == goal and tops is some(allowed) and edit asked is some(left) {
        left = within(left, allowed, repeat)
        if left.is_empty() { return seam }
      }
    }
  }

  none
}

// The tops on a seam's other side that suit these on the strip `from`. Returns none if time runs
// out.
fn cross(
  near: Design,
  far: Design,
  at_seam: [Alignment],
  from: Size,
  from_tops: List<Wedge>?,
  budget: Budget,
) -> List<Wedge>? {
  // The shortest leading repeat goes first, so that the others have few turns to look at.
  rules = at_seam.map(each => Rule.new(near, far, each)).sorted_by(rule => rule.repeat.near)
  from_repeat = repeat_of(near, far, from)
  var reached = List<Wedge>()
  for meeting in rules[0].meetings {
    if not budget.has_time() { return none }
    (back, across) = if rules[0].leading_strip == from {
      (Line.level(0), meeting.lead)
    } else {
      (meeting.lead, meeting.lead.times(-1))
    }

    var tops = shifted(tops_with(meeting, rules), back)
    if from_tops is some(allowed) { tops = within(tops, allowed, from_repeat) }
    reached.append(shifted(tops, across))
  }

  reached
}

// The tops at which the cloth begins as a `top` line says.
fn asked_tops(near: Design, far: Design, place: Place) -> List<Wedge> {
  moving(marked(near, place), marked(far, place), near.length)
    .map(block => Wedge { from: block.point, to: block.point.plus(Line.level(1)) })
}

fn repeat_of(near: Design, far: Design, strip: Size) -> Line {
  Line { near: near.pattern_of(strip).repeat(), far: far.pattern_of(strip).repeat() }
}

fn shifted(tops: [Wedge], by: Line) -> List<Wedge> { tops.map(wedge => wedge.shifted(by)) }

// The tops that are a whole number of repeats from one that's allowed.
fn within(tops: [Wedge], allowed: [Wedge], repeat: Line) -> List<Wedge> {
  var kept = List<Wedge>()
  for wedge in tops {
    for other in allowed {
      match other.shifts_onto(wedge, repeat) {
        some(shifts) => kept.append(shifts.filter_map(by => wedge.overlap(other.shifted(by))))
        none => kept.push(wedge)
      }
    }
  }

  kept
}

// Brings the tops into about one repeat. Returns none if they fill it.
fn folded(tops: [Wedge], repeat: Line) -> List<Wedge>? {
  gathered = wedges.merged(
    tops.map(wedge => wedge.shifted(repeat.times(-wedge.from.near.floor_div(repeat.near))))
  )
  is_full = gathered.any(wedge => {
    width = wedge.to.minus(wedge.from)
    width.near >= repeat.near and width.far >= repeat.far
  })

  if is_full { none } else { gathered }
}

// The tops along the first rule's leading band at which this meeting of its is in view, and all the
// rules hold.
fn tops_with(meeting: Meeting, rules: [Rule]) -> List<Wedge> {
  var tops = rules[0].unspoiled(meeting.tops, meeting.lead)
  for rule in rules[1..] {
    (to_leader, lead) = if rule.leading_strip == rules[0].leading_strip {
      (Line.level(0), meeting.lead)
    } else {
      (meeting.lead, meeting.lead.times(-1))
    }

    holding = shifted(tops, to_leader)
      .flat_map(wedge => rule.unspoiled(wedge, lead))
      .flat_map(wedge => rule.seen(wedge, lead))
    tops = shifted(wedges.merged(holding), to_leader.times(-1))
  }

  tops
}

// An alignment, measured along its leader's band.
type Rule {
  leading_strip: Size,
  repeat: Line,
  partner_repeat: Line,
  leaders: List<Leader>,
  meetings: List<Meeting>,
}

// A *lead* is how far the top along the partner's band is past that along the leader's. A leader
// has one for each partner that it could meet.
type Leader { showing: Wedge, leads: List<Line> }

// At this lead a leader meets a partner, and at these tops both are in view.
type Meeting { lead: Line, tops: Wedge }

// A marked block, with the tops at which it's in view.
type Moving { begins: Line, ends: Line, point: Line, in_view: Wedge }

fn Moving.new(near: MarkedBlock, far: MarkedBlock, cloth_length: Int) -> Moving {
  (a, b) = (in_view(near, cloth_length), in_view(far, cloth_length))
  begins = Line { near: near.begins, far: far.begins }
  tops = Wedge { from: Line { near: a.from, far: b.from }, to: Line { near: a.to, far: b.to } }
  Moving {
    begins,
    ends: Line { near: near.ends(), far: far.ends() },
    point: Line { near: near.point, far: far.point },
    in_view: tops.shifted(begins),
  }
}

fn moving(near: Marked, far: Marked, cloth_length: Int) -> List<Moving> {
  List.filled_by(near.blocks.size, at => Moving.new(near.blocks[at], far.blocks[at], cloth_length))
}

fn Rule.new(near: Design, far: Design, alignment: Alignment) -> Rule {
  leading = moving(marked(near, alignment.leader), marked(far, alignment.leader), near.length)
  partners = moving(marked(near, alignment.partner), marked(far, alignment.partner), near.length)
  repeat = repeat_of(near, far, alignment.leader.strip)

  // Leaders that are met for this long are met for ever, as both strips have come round together.
  // So a longer cloth rules out no more, and a meeting needs no more tops than this.
  cycle = (partners.size + 1) * max(repeat.near, repeat.far)
  var leaders = List<Leader>(), meetings = List<Meeting>()
  for leader in leading {
    wanted = leader.point.plus(Line.level(alignment.offset))
    leads = partners.map(partner => partner.point.minus(wanted))
    for at, lead in leads {
      var tops = leader.in_view.overlap(partners[at].in_view.shifted(lead.times(-1))) else continue
      if near.length >= cycle {
        tops = tops.not_before(tops.to.minus(Line.level(cycle))) else panic("a cycle isn't empty")
      }

      meetings.push(Meeting { lead, tops })
    }

    from = leader.begins.minus(Line.level(min(near.length, cycle) - 1))
    leaders.push(Leader { showing: Wedge { from, to: leader.ends }, leads })
  }

  partner_repeat = repeat_of(near, far, alignment.partner.strip)
  Rule { leading_strip: alignment.leader.strip, repeat, partner_repeat, leaders, meetings }
}

// Whether a leader that meets its partner at the lead `needed` may, `woven` later, at this one.
fn Rule.may_meet(self, needed: Line, woven: Line, lead: Line) -> Bool {
  lead.plus(woven).minus(needed).may_be_multiple_of(@partner_repeat)
}

// Those of the tops that show no leader that's sure to be unmet.
fn Rule.unspoiled(self, tops: Wedge, lead: Line) -> List<Wedge> {
  var left: List<Wedge> = [tops]
  for leader in @leaders {
    turns = leader.showing.shifts_onto(tops, @repeat) else continue
    for woven in turns {
      if leader.leads.any(needed => @may_meet(needed, woven, lead)) { continue }
      left = wedges.without(left, leader.showing.shifted(woven))
      if left.is_empty() { return [] }
    }
  }

  left
}

// Those of the tops at which some meeting may be in view.
fn Rule.seen(self, tops: Wedge, lead: Line) -> List<Wedge> {
  var found = List<Wedge>()
  for meeting in @meetings {
    turns = meeting.tops.shifts_onto(tops, @repeat) else return [tops]
    for woven in turns {
      if not @may_meet(meeting.lead, woven, lead) { continue }
      if tops.overlap(meeting.tops.shifted(woven)) is some(part) { found.push(part) }
    }
  }

  found
}
