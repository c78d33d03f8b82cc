// Proposes new lengths for many blocks at once, where there are too many combinations to try.
//
// It guesses that each leader was meant to meet the partner that it comes nearest to. The stretch
// between two such meetings then has to be as long on one strip as on the other, which is a linear
// equation in the blocks' lengths. The guess may be wrong, so the caller checks the proposal.
import ./budget { Budget }
import ./changes { Change, Remedy }
import ./design { Alignment, Design, Place, Point }
import ./equations { Bounds, Equation }
import ./lengths { Length }

// An adjustable block. The unknown is how many steps it grows by.
type Unknown { pattern: Size, block: Size, length: Length, steps: Bounds }

// A point of one block, `turn` repeats along its band.
type Spot { pattern: Size, block: Size, point: Point, turn: Int }

// The right spot is to lie `offset` below the left one.
type Meeting { left: Spot, right: Spot, offset: Int }

pub fn propose(design: Design, step: Length, take budget: Budget) -> Remedy {
  unknowns = adjustable_blocks(design, step)
  var system = Set<Equation>()
  for _, alignments in design.alignments.group_by(alignment => alignment.seam()) {
    meetings = likeliest_meetings(design, alignments, budget) else return :gave_up

    // Stretches between neighboring meetings would be enough, but the rest narrow the search.
    for index, upper in meetings {
      if not budget.has_time() { return :gave_up }
      for lower in meetings[index + 1..] {
        system.add(Equation {
          weights: unknowns.map(unknown => step * (lower.weight(unknown) - upper.weight(unknown))),
          total: 2 * (upper.shift(design) - lower.shift(design)),
        })
      }
    }
  }

  var proposed = List<Change>()
  growth = equations.solve(system.keys(), unknowns.map(unknown => unknown.steps), edit budget)
    else return :gave_up
  for index, unknown in unknowns {
    if growth[index] == 0 { continue }
    length = unknown.length + growth[index] * step
    proposed.push(Change { pattern: unknown.pattern, block: unknown.block, length })
  }

  :settled(proposed)
}

fn adjustable_blocks(design: Design, step: Length) -> List<Unknown> {
  var found = List<Unknown>()
  for pattern in 0..design.patterns.size {
    for block, given in design.patterns[pattern].blocks {
      if given.leeway is none { continue }
      (shorter, longer) = given.steps_of_leeway(step)
      steps = Bounds { low: -shorter, high: longer }
      found.push(Unknown { pattern, block, length: given.length, steps })
    }
  }

  found
}

// Tries one leader beside each of its partners, and keeps the meetings that need least change.
// Returns none if time runs out.
fn likeliest_meetings(design: Design, alignments: [Alignment], budget: Budget) -> List<Meeting>? {
  first = alignments[0]
  leader = spots(design, first.leader, 0)[0]
  var choices = List<List<Meeting>>()
  for partner in spots(design, first.partner, 0) {
    if not budget.has_time() { return none }
    shift = Meeting.new(first, leader, partner).shift(design)
    meetings = alignments.flat_map(alignment => nearest_meetings(design, alignment, shift))
    choices.push(meetings.sorted_by(meeting => meeting.left.position(design)))
  }

  choices.min_by(meetings => misfit(design, meetings)) else panic("a place names a block")
}

fn misfit(design: Design, meetings: [Meeting]) -> Int {
  var total = 0
  for index in 1..meetings.size {
    total += (meetings[index].shift(design) - meetings[index - 1].shift(design)).abs()
  }

  total
}

// Pairs each leader in two repeats with its nearest partner, if the right strip starts `shift`
// later.
fn nearest_meetings(design: Design, alignment: Alignment, shift: Int) -> List<Meeting> {
  repeat = design.pattern_of(alignment.partner.strip).repeat()
  to_partner = alignment.offset + (if alignment.leads_from_left() { shift } else { -shift })
  leaders = spots(design, alignment.leader, 0) + spots(design, alignment.leader, 1)
  leaders.map(leader => {
    wanted = leader.position(design) + to_partner
    nearby = spots(design, alignment.partner, 0).map(partner => {
      Spot { ..partner, turn: (wanted - partner.position(design) + repeat / 2).floor_div(repeat) }
    })

    nearest = nearby.min_by(partner => (partner.position(design) - wanted).abs())
    Meeting.new(alignment, leader, nearest else panic("a place names a block"))
  })
}

fn spots(design: Design, place: Place, turn: Int) -> List<Spot> {
  pattern = design.strips[place.strip]
  var found = List<Spot>()
  for block, given in design.patterns[pattern].blocks {
    if given.name == place.block {
      found.push(Spot { pattern, block, point: place.point, turn })
    }
  }

  found
}

fn Spot.position(self, design: Design) -> Int {
  pattern = design.patterns[@pattern]
  @turn * pattern.repeat() + pattern.begins(@block) + @point.depth(pattern.blocks[@block].length)
}

// How many halves of this block are woven before the spot.
fn Spot.weight(self, unknown: Unknown) -> Int {
  if unknown.pattern != @pattern { return 0 }
  if unknown.block == @block { return 2 * @turn + @point.depth(2) }
  if unknown.block < @block { 2 * @turn + 2 } else { 2 * @turn }
}

fn Meeting.new(alignment: Alignment, leader: Spot, partner: Spot) -> Meeting {
  if alignment.leads_from_left() {
    Meeting { left: leader, right: partner, offset: alignment.offset }
  } else {
    Meeting { left: partner, right: leader, offset: -alignment.offset }
  }
}

// How much later than the left strip the right one has to start.
fn Meeting.shift(self, design: Design) -> Int {
  @right.position(design) - @left.position(design) - @offset
}

fn Meeting.weight(self, unknown: Unknown) -> Int { @right.weight(unknown) - @left.weight(unknown) }
