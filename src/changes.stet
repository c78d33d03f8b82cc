// The only way in which the program alters a weaver's patterns.
import ./design { Block, Design, Pattern }
import ./lengths { Length }

// A new length for one block.
pub data Change { pattern: Size, block: Size, length: Length }

pub fn Change.original(self, design: Design) -> read Block {
  design.patterns[@pattern].blocks[@block]
}

// How much these changes add and take away in all.
pub fn amount(design: Design, changes: [Change]) -> Int {
  changes.sum(change => (change.length - change.original(design).length).abs())
}

pub fn may_become(block: Block, length: Int) -> Bool {
  block.leeway is some(leeway) and leeway.shortest <= length <= leeway.longest
}

// The same motifs come in the same order, and a length differs only within the weaver's range.
pub spec fn is_faithful(before: [Pattern], after: [Pattern]) -> Bool {
  after.size == before.size and every p, pattern in before {
    after[p].blocks.size == pattern.blocks.size and every b, was in pattern.blocks {
      now = after[p].blocks[b]
      now.name == was.name
        and (now.length == was.length
          or (was.leeway is some(range) and range.shortest <= now.length <= range.longest))
    }
  }
}

pub fn apply(design: Design, changes: [Change]) -> Design {
  require every change in changes { may_become(change.original(design), change.length) }
  claim is_faithful(design.patterns, result.patterns)
  claim result == Design { ..design, patterns: result.patterns }
  claim if changes.is_empty() { result == design }

  // A block has the length that a change gives it, or its own if none does.
  claim every p, pattern in result.patterns {
    every b, block in pattern.blocks {
      if changes.any(change => change.pattern == p and change.block == b) {
        changes.any(
          change => change.pattern == p and change.block == b and change.length == block.length
        )
      } else {
        block.length == design.patterns[p].blocks[b].length
      }
    }
  }

  var patterns = design.patterns
  for change in changes {
    patterns[change.pattern].blocks[change.block].length = change.length
  }

  Design { ..design, patterns }
}

// The design with no leeway in any pattern that has a band on hand.
pub fn with_woven_fixed(design: Design) -> Design {
  claim result == Design { ..design, patterns: result.patterns }
  claim result.patterns.size == design.patterns.size and every p, pattern in design.patterns {
    result.patterns[p].blocks.size == pattern.blocks.size and every b, was in pattern.blocks {
      now = result.patterns[p].blocks[b]
      if design.on_hand.any(band => band.pattern == p) {
        now == Block { ..was, leeway: none }
      } else {
        now == was
      }
    }
  }

  var patterns = design.patterns
  for index, edit pattern in patterns {
    if design.is_woven(index) {
      pattern.blocks = pattern.blocks.map(block => Block { ..block, leeway: none })
    }
  }

  Design { ..design, patterns }
}

pub type Remedy =
  | settled(List<Change>)
  | impossible  // every combination that could help was tried, in these steps
  | gave_up
