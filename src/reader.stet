// Reads a design file. README.md describes its statements.
import unicode
import ./design { Alignment, Block, Design, Leeway, OnHand, Pattern, Place, Point, Top, max_ratio }
import ./lengths { Allowance, Length, Offset }
import ./spans { Span }

// `line` is none if the mistake is that something was left out.
pub data Mistake { line: Int?, message: Text }

pub fn Mistake.describe(self) -> Text {
  if @line is some(line) { "line {line}: {@message}" } else { @message }
}

// What `top` or one side of `align` names. `strips` is a strip's number or a pattern's name.
type Side { strips: Text, block: Text, point: Point }
type Request { leader: Side, partner: Side, offset: Offset, line: Int }

// The words of a line that are still to be read.
type Statement { words: Deque<Text>, line: Int }

// Names are looked up once the whole file is read, so that statements can come in any order.
type Draft {
  unit: Text? = none,
  length: Length? = none,
  hem: Allowance? = none,
  patterns: List<DraftPattern> = [],
  strips: List<Mention> = [],
  requests: List<Request> = [],
  warp: DraftWarp? = none,
  on_hand: List<DraftBand> = [],
  top: DraftTop? = none,
  spellings: Map<Text, Text> = Map(),  // of the blocks' names, by `unicode.name_key`
}

type DraftPattern { name: Text, blocks: List<Block>, line: Int }
type DraftWarp { length: Offset, line: Int }
type DraftBand { pattern: Text, length: Length, start: Offset, flaws: List<Span>, line: Int }
type DraftTop { side: Side, line: Int }
type Mention { name: Text, line: Int }

pub fn read_design(text: Str) -> Design {
  claim if succeeds {
    every each in result.alignments { result.is_in_proportion(each) }
  }

  claim if succeeds { result.has_enough_warp() }

  var draft = Draft {}
  for index, line in text.trim_prefix("\u{FEFF}").lines() {
    var statement = Statement.new(line, index + 1)
    if statement.words.is_empty() { continue }
    draft.add(edit statement)
    if statement.words.first() is some(extra) { fail statement.mistake("didn't expect '{extra}'") }
  }

  var design = draft.finish()
  for alignment in design.alignments {
    if design.exceeds_ratio(alignment) { fail out_of_proportion(design, alignment) }
  }

  if draft.warp is some(warp) {
    design.warp = Length.of(warp.length) else fail warp.too_short(design)
    if design.strip_beyond_warp() is not none { fail warp.too_short(design) }
  }

  design
}

fn DraftWarp.too_short(self, design: Design) -> Mistake {
  needed = List.filled_by(design.strips.size, strip => design.warp_needed(strip)).max()
    else panic("the cloth has a strip")
  message = "the warp has to be at least {design.measure(needed)},"
    + " which is a piece with its hems plus the longest repeat"
  Mistake { line: @line, message }
}

fn out_of_proportion(design: Design, alignment: Alignment) -> Mistake {
  long = design.pattern_of(alignment.leader.strip)
  short = design.pattern_of(alignment.partner.strip)
  message = "pattern '{long.name}' repeats every {design.measure(long.repeat())},"
    + " which is more than {max_ratio.with_commas()} times"
    + " the {design.measure(short.repeat())} of pattern '{short.name}'"
  Mistake { line: alignment.line, message }
}

fn is_same_name(a: Str, b: Str) -> Bool { unicode.name_key(a) == unicode.name_key(b) }

fn Statement.new(text: Str, line: Int) -> Statement {
  var statement = Statement { words: Deque(), line }
  for word in text.cut('#').0.words() {
    if word.char_list().any(c => c.is_unsafe_to_print()) {
      fail statement.mistake("this line has a control character")
    }

    statement.words.push_back(word)
  }

  statement
}

fn Statement.mistake(self, message: Str) -> Mistake { Mistake { line: @line, message } }

fn Statement.word(edit self, wanted: Str) -> Text {
  @words.pop_front() else fail @mistake("expected {wanted}")
}

// Takes the next word only if it's this keyword.
fn Statement.accept(edit self, keyword: Str) -> Bool {
  is_next = @words.first() is some(word) and is_same_name(word, keyword)
  if is_next { _ = @words.pop_front() }
  is_next
}

fn Statement.number(edit self) -> Offset {
  word = @word("a number")
  lengths.parse_ticks(word)
    else fail @mistake("'{word}' isn't a number up to 1000000 with at most 4 decimal places")
}

fn Statement.length(edit self) -> Length {
  Length.of(@number()) else fail @mistake("a length has to be more than 0")
}

fn Statement.leeway(edit self, length: Length) -> Leeway? {
  if not @accept("adjustable") { return none }
  usage = "give a range, as in 'adjustable 8 to 12'"
  if @words.size < 3 { fail @mistake(usage) }
  shortest = @length()
  if not @accept("to") { fail @mistake(usage) }
  longest = @length()
  if not (shortest <= length <= longest) {
    fail @mistake("the range has to go from shortest to longest, and include the block's length")
  }

  Leeway { shortest, longest }
}

fn Statement.side(edit self) -> Side {
  strips = @word("a strip's number or a pattern's name")
  block = @word("a block's name")
  for point in Point.all {
    if @accept(point.name) { return Side { strips, block, point } }
  }

  Side { strips, block, point: :start }
}

fn Statement.request(edit self) -> Request {
  leader = @side()
  if not @accept("with") {
    fail @mistake("expected 'with', as in 'align 1 babadua with 2 adwen'")
  }

  partner = @side()
  offset = if @accept("offset") { @number() } else { 0 }
  Request { leader, partner, offset, line: @line }
}

fn Statement.band(edit self) -> DraftBand {
  pattern = @word("a pattern's name")
  length = @length()
  start = if @accept("from") { @number() } else { 0 }
  DraftBand { pattern, length, start, flaws: [], line: @line }
}

fn Statement.top(edit self) -> DraftTop {
  if not (@words.first() is some(word) and word.to_int() is not none) {
    fail @mistake("expected a strip's number, as in 'top 1 babadua'")
  }

  DraftTop { side: @side(), line: @line }
}

fn Draft.add(edit self, edit statement: Statement) {
  keyword = statement.word("a statement").lower_ascii()
  given_twice = statement.mistake("'{keyword}' is given twice")
  match keyword {
    "unit" => {
      if @unit is not none { fail given_twice }
      @unit = statement.word("a unit, such as cm")
    }
    "length" => {
      if @length is not none { fail given_twice }
      @length = statement.length()
    }
    "hem" => {
      if @hem is not none { fail given_twice }
      @hem = Allowance.of(statement.number()) else fail statement.mistake("a hem can't be negative")
    }
    "pattern" => @add_pattern(edit statement)
    "block" => @add_block(edit statement)
    "strips" => loop {
      @strips.push(Mention { name: statement.word("a pattern's name"), line: statement.line })
      if statement.words.is_empty() { break }
    }
    "align" => @requests.push(statement.request())
    "warp" => {
      if @warp is not none { fail given_twice }
      @warp = DraftWarp { length: statement.number(), line: statement.line }
    }
    "have" => @on_hand.push(statement.band())
    "flaw" => @add_flaw(edit statement)
    "top" => {
      if @top is not none { fail given_twice }
      @top = statement.top()
    }
    else => fail statement.mistake(
      "expected unit, length, hem, pattern, block, strips, align, top, warp, have or flaw,"
        + " not '{keyword}'"
    )
  }
}

fn Draft.add_pattern(edit self, edit statement: Statement) {
  name = statement.word("a name for the pattern")
  if name.to_int() is not none {
    fail statement.mistake("a pattern can't be named by a number, since numbers name strips")
  }

  if @patterns.any(pattern => is_same_name(pattern.name, name)) {
    fail statement.mistake("there's already a pattern '{name}'")
  }

  @patterns.push(DraftPattern { name, blocks: [], line: statement.line })
}

fn Draft.add_block(edit self, edit statement: Statement) {
  if @patterns.is_empty() {
    fail statement.mistake("a block has to follow a 'pattern' line")
  }

  edit blocks = @patterns[@patterns.size - 1].blocks
  typed = statement.word("a name for the block")

  // A name that comes again keeps its first spelling, so that other modules can compare by `==`.
  name: Text = @spellings.get_or_insert(unicode.name_key(typed), typed)
  length = statement.length()
  blocks.push(Block { name, length, leeway: statement.leeway(length), line: statement.line })
}

fn Draft.add_flaw(edit self, edit statement: Statement) {
  if @on_hand.is_empty() { fail statement.mistake("a flaw has to follow a 'have' line") }
  edit band = @on_hand[@on_hand.size - 1]
  from = statement.number()
  if not statement.accept("to") {
    fail statement.mistake("expected 'to', as in 'flaw 200 to 210'")
  }

  to = statement.number()
  if to <= from { fail statement.mistake("a flaw has to end after it begins") }
  if from < 0 or to > band.length {
    fail statement.mistake(
      "a flaw has to lie within its band, which runs from 0 to {lengths.shown(band.length)}"
    )
  }

  band.flaws.push(Span { from, to })
}

fn Draft.finish(self) -> Design {
  length = @length else fail Mistake { line: none, message: "there's no 'length' line" }
  if @strips.is_empty() {
    fail Mistake { line: none, message: "there's no 'strips' line" }
  }

  patterns = @patterns.map(draft => {
    if draft.blocks.is_empty() {
      fail Mistake { line: draft.line, message: "pattern '{draft.name}' has no blocks" }
    }

    Pattern { name: draft.name, blocks: draft.blocks }
  })

  strips = @strips.map(strip => find_pattern(patterns, strip.name, strip.line))
  var design = Design {
    unit: @unit else "cm",
    length,
    hem: @hem else 0,
    patterns,
    strips,
    alignments: [],
    on_hand: @on_hand.map(band => band.finish(patterns)),
  }

  for request in @requests { design.alignments.append(request.alignments(design)) }
  if @top is some(top) { design.top = top.finish(design) }
  design
}

fn DraftTop.finish(self, design: Design) -> Top {
  [strip] = @side.named_strips(design, @line) else panic("a number names one strip")
  Top { place: @side.place(design, strip, @line), line: @line }
}

fn DraftBand.finish(self, patterns: [Pattern]) -> OnHand {
  pattern = find_pattern(patterns, @pattern, @line)
  repeat = patterns[pattern].repeat()
  if not (0 <= @start < repeat) {
    message = "'from' has to be at least 0, and less than the repeat of {lengths.shown(repeat)}"
    fail Mistake { line: @line, message }
  }

  OnHand { pattern, length: @length, start: @start, flaws: @flaws, line: @line }
}

fn find_pattern(patterns: [Pattern], name: Str, line: Int) -> Size {
  patterns.find_where(pattern => is_same_name(pattern.name, name))
    else fail Mistake { line, message: "there's no pattern '{name}'" }
}

// One alignment for each pair of neighbors that the request names.
fn Request.alignments(self, design: Design) -> List<Alignment> {
  leaders = @leader.named_strips(design, @line)
  partners = @partner.named_strips(design, @line)
  var alignments = List<Alignment>()
  for leader in leaders {
    for partner in partners {
      // A pattern that's aligned with itself leads from the left only, or no stagger could hold.
      if partner == leader + 1 or (partner == leader - 1 and leaders != partners) {
        alignments.push(Alignment {
          leader: @leader.place(design, leader, @line),
          partner: @partner.place(design, partner, @line),
          offset: @offset,
          line: @line,
        })
      }
    }
  }

  if alignments.is_empty() {
    fail Mistake { line: @line, message: "{@leader.strips} isn't beside {@partner.strips}" }
  }

  alignments
}

fn Side.named_strips(self, design: Design, line: Int) -> List<Size> {
  if @strips.to_int() is some(number) {
    if not (1 <= number <= design.strips.size) {
      fail Mistake { line, message: "there's no strip {number}" }
    }

    return [number - 1]
  }

  named = find_pattern(design.patterns, @strips, line)
  var found = List<Size>()
  for strip, pattern in design.strips {
    if pattern == named { found.push(strip) }
  }

  found
}

fn Side.place(self, design: Design, strip: Size, line: Int) -> Place {
  pattern = design.pattern_of(strip)
  block = pattern.blocks.first_where(block => is_same_name(block.name, @block))
    else fail Mistake { line, message: "pattern '{pattern.name}' has no block '{@block}'" }
  Place { strip, block: block.name, point: @point }
}
