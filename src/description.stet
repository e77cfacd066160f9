// Parses the description language, which README.md documents. This checks each line by itself.
import ./grammar
import ./joints { Extent, JointRequest }
import ./lengths { Units }
import ./mistakes { Mistake, Rejected, reject_if_any }
import ./pegs { Blind, PegRequest }
import ./space { Block, Span }
import ./timbers { Kind, Marks, Timber, are_square }
import ./words { Words, flaw_in, words_of }

pub data Description {
  units: Units,
  timbers: List<Timber>,
  joints: List<JointRequest>,
  pegs: List<PegRequest>,
}

// What the lines so far have said about the units.
type UnitsLine =
  | due      // There's been no statement yet, so the next one has to give them.
  | missed   // The first statement didn't, and has been blamed. A later one still may.
  | unknown  // There's been a `units` line, but it said neither `mm` nor `in`.
  | given(Units)

type Parser {
  units: UnitsLine = :due,
  timbers: List<Timber> = [],
  joints: List<JointRequest> = [],
  pegs: List<PegRequest> = [],
}

// Fails with Rejected, which has the first mistake of every line that has one.
pub fn parse(lines: [List<u8>]) -> Description {
  // Nothing in the file is skipped or misread, and nothing is made up.
  claim if succeeds {
    grammar.describe(lines, result.units, result.timbers, result.joints, result.pegs)
  }

  claim if succeeds {
    every line in lines { not line.has(0) }
  }

  // Every line that makes no sense, or has a NUL, is reported by its number.
  claim if fails Rejected(rejected) {
    not rejected.mistakes.is_empty() and every index, line in lines {
      grammar.is_statement(words_of(line)) and not line.has(0)
        or any mistake in rejected.mistakes { mistake.line == index + 1 }
    }
  }

  var parser = Parser {}, mistakes = List<Mistake>()
  for index, line in lines {
    invariant if mistakes.is_empty() { parser.has_read(lines[..index]) }
    invariant every at in 0..index {
      grammar.is_statement(words_of(lines[at])) and not lines[at].has(0)
        or any mistake in mistakes { mistake.line == at + 1 }
    }

    parser.read_line(index + 1, line) catch mistake { mistakes.push(mistake) }
  }

  if mistakes.is_empty() and parser.timbers.is_empty() {
    mistakes.push(Mistake { line: max(lines.size, 1), message: "there are no posts or beams" })
  }

  reject_if_any(mistakes)
  :given(units) = parser.units else panic("a first statement that gives no units is a mistake")
  Description {
    units,
    timbers: take parser.timbers,
    joints: take parser.joints,
    pegs: take parser.pegs,
  }
}

spec fn Parser.has_read(self, lines: [List<u8>]) -> Bool {
  if @units is :given(units) {
    grammar.describe(lines, units, @timbers, @joints, @pegs)
  } else {
    self == Parser {} and every line in lines { words_of(line).is_empty() }
  }
}

// The parser is as it was `before`, with what one more line states.
spec fn Parser.has_added(self, before: Parser, words: [[u8]], line: Int) -> Bool {
  if words.is_empty() { return self == before }
  if before.units is :due or words[0] == "units" {
    return before.units is :due | :missed
      and @units is :given(units)
      and grammar.states_units(words, units)
      and self == Parser { ..before, units: @units }
  }

  units: Units = if before.units is :given(given) { given } else { :inches }
  if words[0] == "joint" {
    request = @joints.last() else return false
    request.line == line
      and grammar.states_joint(words, units, request)
      and @joints == before.joints + [request]
      and self == Parser { ..before, joints: @joints }
  } else if words[0] == "peg" {
    request = @pegs.last() else return false
    request.line == line
      and grammar.states_peg(words, units, request)
      and @pegs == before.pegs + [request]
      and self == Parser { ..before, pegs: @pegs }
  } else {
    timber = @timbers.last() else return false
    timber.line == line
      and grammar.states_timber(words, units, timber)
      and @timbers == before.timbers + [timber]
      and self == Parser { ..before, timbers: @timbers }
  }
}

fn Parser.read_line(edit self, number: Int, line: [u8]) {
  claim if succeeds { @has_added(old self, words_of(line), number) }
  claim if succeeds { grammar.is_statement(words_of(line)) and not line.has(0) }
  claim if fails Mistake(mistake) { mistake.line == number }

  flaw = flaw_in(line) else return @read_statement(Words(number, line))

  // The flaw is this line's one mistake. But the line may still give the units, or hide them in its
  // comment, and later lines aren't to be blamed for that.
  if @units.is_awaited() and not line.trim().is_empty() {
    var words = Words(number, line)
    _ = @units.accept(edit words) catch _ {}
  }

  fail Mistake { line: number, message: flaw }
}

fn Parser.read_statement(edit self, take words: Words) {
  claim if succeeds { @has_added(old self, (old words).unread(), old words.line) }
  claim if succeeds { grammar.is_statement((old words).unread()) }
  claim if fails Mistake(mistake) { mistake.line == old words.line }

  if words.is_finished() or @units.accept(edit words) { return }

  // Missing units have been reported. Inches allow every way to write a length, so the other lines
  // can still be checked.
  units: Units = if @units is :given(given) { given } else { :inches }
  if words.accept("post") {
    @timbers.push(read_timber(edit words, :post, units))
  } else if words.accept("beam") {
    @timbers.push(read_timber(edit words, :beam, units))
  } else if words.accept("joint") {
    @joints.push(read_joint(edit words, units))
  } else if words.accept("peg") {
    @pegs.push(read_peg(edit words, units))
  } else if words.accept("units") {
    fail words.mistake("`units` must be given just once, before anything else")
  } else {
    fail words.expected("`post`, `beam`, `joint` or `peg`")
  }

  words.finish()
}

fn UnitsLine.is_awaited(self) -> Bool { self is :due | :missed }

// Reads the words and returns true if they're the file's first `units` line. Fails if that line is
// wrong, or if the units are due and the words don't give them.
fn UnitsLine.accept(edit self, edit words: Words) -> Bool {
  if @is_awaited() and words.accept("units") {
    self = :unknown  // This stands if the next word is refused.
    self = :given(words.units())
    words.finish()
    return true
  }

  if self is :due {
    self = :missed
    fail words.expected("`units mm` or `units in` first")
  }

  false
}

// NAME at EAST NORTH UP size EAST NORTH UP end SIDE faces SIDE SIDE
fn read_timber(edit words: Words, kind: Kind, units: Units) -> Timber {
  claim if succeeds {
    words.has_advanced(old words, 14)
      and grammar.gives_timber((old words).unread()[..14], units, result)
      and result.line == words.line
      and result.kind() == kind
  }

  claim if fails Mistake(mistake) { mistake.line == old words.line }

  name = words.word("the {kind.name}'s name")
  body = read_body(edit words, units)
  timber = Timber { name, line: words.line, body, marks: read_marks(edit words) }
  if timber.kind() != kind {
    fail words.mistake(match kind {
      :post => "a post stands upright, so its end must be top or bottom"
      :beam => "a beam lies level, so its end must be north, south, east or west"
    })
  }

  timber
}

fn read_body(edit words: Words, units: Units) -> Block {
  claim if succeeds {
    words.has_advanced(old words, 8)
      and grammar.gives_body((old words).unread()[..8], units, result)
  }

  claim if fails Mistake(mistake) { mistake.line == old words.line }

  words.keyword("at")
  west = words.length("the distance east", units)
  south = words.length("the distance north", units)
  bottom = words.length("the distance up", units)
  words.keyword("size")
  east = west + words.positive_length("the east-west size", units)
  north = south + words.positive_length("the north-south size", units)
  top = bottom + words.positive_length("the height", units)
  Block {
    east: Span { low: west, high: east },
    north: Span { low: south, high: north },
    up: Span { low: bottom, high: top },
  }
}

fn read_marks(edit words: Words) -> Marks {
  claim if succeeds {
    words.has_advanced(old words, 5) and grammar.gives_marks((old words).unread()[..5], result)
  }

  claim if fails Mistake(mistake) { mistake.line == old words.line }

  words.keyword("end")
  end = words.side()
  words.keyword("faces")
  face_a = words.side()
  face_b = words.side()
  for face in [face_a, face_b] {
    if face.axis == end.axis {
      fail words.mistake("{face.name} is an end of this timber, so it can't be a reference face")
    }
  }

  if not are_square(end, face_a, face_b) {
    fail words.mistake(
      "reference faces must be adjacent, and {face_a.name} and {face_b.name} aren't"
    )
  }

  Marks { end, face_a, face_b }
}

// NAME tenon TIMBER into TIMBER length LENGTH EXTENT EXTENT [depth LENGTH]
fn read_joint(edit words: Words, units: Units) -> JointRequest {
  claim words.line == old words.line
  claim if succeeds and words.is_finished() {
    grammar.gives_joint((old words).unread(), units, result) and result.line == words.line
  }

  claim if fails Mistake(mistake) { mistake.line == old words.line }

  name = words.word("the joint's name")
  words.keyword("tenon")
  tenoned = words.word("the name of the timber with the tenon")
  words.keyword("into")
  mortised = words.word("the name of the timber with the mortise")
  words.keyword("length")
  tenon_length = words.positive_length("the tenon's length", units)
  first = read_extent(edit words, units)
  second = read_extent(edit words, units)
  mortise_depth = if words.accept("depth") {
    words.length("the mortise's depth", units)
  } else {
    tenon_length
  }

  if mortise_depth < tenon_length {
    fail words.mistake("the mortise's depth must be at least the tenon's length")
  }

  JointRequest {
    name,
    line: words.line,
    tenoned,
    mortised,
    first,
    second,
    tenon_length,
    mortise_depth,
  }
}

// from SIDE LENGTH to LENGTH
fn read_extent(edit words: Words, units: Units) -> Extent {
  claim if succeeds {
    words.has_advanced(old words, 5)
      and grammar.gives_extent((old words).unread()[..5], units, result)
  }

  claim if fails Mistake(mistake) { mistake.line == old words.line }

  words.keyword("from")
  face = words.side()
  low = words.length("the distance to the tenon's near side", units)
  words.keyword("to")
  high = words.length("the distance to the tenon's far side", units)
  if high <= low {
    fail words.mistake("from {face.name}, the second distance must be the larger")
  }

  Extent { face, distances: Span { low, high } }
}

// NAME in JOINT diameter LENGTH from shoulder LENGTH from SIDE LENGTH [drawbore LENGTH]
// [blind LENGTH from SIDE]
fn read_peg(edit words: Words, units: Units) -> PegRequest {
  claim words.line == old words.line
  claim if succeeds and words.is_finished() {
    grammar.gives_peg((old words).unread(), units, result) and result.line == words.line
  }

  claim if fails Mistake(mistake) { mistake.line == old words.line }

  name = words.word("the peg's name")
  words.keyword("in")
  joint = words.word("the name of the peg's joint")
  words.keyword("diameter")
  diameter = words.positive_length("the peg's diameter", units)
  words.keyword("from")
  words.keyword("shoulder")
  from_shoulder = words.length("the distance from the shoulder", units)
  words.keyword("from")
  side = words.side()
  from_side = words.length("the distance from the {side.name}", units)
  drawbore = if words.accept("drawbore") { words.length("the drawbore", units) } else { 0 }
  if drawbore < 0 or 2 * drawbore >= diameter {
    fail words.mistake("the drawbore must be at least 0, and less than half the peg's diameter")
  }

  blind: Blind? = if words.accept("blind") { read_blind(edit words, units) } else { none }
  line = words.line
  PegRequest { name, line, joint, diameter, from_shoulder, side, from_side, drawbore, blind }
}

// LENGTH from SIDE
fn read_blind(edit words: Words, units: Units) -> Blind {
  claim if succeeds {
    words.has_advanced(old words, 3)
      and grammar.gives_blind((old words).unread()[..3], units, result)
  }

  claim if fails Mistake(mistake) { mistake.line == old words.line }

  depth = words.positive_length("the blind hole's depth", units)
  words.keyword("from")
  Blind { depth, face: words.side() }
}
