// Reads one line of a description a word at a time. Each reader fails with a Mistake on that line.
import ./lengths { Length, Units }
import ./mistakes { Mistake }
import ./space { Side }

pub type Words { pub readonly line: Int, rest: Deque<[u8]> }

// An editor may show any of these as the start of a new line.
table StrayBreak      | mark: Str  | title: Str {
  vertical_tab        | "\u{b}"    | "a vertical tab"
  form_feed           | "\u{c}"    | "a form feed"
  next_line           | "\u{85}"   | "a Unicode next-line character"
  line_separator      | "\u{2028}" | "a Unicode line separator"
  paragraph_separator | "\u{2029}" | "a Unicode paragraph separator"
}

// These are where `words()` splits a line.
const white_space: [Char; 5] = [' ', '\t', '\n', '\r', '\u{c}']

// The words that haven't been read yet.
pub spec fn Words.unread(self) -> [[u8]] { @rest.items() }

pub spec fn words_of(line: [u8]) -> [[u8]] { line.cut('#').0.word_list() }

// `count` words were read, and nothing else changed.
pub spec fn Words.has_advanced(self, from: Words, count: Int) -> Bool {
  @line == from.line and 0 <= count <= from.unread().size and @unread() == from.unread()[count..]
}

// Splits a line into words, and leaves out its comment. If `flaw_in` finds a flaw in the line, its
// words may still be matched with keywords, but can't be read as names or lengths.
pub fn Words.new(line: Int, bytes: [u8]) -> Words {
  claim result.line == line and result.unread() == words_of(bytes)

  var words = Words { line, rest: Deque() }
  for word in bytes.cut('#').0.words() {
    invariant words.line == line and words.unread() + _rest.remaining() == words_of(bytes)

    words.rest.push_back(word)
  }

  words
}

// Says what keeps a line from being plain text, if anything does.
pub fn flaw_in(line: [u8]) -> Text? {
  claim if result is none { not line.has(0) }

  // An editor may show a lone CR as a line break, so a comment could hide the joint after one.
  if line.has('\r') { return "lines must end with LF or CR LF, and not CR alone" }

  (statement, comment) = line.cut('#')
  flaw = flaw_in_statement(statement)

  // A comment can hide statements behind a stray line break, or under the NULs that a crash leaves.
  // The break is named before the statement's own flaw, and a NUL after it.
  if comment is some(note)
      and StrayBreak.all.first_where(each => note.contains(each.mark)) is some(stray) {
    "lines must end with LF or CR LF, and not {stray.title}"
  } else if flaw is none and line.has(0) {
    "the comment has a NUL in it, so the file may be damaged"
  } else {
    flaw
  }
}

fn flaw_in_statement(statement: [u8]) -> Text? {
  text = statement.utf8() else return "the line isn't UTF-8 text"

  // Control characters that are white space only separate words, so they're never printed.
  has_control = text.chars.any(char => char.is_unsafe_to_print() and not white_space.has(char))
  if has_control { "the line has a control character in it" } else { none }
}

pub fn Words.mistake(self, message: Str) -> Mistake { Mistake { line: @line, message } }

pub fn Words.is_finished(self) -> Bool { @rest.is_empty() }

// Returns the mistake of having something other than `wanted` next.
pub fn Words.expected(self, wanted: Str) -> Mistake {
  found = @rest.first() else return @mistake("expected {wanted}, but the line ends")
  @mistake("expected {wanted}, but found `{found.utf8_lossy()}`")
}

// Skips the next word if it's this one.
pub fn Words.accept(edit self, keyword: Str) -> Bool {
  claim result == ((old self).unread().size > 0 and (old self).unread()[0] == keyword)
  claim @has_advanced(old self, if result { 1 } else { 0 })

  is_next = @rest.first() is some(word) and word == keyword
  if is_next { _ = @rest.pop_front() }
  is_next
}

pub fn Words.keyword(edit self, keyword: Str) {
  claim if succeeds {
    @has_advanced(old self, 1) and (old self).unread()[0] == keyword
  }

  claim if fails Mistake(mistake) { mistake.line == old @line }

  if not @accept(keyword) { fail @expected("`{keyword}`") }
}

pub fn Words.finish(self) {
  if not @is_finished() { fail @expected("the end of the line") }
}

// Returns the next word, whatever it is.
pub fn Words.word(edit self, wanted: Str) -> Text {
  claim if succeeds {
    @has_advanced(old self, 1) and (old self).unread()[0] == result
  }

  claim if fails Mistake(mistake) { mistake.line == old @line }

  word = @rest.pop_front() else fail @expected(wanted)
  word.utf8() else panic("no name or length is read from a line that has a flaw")
}

pub fn Words.units(edit self) -> Units {
  claim if succeeds {
    @has_advanced(old self, 1) and (old self).unread()[0] == result.word
  }

  claim if fails Mistake(mistake) { mistake.line == old @line }

  for units in Units.all {
    if @accept(units.word) { return units }
  }

  fail @expected("`mm` or `in`")
}

pub fn Words.side(edit self) -> Side {
  claim if succeeds {
    @has_advanced(old self, 1) and (old self).unread()[0] == result.name
  }

  claim if fails Mistake(mistake) { mistake.line == old @line }

  for side in Side.all {
    if @accept(side.name) { return side }
  }

  fail @expected("a side (north, south, east, west, top or bottom)")
}

pub fn Words.length(edit self, wanted: Str, units: Units) -> Length {
  claim if succeeds {
    @has_advanced(old self, 1) and lengths.means((old self).unread()[0], units, result)
  }

  claim if fails Mistake(mistake) { mistake.line == old @line }

  word = @word(wanted)
  lengths.read(word, units) catch e { fail @mistake("expected {wanted}, but `{word}` {e.message}") }
}

pub fn Words.positive_length(edit self, wanted: Str, units: Units) -> Length {
  claim if succeeds { result > 0 }
  claim if succeeds {
    @has_advanced(old self, 1) and lengths.means((old self).unread()[0], units, result)
  }

  claim if fails Mistake(mistake) { mistake.line == old @line }

  length = @length(wanted, units)
  if length <= 0 { fail @mistake("{wanted} must be more than 0") }
  length
}
