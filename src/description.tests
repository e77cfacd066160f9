import ./samples { description_of, mistakes_of }

const post = "post P at -100 0 0.5 size 200 150 3000 end bottom faces south west"
const joint = "joint J tenon B into P length 100 from south 40 to 80 from top 0 to 150"
const peg = "peg a in J diameter 25 from shoulder 40 from top 50"

// These are only the mistakes that reading finds, so a test's lines needn't make a sound frame.
fn line_mistakes(text: Str) -> List<Text> { mistakes_of(() => description_of(text)) }

// The mistakes when one piece of a good line is replaced.
fn mistakes_after(line: Str, good: Str, bad: Str) -> List<Text> {
  line_mistakes("units mm\n{line.replace(good, bad)}")
}

test "a post is read, around comments and blank lines" {
  description = description_of("# A shed\n\n  units\tmm\n{post}# the corner\n")
  body = Block {
    east: Span { low: -800_000, high: 800_000 },
    north: Span { low: 0, high: 1_200_000 },
    up: Span { low: 4000, high: 24_004_000 },
  }

  marks = Marks { end: :bottom, face_a: :south, face_b: :west }
  expect description.units == :millimeters
  expect description.timbers == [Timber { name: "P", line: 4, body, marks }]
}

test "the units come first, and just once" {
  expect line_mistakes("{post}\n{post}")
    == ["1: expected `units mm` or `units in` first, but found `post`"]
  expect line_mistakes("units cm\n{post}") == ["1: expected `mm` or `in`, but found `cm`"]
  expect line_mistakes("units mm in\n{post}") == ["1: expected the end of the line, but found `in`"]
  expect line_mistakes("units mm\n{post}\nunits in")
    == ["3: `units` must be given just once, before anything else"]
}

test "a description needs a timber" {
  expect line_mistakes(each("", "# nothing", "units in")) == ["1: there are no posts or beams"]
}

test "a timber's words are checked" {
  expect mistakes_after(post, "size", "sise") == ["2: expected `size`, but found `sise`"]
  expect mistakes_after(post, " 0.5", "")
    == ["2: expected the distance up, but `size` isn't a number"]
  expect mistakes_after(post, "150", each("0", "-1"))
    == ["2: the north-south size must be more than 0"]
  expect mistakes_after(post, " west", "")
    == ["2: expected a side (north, south, east, west, top or bottom), but the line ends"]
  expect mistakes_after(post, "west", "west top")
    == ["2: expected the end of the line, but found `top`"]
}

test "a slip in the inches after feet is a mistake on its line" {
  expect line_mistakes("units in\npost P at 0 0 0 size 8 8 8'66 end bottom faces south west")
    == ["2: expected the height, but `8'66` has 12 or more inches after its feet"]
  expect line_mistakes("units in\npost P at -1'-12\" 0 0 size 8 8 9' end bottom faces south west")
    == ["2: expected the distance east, but `-1'-12\"` has 12 or more inches after its feet"]
}

test "a timber's marks are checked" {
  expect mistakes_after(post, "west", "north")
    == ["2: reference faces must be adjacent, and south and north aren't"]
  expect mistakes_after(post, "west", "south")
    == ["2: reference faces must be adjacent, and south and south aren't"]
  expect mistakes_after(post, each("west", "south"), "top")
    == ["2: top is an end of this timber, so it can't be a reference face"]
  expect mistakes_after(post, "post", "beam")
    == ["2: a beam lies level, so its end must be north, south, east or west"]
  expect mistakes_after(post, "bottom faces south", "north faces top")
    == ["2: a post stands upright, so its end must be top or bottom"]
}

test "every line with a mistake is reported" {
  expect line_mistakes("units mm\nbrace\n{post}\npost") == [
    "2: expected `post`, `beam`, `joint` or `peg`, but found `brace`",
    "4: expected the post's name, but the line ends",
  ]
}

test "what isn't plain text is refused" {
  expect mistakes_after(post, "P", each("P\u{1b}[2J", "P\u{0}", "P \u{0} # \u{0}"))
    == ["2: the line has a control character in it"]
  expect mistakes_after(post, "west", "west # note\rbeam")
    == ["2: lines must end with LF or CR LF, and not CR alone"]
  expect mistakes_of(() => parse([[0xff]])) == ["1: the line isn't UTF-8 text"]
}

test "a line with several flaws is refused for just one" {
  expect mistakes_after(post, "P", "\u{1b} # \u{0}\u{b}\rx")
    == ["2: lines must end with LF or CR LF, and not CR alone"]
  expect mistakes_after(post, "P", "\u{1b} # \u{0}\u{b}")
    == ["2: lines must end with LF or CR LF, and not a vertical tab"]
}

test "a tab or a form feed separates words, but a vertical tab doesn't" {
  expect mistakes_after(post, " ", each("\t", "\u{c}")) == []
  expect mistakes_after(post, " ", "\u{b}") == ["2: the line has a control character in it"]
}

test "a joint after a line separator isn't lost in the comment before it" {
  expect line_mistakes("units mm\n{post}\n# The tie\u{2028}{joint}")
    == ["3: lines must end with LF or CR LF, and not a Unicode line separator"]
}

// These are the mandatory breaks of Unicode's UAX 14: its classes BK, CR, LF and NL.
fn shows_as_line_break(char: Char) -> Bool { Int(char) is 0x0a..=0x0d | 0x85 | 0x2028 | 0x2029 }

test "a comment may have any character in it, except a NUL or one that shows as a line break" {
  set_time_limit(120s)
  var misread = List<Text>()
  for code in 0..=0x10ffff {
    char = Char.of(u32(code)) else continue
    if char == '\n' { continue }  // This one does end the comment.
    mistakes = line_mistakes("units mm\n{post} # a{char}b")
    is_right = if shows_as_line_break(char) {
      mistakes.size == 1 and mistakes[0].starts_with("2: lines must end with LF or CR LF")
    } else if code == 0 {
      mistakes == ["2: the comment has a NUL in it, so the file may be damaged"]
    } else {
      mistakes.is_empty()
    }

    if not is_right { misread.push(code.hex(4)) }
  }

  expect misread == []
}

// In Windows-1252, 0x85 is an ellipsis, though the character U+0085 is a line break.
test "a comment needn't be UTF-8" {
  byte = u8(each(0x80..=0xff))
  expect parse([copy "units mm".bytes, concat([post, " # a", [byte], "b"])]).timbers.size == 1
}

test "a first line that can't be read doesn't put the blame on the next one" {
  expect line_mistakes("units mm\u{1b}\n{post}") == ["1: the line has a control character in it"]
  expect line_mistakes(" # A\rshed\nunits mm\n{post}")
    == ["1: lines must end with LF or CR LF, and not CR alone"]
}

test "a title above the units is the only mistake" {
  expect line_mistakes("Barn frame\nunits mm\n{post}")
    == ["1: expected `units mm` or `units in` first, but found `Barn`"]
}

test "a first comment that hides the units is the only mistake" {
  expect line_mistakes("# Barn\u{2028}units mm\n{post}")
    == ["1: lines must end with LF or CR LF, and not a Unicode line separator"]
}

const feet_post = "post P at 0 0 0 size 8 8 9' end top faces south west"

// `is_wrong` is for a line that's a mistake wherever it stands.
table Line      | words: Str               | is_wrong: Bool {
  comment       | "# A barn"               | false
  hidden_units  | "# Barn\u{2028}units mm" | true
  nul_comment   | " # \u{0}"               | true
  title         | "Barn frame"             | true
  millimeters   | "units mm"               | false
  inches        | "units in"               | false
  centimeters   | "units cm"               | true
  damaged_units | "units mm # \u{0}"       | true
  plain_post    | post                     | false
  post_in_feet  | feet_post                | false
}

fn is_to_blame(line: Line, above: [Line]) -> Bool {
  units = above.first_where(each => each is :millimeters | :inches | :centimeters | :damaged_units)
  is_first = above.all(each => each is :comment)
  line.is_wrong or match line {
    :millimeters | :inches => units is not none
    :plain_post => is_first
    :post_in_feet => is_first or units is some(:millimeters | :damaged_units)
    else => false
  }
}

test "just the lines that are at fault are blamed, however a file begins" {
  set_time_limit(120s)
  kinds = Line.all.size
  for choice in 0..kinds.pow(4) {
    lines = [0, 1, 2, 3].map(place => Line.all[choice / kinds.pow(place) % kinds]) + [:plain_post]
    var at_fault = List<Text>()
    for index, line in lines {
      if is_to_blame(line, lines[..index]) { at_fault.push("{index + 1}") }
    }

    mistakes = line_mistakes(lines.map(line => line.words).join("\n"))
    blamed = mistakes.map(mistake => "{mistake.cut(':').0}")
    expect "{lines}: {blamed}" == "{lines}: {at_fault}"
  }
}

test "a joint is read" {
  request = JointRequest {
    name: "J",
    line: 3,
    tenoned: "B",
    mortised: "P",
    first: Extent { face: :south, distances: Span { low: 320_000, high: 640_000 } },
    second: Extent { face: :top, distances: Span { low: 0, high: 1_200_000 } },
    tenon_length: 800_000,
    mortise_depth: 800_000,
  }

  expect description_of("units mm\n{post}\n{joint}").joints == [request]
  expect description_of("units mm\n{post}\n{joint} depth 105").joints
    == [JointRequest { ..request, mortise_depth: 840_000 }]
}

test "a joint's words are checked" {
  expect mistakes_after(joint, "into", "in") == ["2: expected `into`, but found `in`"]
  expect mistakes_after(joint, "100", "0") == ["2: the tenon's length must be more than 0"]
  expect mistakes_after(joint, "80", each("40", "39"))
    == ["2: from south, the second distance must be the larger"]
  expect mistakes_after(joint, "150", "150 depth 99")
    == ["2: the mortise's depth must be at least the tenon's length"]
  expect mistakes_after(joint, " from top 0 to 150", "")
    == ["2: expected `from`, but the line ends"]
}

test "a peg is read" {
  request = PegRequest {
    name: "a",
    line: 2,
    joint: "J",
    diameter: 200_000,
    from_shoulder: 320_000,
    side: :top,
    from_side: 400_000,
    drawbore: 0,
    blind: none,
  }

  expect description_of("units mm\n{peg}\n{post}").pegs == [request]
  expect description_of("units mm\n{peg} drawbore 3\n{post}").pegs
    == [PegRequest { ..request, drawbore: 24_000 }]
}

test "a peg's words are checked" {
  expect line_mistakes("{peg}\n{post}")
    == ["1: expected `units mm` or `units in` first, but found `peg`"]
  expect mistakes_after(peg, " in ", " into ") == ["2: expected `in`, but found `into`"]
  expect mistakes_after(peg, "shoulder", "tip") == ["2: expected `shoulder`, but found `tip`"]
  expect mistakes_after(peg, "25", each("0", "-1")) == ["2: the peg's diameter must be more than 0"]
  expect mistakes_after(peg, " 50", "")
    == ["2: expected the distance from the top, but the line ends"]
  expect mistakes_after(peg, "50", "50 drawbore") == ["2: expected the drawbore, but the line ends"]
  expect mistakes_after(peg, "50", "50 3") == ["2: expected the end of the line, but found `3`"]
}

// The finest length is 0.000125, so half of 25.000125 can't be written.
test "drawbore is at least 0, and less than half the diameter" {
  frame = "units mm\n{peg} drawbore DRAWBORE\n{post}"
  expect line_mistakes(frame.replace("DRAWBORE", each("0", "12.499875"))) == []
  expect line_mistakes(frame.replace("25", "25.000125").replace("DRAWBORE", "12.5")) == []
  expect line_mistakes(frame.replace("DRAWBORE", each("-0.000125", "12.5", "25")))
    == ["2: the drawbore must be at least 0, and less than half the peg's diameter"]
}

test "a blind hole is read, after any drawbore" {
  (words, drawbore) = each(("", 0), ("drawbore 3", 24_000))
  request = description_of("units mm\n{peg} {words} blind 120 from south\n{post}").pegs[0]
  expect request.drawbore == drawbore and request.blind == Blind { depth: 960_000, face: :south }
}

test "a blind hole's words are checked" {
  blind = "{peg} blind 120 from south"
  expect mistakes_after(blind, "120", each("0", "-1"))
    == ["2: the blind hole's depth must be more than 0"]
  expect mistakes_after(blind, " 120 from south", "")
    == ["2: expected the blind hole's depth, but the line ends"]
  expect mistakes_after(blind, " from south", "") == ["2: expected `from`, but the line ends"]
  expect mistakes_after(blind, "south", "A")
    == ["2: expected a side (north, south, east, west, top or bottom), but found `A`"]
  expect mistakes_after(blind, "south", "south drawbore 3")
    == ["2: expected the end of the line, but found `drawbore`"]
}
