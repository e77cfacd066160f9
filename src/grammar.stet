// What each statement of a description means, word by word, as README.md gives it. This is only for
// claims. The parser in description.stet is proved against it, and shares no code with it.
import ./joints { Extent, JointRequest }
import ./lengths { Units, means }
import ./pegs { Blind, PegRequest }
import ./space { Block, Span }
import ./timbers { Marks, Timber }
import ./words { words_of }

// The timbers, joints and pegs are just those that the lines state, in the units that they give.
pub spec fn describe(
  lines: [List<u8>],
  units: Units,
  timbers: [Timber],
  joints: [JointRequest],
  pegs: [PegRequest],
) -> Bool {
  (any line in lines { states_units(words_of(line), units) })
    and (every timber in timbers {
      1 <= timber.line <= lines.size
        and states_timber(words_of(lines[timber.line - 1]), units, timber)
    })
    and (every request in joints {
      1 <= request.line <= lines.size
        and states_joint(words_of(lines[request.line - 1]), units, request)
    })
    and (every request in pegs {
      1 <= request.line <= lines.size
        and states_peg(words_of(lines[request.line - 1]), units, request)
    })
    and every index, line in lines {
      words_of(line).is_empty()
        or states_units(words_of(line), units)
        or (any timber in timbers { timber.line == index + 1 })
        or (any request in joints { request.line == index + 1 })
        or any request in pegs { request.line == index + 1 }
    }
}

// The words are a blank line, or a statement that makes sense by itself.
pub spec fn is_statement(words: [[u8]]) -> Bool {
  words.is_empty() or any units: Units {
    states_units(words, units)
      or (any timber: Timber { states_timber(words, units, timber) })
      or (any request: JointRequest { states_joint(words, units, request) })
      or any request: PegRequest { states_peg(words, units, request) }
  }
}

pub spec fn states_units(words: [[u8]], units: Units) -> Bool {
  words.size == 2 and words[0] == "units" and words[1] == word_for(units)
}

// This doesn't use the Units table, so that a slip there can't change the claim too.
spec fn word_for(units: Units) -> Str {
  match units {
    :millimeters => "mm"
    :inches => "in"
  }
}

pub spec fn states_timber(words: [[u8]], units: Units, timber: Timber) -> Bool {
  words.size == 15
    and words[0] == (if timber.marks.end is :top | :bottom { "post" } else { "beam" })
    and gives_timber(words[1..], units, timber)
}

pub spec fn states_joint(words: [[u8]], units: Units, request: JointRequest) -> Bool {
  words.size > 0 and words[0] == "joint" and gives_joint(words[1..], units, request)
}

pub spec fn states_peg(words: [[u8]], units: Units, request: PegRequest) -> Bool {
  words.size > 0 and words[0] == "peg" and gives_peg(words[1..], units, request)
}

// NAME at EAST NORTH UP size EAST NORTH UP end SIDE faces SIDE SIDE
pub spec fn gives_timber(words: [[u8]], units: Units, timber: Timber) -> Bool {
  words.size == 14
    and words[0] == timber.name
    and gives_body(words[1..9], units, timber.body)
    and gives_marks(words[9..], timber.marks)
}

pub spec fn gives_body(words: [[u8]], units: Units, body: Block) -> Bool {
  words.size == 8
    and words[0] == "at"
    and words[4] == "size"
    and gives_span(words[1], words[5], units, body.east)
    and gives_span(words[2], words[6], units, body.north)
    and gives_span(words[3], words[7], units, body.up)
}

spec fn gives_span(start: [u8], size: [u8], units: Units, span: Span) -> Bool {
  means(start, units, span.low) and means(size, units, span.high - span.low)
}

pub spec fn gives_marks(words: [[u8]], marks: Marks) -> Bool {
  words.size == 5
    and words[0] == "end"
    and words[1] == marks.end.name
    and words[2] == "faces"
    and words[3] == marks.face_a.name
    and words[4] == marks.face_b.name
}

// NAME tenon TIMBER into TIMBER length LENGTH EXTENT EXTENT [depth LENGTH]
pub spec fn gives_joint(words: [[u8]], units: Units, request: JointRequest) -> Bool {
  words.size >= 17
    and words[0] == request.name
    and words[1] == "tenon"
    and words[2] == request.tenoned
    and words[3] == "into"
    and words[4] == request.mortised
    and words[5] == "length"
    and means(words[6], units, request.tenon_length)
    and gives_extent(words[7..12], units, request.first)
    and gives_extent(words[12..17], units, request.second)
    and if words.size == 17 {
      request.mortise_depth == request.tenon_length
    } else {
      words.size == 19 and words[17] == "depth" and means(words[18], units, request.mortise_depth)
    }
}

// from SIDE NEAR to FAR
pub spec fn gives_extent(words: [[u8]], units: Units, extent: Extent) -> Bool {
  words.size == 5
    and words[0] == "from"
    and words[1] == extent.face.name
    and means(words[2], units, extent.distances.low)
    and words[3] == "to"
    and means(words[4], units, extent.distances.high)
}

// NAME in JOINT diameter DIAMETER from shoulder DISTANCE from SIDE DISTANCE [drawbore DRAWBORE]
// [blind DEPTH from SIDE]
pub spec fn gives_peg(words: [[u8]], units: Units, request: PegRequest) -> Bool {
  words.size >= 11
    and words[0] == request.name
    and words[1] == "in"
    and words[2] == request.joint
    and words[3] == "diameter"
    and means(words[4], units, request.diameter)
    and words[5] == "from"
    and words[6] == "shoulder"
    and means(words[7], units, request.from_shoulder)
    and words[8] == "from"
    and words[9] == request.side.name
    and means(words[10], units, request.from_side)
    and if words.size >= 13 and words[11] == "drawbore" {
      means(words[12], units, request.drawbore) and ends_peg(words[13..], units, request.blind)
    } else {
      request.drawbore == 0 and ends_peg(words[11..], units, request.blind)
    }
}

spec fn ends_peg(words: [[u8]], units: Units, blind: Blind?) -> Bool {
  hole = blind else return words.is_empty()
  words.size > 0 and words[0] == "blind" and gives_blind(words[1..], units, hole)
}

// DEPTH from SIDE
pub spec fn gives_blind(words: [[u8]], units: Units, blind: Blind) -> Bool {
  words.size == 3
    and means(words[0], units, blind.depth)
    and words[1] == "from"
    and words[2] == blind.face.name
}
