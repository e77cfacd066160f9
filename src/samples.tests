// Sample frames that several modules' tests use, and ways to run a description's text.
import ./description { Description }
import ./frames { Frame }
import ./layout
import ./mistakes { Rejected }
import ./sheets

// Beam B runs east from post P. They have no joint yet, and the next line is line 4.
pub const post_and_beam = """
  units mm
  post P at 0 0 0 size 200 200 3000 end bottom faces south west
  beam B at 200 0 2000 size 3000 150 200 end west faces top south
  """

// The same two timbers, with joint J on line 4.
pub const one_joint: Text = """
  {post_and_beam}
  joint J tenon B into P length 100 from south 40 to 80 from top 0 to 200
  """

// Two beams meet a post from the east and the north, at the same height. Peg t is on line 7.
pub const tie_and_girt = """
  units in
  post left at 0 0 0 size 8 8 9' end bottom faces south west
  beam tie at 8 0 7' size 128 6 10 end west faces top south
  beam girt at 0 8 7' size 6 10' 8 end north faces top west
  joint T tenon tie into left length 4 from south 1-1/2 to 3 from top 0 to 10 depth 4-1/8
  joint G tenon girt into left length 4 from west 1-1/2 to 3 from top 0 to 8 depth 4-1/8
  peg t in T diameter 1 from shoulder 1-1/2 from bottom 2
  """

// A post stands on a sill, with two tenons side by side. Peg a, on line 6, holds both.
pub const twins = """
  units mm
  beam sill at 0 0 -200 size 4000 250 200 end east faces north top
  post P at 1000 0 0 size 200 250 2400 end top faces east south
  joint J tenon P into sill length 100 from south 40 to 80 from west 0 to 200
  joint K tenon P into sill length 120 from north 40 to 80 from west 0 to 200
  peg a in K diameter 20 from shoulder 50 from west 60 drawbore 2.5
  """

pub fn lines_of(text: Str) -> List<List<u8>> { text.lines().map(line => copy line.bytes) }

pub fn description_of(text: Str) -> Description { description.parse(lines_of(text)) }

pub fn frame_of(text: Str) -> Frame { frames.assemble(description_of(text)) }

pub fn sheets_of(text: Str) -> Text {
  frame = frame_of(text)
  layout.write_sheets(sheets.for_frame(frame), frame.units)
}

// Returns each mistake as "LINE: MESSAGE".
pub fn list_mistakes(rejected: Rejected) -> List<Text> {
  rejected.mistakes.map(mistake => "{mistake.line}: {mistake.message}")
}

// Returns the mistakes that `read` fails with, if any.
pub fn mistakes_of<T>(read: fn() -> T fails Rejected) -> List<Text> {
  _ = read() catch rejected { return list_mistakes(rejected) }
  []
}

// Returns the mistakes that keep a description from getting its sheets, if any.
pub fn mistakes_in(text: Str) -> List<Text> { mistakes_of(() => frame_of(text)) }
