// Lays out cutting sheets as text.
part printing

import unicode
import ./lengths { Units, spells }
import ./sheets { BlindHole, Cut, Hole, OnceCut, Position, Sheet }
import ./space { Side, Span, opposite, thickness }
import ./timbers { Marks }

const rule: Text = "=".repeat(72)

pub fn write_sheets(sheets: [Sheet], units: Units) -> Text {
  claim is_printout_of(result, sheets, units)

  var pages = List<Text>()
  for index, sheet in sheets {
    invariant are_pages_of(pages, sheets, index, units)

    pages.push(write_sheet(sheet, index + 1, sheets.size, units))
  }

  pages.join("\n")
}

fn write_sheet(sheet: Sheet, number: Int, count: Int, units: Units) -> Text {
  claim is_page_of(result, sheet, number, count, units)

  title = "{sheet.timber.title()} (sheet {number} of {count}, in {units.title})"
  "{rule}\n{title}\n{rule}\n{write_stock(sheet, units)}\n{write_cuts(sheet, units)}"
}

fn write_stock(sheet: Sheet, units: Units) -> Text {
  claim has_stock(result, sheet)

  Marks { end, face_a, face_b } = sheet.timber.marks
  overall = units.write(sheet.stock.span(end.axis).size())
  body = units.write(sheet.timber.body.span(end.axis).size())
  without_tenons = if sheet.tenons.is_empty() { "" } else { ", {body} without tenons" }

  // A face's width is measured from the other face.
  width_a = units.write(sheet.stock.span(face_b.axis).size())
  width_b = units.write(sheet.stock.span(face_a.axis).size())
  hand = sheet.timber.marks.hand_of_face_b().name
  """
    Length      {overall} overall{without_tenons}
    Marked end  {end.name}
    Face A      {face_a.name}, {width_a} wide
    Face B      {face_b.name}, {width_b} wide
    Look along it from the marked end with face A up: face B is on the {hand}.

    """
}

// Lists the cuts in the order that a tape reaches them.
fn write_cuts(sheet: Sheet, units: Units) -> Text {
  claim has_cuts(result, sheet)

  tenons = sheet.tenons.map(cut => (cut.position.from_end.low, write_tenon(sheet, cut, units)))
  mortises =
    sheet.mortises.map(cut => (cut.position.from_end.low, write_mortise(sheet, cut, units)))
  cuts = (tenons + mortises).sorted_by(((start, _)) => start)
  if cuts.is_empty() { "No joints.\n" } else { cuts.map(((_, text)) => text).join("\n") }
}

fn write_tenon(sheet: Sheet, cut: Cut, units: Units) -> Text {
  claim has_tenon(result, sheet.timber.marks, cut)

  marks = sheet.timber.marks
  along = cut.position.from_end
  shoulder = units.write(if cut.side == marks.end { along.high } else { along.low })
  "{cut.joint}: tenon on {side_name(marks, cut.side)}, into {cut.mate}\n"
    + write_position(cut, ["long, shoulder at {shoulder}", "across", "across"], units)
    + write_holes(marks, cut.holes, units)
}

fn write_mortise(sheet: Sheet, cut: Cut, units: Units) -> Text {
  claim has_mortise(result, sheet.timber.marks, cut)

  marks = sheet.timber.marks
  size_words: List<Text> = if cut.side.axis == marks.face_a.axis {
    ["long", "deep", "wide"]
  } else {
    ["long", "wide", "deep"]
  }

  var text = "{cut.joint}: mortise in {side_name(marks, cut.side)}, for the tenon of {cut.mate}\n"
  text += write_position(cut, size_words, units)
  for side in sides_reached(sheet, cut) {
    if side == cut.side { continue }
    how = if side == opposite(cut.side) { "goes through to" } else { "is open at" }
    text += "  It {how} {side_name(marks, side)}.\n"
  }

  text + write_holes(marks, cut.holes, units)
}

fn write_holes(marks: Marks, holes: [Hole], units: Units) -> Text {
  claim lists_holes(result, marks, holes)

  holes.map(hole => write_hole(marks, hole, units)).join("")
}

fn write_hole(marks: Marks, hole: Hole, units: Units) -> Text {
  claim gives_hole(result, marks, hole)

  write_drill(marks, hole, units) + write_center(marks, hole, units)
}

fn write_drill(marks: Marks, hole: Hole, units: Units) -> Text {
  claim gives_drill(result, marks, hole)

  diameter = units.write(hole.diameter)
  face = side_name(marks, hole.square_to)
  drawbore = write_drawbore(hole.drawbore, units)
  depth = write_depth(marks, hole.blind, units)
  "  Peg {hole.peg}: {diameter} diameter, square to {face}{drawbore}{depth}\n"
}

fn write_drawbore(drawbore: Int, units: Units) -> Text {
  claim gives_drawbore(result, drawbore)

  if drawbore > 0 { ", drawbore of {units.write(drawbore)} included" } else { "" }
}

fn write_depth(marks: Marks, blind: BlindHole?, units: Units) -> Text {
  claim gives_depth(result, marks, blind)

  hole = blind else return ""
  once_cut = write_once_cut(hole.once_cut, units)
  ", {units.write(hole.depth)} deep from {side_name(marks, hole.face)}{once_cut}"
}

fn write_once_cut(once_cut: OnceCut?, units: Units) -> Text {
  claim gives_once_cut(result, once_cut)

  OnceCut { mortise, depth } = once_cut else return ""
  " ({units.write(depth)} deep once mortise {mortise} is cut)"
}

fn write_center(marks: Marks, hole: Hole, units: Units) -> Text {
  claim gives_center(result, marks, hole)

  from_end = units.write(hole.from_end)
  from_face = units.write(hole.from_face)
  "    center {from_end} from marked end, {from_face} from {side_name(marks, hole.face)}\n"
}

// Returns the sides of the timber's body that a mortise breaks out of.
fn sides_reached(sheet: Sheet, cut: Cut) -> List<Side> {
  var sides = List<Side>()
  marks = sheet.timber.marks
  for (side, span) in [
    (marks.end, cut.position.from_end),
    (marks.face_a, cut.position.from_a),
    (marks.face_b, cut.position.from_b),
  ] {
    body = sheet.stock.measure(sheet.timber.body, side)
    if span.low == body.low { sides.push(side) }
    if span.high == body.high { sides.push(opposite(side)) }
  }

  sides
}

// `size_words` has what to call the cut's size in each row.
fn write_position(cut: Cut, size_words: [Text], units: Units) -> Text {
  claim is_table_of(result, cut.position)

  line_up([
    row("marked end", cut.position.from_end, size_words[0], units),
    row("face A", cut.position.from_a, size_words[1], units),
    row("face B", cut.position.from_b, size_words[2], units),
  ])
}

fn line_up(rows: [List<Text>]) -> Text {
  unicode.format_table(rows, [:left, :right, :left, :right, :right, :left])
}

fn row(reference: Str, span: Span, size_word: Str, units: Units) -> List<Text> {
  [
    "  from {reference}",
    units.write(span.low),
    "to",
    units.write(span.high),
    "  {units.write(span.size())}",
    size_word,
  ]
}

// Names a side as the carpenter sees it, on the sawhorses and not in the building.
fn side_name(marks: Marks, side: Side) -> Str {
  claim (result == "the marked end") == (side == marks.end)
  claim (result == "the far end") == (side == opposite(marks.end))
  claim (result == "face A") == (side == marks.face_a)
  claim (result == "the face opposite A") == (side == opposite(marks.face_a))
  claim (result == "face B") == (side == marks.face_b)
  claim (result == "the face opposite B") == (side == opposite(marks.face_b))

  if side.axis == marks.end.axis {
    if side == marks.end { "the marked end" } else { "the far end" }
  } else if side.axis == marks.face_a.axis {
    if side == marks.face_a { "face A" } else { "the face opposite A" }
  } else {
    if side == marks.face_b { "face B" } else { "the face opposite B" }
  }
}
