// What a printed sheet has to say. This is only for claims.
part of layout

// The text is one page for each sheet, in order, and nothing else.
pub spec fn is_printout_of(text: [u8], sheets: [Sheet], units: Units) -> Bool {
  any pages: List<Text> {
    are_pages_of(pages, sheets, sheets.size, units) and text == pages.join("\n")
  }
}

// These are the pages of the first `count` sheets.
spec fn are_pages_of(pages: [Text], sheets: [Sheet], count: Int, units: Units) -> Bool {
  pages.size == count and count <= sheets.size and every index, page in pages {
    is_page_of(page, sheets[index], index + 1, sheets.size, units)
  }
}

spec fn is_page_of(page: [u8], sheet: Sheet, number: Int, count: Int, units: Units) -> Bool {
  title = "{sheet.timber.kind().name} {sheet.timber.name} (sheet {number} of {count}, in {name_of(units)})"
  any stock: Text {
    any cuts: Text {
      has_stock(stock, sheet)
        and has_cuts(cuts, sheet)
        and page == "{rule}\n{title}\n{rule}\n{stock}\n{cuts}"
    }
  }
}

// This doesn't use the Units table, so that a slip there can't change the claim too.
spec fn name_of(units: Units) -> Str {
  match units {
    :millimeters => "millimeters"
    :inches => "inches"
  }
}

spec fn has_stock(text: [u8], sheet: Sheet) -> Bool {
  Marks { end, face_a, face_b } = sheet.timber.marks
  has_length(text, "Length      ", thickness(sheet.stock, end), " overall")
    and text.contains("Marked end  {end.name}\n")
    and has_length(text, "Face A      {face_a.name}, ", thickness(sheet.stock, face_b), " wide\n")
    and has_length(text, "Face B      {face_b.name}, ", thickness(sheet.stock, face_a), " wide\n")
    and text.contains("face B is on the {sheet.timber.marks.hand_of_face_b().name}.\n")
}

spec fn has_length(text: [u8], before: [u8], ticks: Int, after: [u8]) -> Bool {
  any length: Text {
    spells(length, ticks) and text.contains(before + length.bytes + after)
  }
}

// There's one entry for each tenon and mortise, and no more.
spec fn has_cuts(text: [u8], sheet: Sheet) -> Bool {
  count = sheet.tenons.size + sheet.mortises.size
  if count == 0 { return text == "No joints.\n" }
  any entries: List<Text> {
    entries.size == count
      and text == entries.join("\n")
      and (every cut in sheet.tenons {
        any entry in entries { has_tenon(entry, sheet.timber.marks, cut) }
      })
      and every cut in sheet.mortises {
        any entry in entries { has_mortise(entry, sheet.timber.marks, cut) }
      }
  }
}

spec fn has_tenon(text: [u8], marks: Marks, cut: Cut) -> Bool {
  has_entry(
    text,
    "{cut.joint}: tenon on {side_name(marks, cut.side)}, into {cut.mate}\n",
    cut.position,
  ) and ends_with_holes(text, marks, cut.holes)
}

spec fn has_mortise(text: [u8], marks: Marks, cut: Cut) -> Bool {
  has_entry(
    text,
    "{cut.joint}: mortise in {side_name(marks, cut.side)}, for the tenon of {cut.mate}\n",
    cut.position,
  ) and ends_with_holes(text, marks, cut.holes)
}

spec fn has_entry(text: [u8], heading: [u8], position: Position) -> Bool {
  any table: Text {
    is_table_of(table, position) and text.starts_with(heading + table.bytes)
  }
}

spec fn ends_with_holes(text: [u8], marks: Marks, holes: [Hole]) -> Bool {
  any ending: Text { lists_holes(ending, marks, holes) and text.ends_with(ending) }
}

// The text is two lines for each hole, in order, and nothing else.
spec fn lists_holes(text: [u8], marks: Marks, holes: [Hole]) -> Bool {
  any pairs: List<Text> {
    pairs.size == holes.size
      and text == pairs.join("")
      and every index, pair in pairs { gives_hole(pair, marks, holes[index]) }
  }
}

spec fn gives_hole(text: [u8], marks: Marks, hole: Hole) -> Bool {
  any drill: Text {
    any center: Text {
      gives_drill(drill, marks, hole)
        and gives_center(center, marks, hole)
        and text == drill.bytes + center.bytes
    }
  }
}

spec fn gives_drill(line: [u8], marks: Marks, hole: Hole) -> Bool {
  face = side_name(marks, hole.square_to)
  any diameter: Text {
    any drawbore: Text {
      any depth: Text {
        spells(diameter, hole.diameter)
          and gives_drawbore(drawbore, hole.drawbore)
          and gives_depth(depth, marks, hole.blind)
          and line == "  Peg {hole.peg}: {diameter} diameter, square to {face}{drawbore}{depth}\n"
      }
    }
  }
}

spec fn gives_drawbore(note: [u8], drawbore: Int) -> Bool {
  if drawbore <= 0 { return note.is_empty() }
  any amount: Text {
    spells(amount, drawbore) and note == ", drawbore of {amount} included"
  }
}

spec fn gives_depth(note: [u8], marks: Marks, blind: BlindHole?) -> Bool {
  hole = blind else return note.is_empty()
  any depth: Text {
    any once_cut: Text {
      spells(depth, hole.depth)
        and gives_once_cut(once_cut, hole.once_cut)
        and note == ", {depth} deep from {side_name(marks, hole.face)}{once_cut}"
    }
  }
}

spec fn gives_once_cut(note: [u8], given: OnceCut?) -> Bool {
  once_cut = given else return note.is_empty()
  any depth: Text {
    spells(depth, once_cut.depth)
      and note == " ({depth} deep once mortise {once_cut.mortise} is cut)"
  }
}

spec fn gives_center(line: [u8], marks: Marks, hole: Hole) -> Bool {
  any from_end: Text {
    any from_face: Text {
      spells(from_end, hole.from_end)
        and spells(from_face, hole.from_face)
        and line
          == "    center {from_end} from marked end, {from_face} from {side_name(marks, hole.face)}\n"
    }
  }
}

// The proof stops at `line_up`, since the library that it calls has no claims.
spec fn is_table_of(table: [u8], position: Position) -> Bool {
  any rows: List<List<Text>> {
    rows.size == 3
      and is_row_of(rows[0], "  from marked end", position.from_end)
      and is_row_of(rows[1], "  from face A", position.from_a)
      and is_row_of(rows[2], "  from face B", position.from_b)
      and line_up(rows) returns _
      and line_up(rows) == table
  }
}

spec fn is_row_of(cells: [Text], label: [u8], span: Span) -> Bool {
  cells.size == 6
    and cells[0] == label
    and spells(cells[1], span.low)
    and cells[2] == "to"
    and spells(cells[3], span.high)
    and cells[4].starts_with("  ")
    and spells(cells[4].bytes[2..], span.high - span.low)
}
