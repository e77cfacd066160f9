// Proves that timbers cut from a frame's sheets go together.
part of sheets

// Every joint has a tenon on one sheet and a mortise on another, and no third sheet has either.
pub proof fn each_joint_is_on_two_sheets(frame: Frame, sheets: [Sheet], joint: Joint) {
  require are_sheets_for(sheets, frame.timbers, frame.joints, frame.pegs), frame.joints.has(joint)

  claim any sheet in sheets {
    sheet.timber == joint.tenoned and any cut in sheet.tenons { cut.joint == joint.name }
  }

  claim any sheet in sheets {
    sheet.timber == joint.mortised and any cut in sheet.mortises { cut.joint == joint.name }
  }

  claim every sheet in sheets {
    every cut in sheet.tenons {
      if cut.joint == joint.name {
        sheet.timber == joint.tenoned and shows_tenon(sheet.stock, cut, joint, frame.pegs)
      }
    }
  }

  claim every sheet in sheets {
    every cut in sheet.mortises {
      if cut.joint == joint.name {
        sheet.timber == joint.mortised
          and shows_mortise(sheet.stock, cut, joint, frame.joints, frame.pegs)
      }
    }
  }

  name_is_its_own(frame, joint)
  prove every sheet in sheets {
    (if joint.tenoned == sheet.timber {
      any cut in sheet.tenons { cut.joint == joint.name }
    })
      and every cut in sheet.tenons {
        if cut.joint == joint.name {
          sheet.timber == joint.tenoned and shows_tenon(sheet.stock, cut, joint, frame.pegs)
        }
      }
  } by {
    has_just_its_tenons(sheet, frame.joints, frame.pegs)
  }

  prove every sheet in sheets {
    (if joint.mortised == sheet.timber {
      any cut in sheet.mortises { cut.joint == joint.name }
    })
      and every cut in sheet.mortises {
        if cut.joint == joint.name {
          sheet.timber == joint.mortised
            and shows_mortise(sheet.stock, cut, joint, frame.joints, frame.pegs)
        }
      }
  } by {
    has_just_its_mortises(sheet, frame.joints, frame.pegs)
  }
}

// A carpenter pairs a tenon with a mortise by their name alone, and lays each out from the marks on
// its own sheet. Whatever is left standing as the one is chopped out as the other.
pub proof fn namesakes_line_up(
  frame: Frame,
  sheets: [Sheet],
  first: Sheet,
  tenon: Cut,
  second: Sheet,
  mortise: Cut,
) {
  require are_sheets_for(sheets, frame.timbers, frame.joints, frame.pegs)
  require sheets.has(first),
    first.tenons.has(tenon),
    sheets.has(second),
    second.mortises.has(mortise)
  require tenon.joint == mortise.joint

  claim tenon.mate == second.timber.name and mortise.mate == first.timber.name
  claim every point: Point {
    if lays_out(first.stock, first.timber.marks, tenon.position, point) {
      lays_out(second.stock, second.timber.marks, mortise.position, point)
    }
  }

  prove any joint in frame.joints { joint.name == tenon.joint }

  if frame.joints.first_where(joint => joint.name == tenon.joint) is some(joint) {
    each_joint_is_on_two_sheets(frame, sheets, joint)
    halves_line_up(joint, frame.joints, frame.pegs, first, tenon, second, mortise)
  }
}

// Whatever one sheet leaves standing as a tenon, the other chops out as a mortise. Nothing is
// assumed about either timber's marks.
pub proof fn halves_line_up(
  joint: Joint,
  joints: [Joint],
  pegs: [Peg],
  first: Sheet,
  tenon: Cut,
  second: Sheet,
  mortise: Cut,
) {
  require shows_tenon(first.stock, tenon, joint, pegs),
    shows_mortise(second.stock, mortise, joint, joints, pegs)

  claim every point: Point {
    if lays_out(first.stock, joint.tenoned.marks, tenon.position, point) {
      lays_out(second.stock, joint.mortised.marks, mortise.position, point)
    }
  }
}

// A joint's two entries have the same pegs, drilled the same way. Wherever the sheets put a pair of
// holes, they're level along the mortised timber, and the tenon's is nearer its shoulder by the
// drawbore that its entry gives. So driving the peg pulls the tenon in, and never pushes it out.
pub proof fn holes_line_up(
  frame: Frame,
  sheets: [Sheet],
  joint: Joint,
  first: Sheet,
  tenon: Cut,
  second: Sheet,
  mortise: Cut,
) {
  require are_sheets_for(sheets, frame.timbers, frame.joints, frame.pegs), frame.joints.has(joint)
  require sheets.has(first), first.tenons.has(tenon), tenon.joint == joint.name
  require sheets.has(second), second.mortises.has(mortise), mortise.joint == joint.name

  claim tenon.holes.size == mortise.holes.size
  claim every index, hole in tenon.holes {
    draw_tight(joint, first, hole, second, mortise.holes[index])
  }

  each_joint_is_on_two_sheets(frame, sheets, joint)
  prove first.timber == joint.tenoned and shows_tenon(first.stock, tenon, joint, frame.pegs)
  prove second.timber == joint.mortised
    and shows_mortise(second.stock, mortise, joint, frame.joints, frame.pegs)
  holding = frame.pegs.filter(peg => is_held_by(joint, peg))
  prove every index, hole in tenon.holes {
    draw_tight(joint, first, hole, second, mortise.holes[index])
  } by {
    pair_draws_tight(joint, holding[index], first, hole, second, mortise.holes[index])
  }
}

spec fn draw_tight(
  joint: Joint,
  first: Sheet,
  in_tenon: Hole,
  second: Sheet,
  in_mortise: Hole,
) -> Bool {
  along = second.timber.marks.end.axis
  in_tenon.peg == in_mortise.peg
    and in_tenon.diameter == in_mortise.diameter
    and in_tenon.square_to.axis == in_mortise.square_to.axis
    and 0 <= 2 * in_tenon.drawbore < in_tenon.diameter
    and every near: Point {
      every far: Point {
        if is_centered(first.stock, first.timber.marks, in_tenon, near)
            and is_centered(second.stock, second.timber.marks, in_mortise, far) {
          coordinate(near, along) == coordinate(far, along)
            and beyond_shoulder(joint, near) + in_tenon.drawbore == beyond_shoulder(joint, far)
        }
      }
    }
}

proof fn pair_draws_tight(
  joint: Joint,
  peg: Peg,
  first: Sheet,
  in_tenon: Hole,
  second: Sheet,
  in_mortise: Hole,
) {
  require first.timber == joint.tenoned, peg.joint.tenoned == joint.tenoned
  require second.timber == joint.mortised, peg.joint.mortised == joint.mortised
  require shows_hole(first.stock, first.timber.marks, in_tenon, peg, peg.tenon_center)
  require shows_hole(second.stock, second.timber.marks, in_mortise, peg, peg.mortise_center)
  require in_tenon.drawbore == peg.drawbore
  claim draw_tight(joint, first, in_tenon, second, in_mortise)

  prove joint.end == peg.joint.end
}

// Each of a mortise's holes has the face and the depth that its peg was given, if any. Measured on
// the sheet's own stock, a blind one gets past that joint's tenon, and ends in wood: short of the
// opposite face, and clear of every mortise.
pub proof fn blind_holes_stop_inside(
  frame: Frame,
  sheets: [Sheet],
  joint: Joint,
  sheet: Sheet,
  mortise: Cut,
) {
  require are_sheets_for(sheets, frame.timbers, frame.joints, frame.pegs), frame.joints.has(joint)
  require sheets.has(sheet), sheet.mortises.has(mortise), mortise.joint == joint.name

  claim every hole in mortise.holes {
    any peg in frame.pegs { peg.name == hole.peg and is_as_asked(hole.blind, peg) }
  }

  claim every hole in mortise.holes { stops_inside(joint, sheet, hole) }
  claim every hole in mortise.holes { misses_every_mortise(frame.joints, sheet, hole) }

  each_joint_is_on_two_sheets(frame, sheets, joint)
  prove sheet.timber == joint.mortised
    and shows_mortise(sheet.stock, mortise, joint, frame.joints, frame.pegs)
  prove is_stock_of(sheet.stock, sheet.timber, frame.joints)
  holding = frame.pegs.filter(peg => is_held_by(joint, peg))
  prove every index, hole in mortise.holes { stops_inside(joint, sheet, hole) } by {
    hole_stops_inside(frame.joints, joint, holding[index], sheet, hole)
  }

  prove every index, hole in mortise.holes { misses_every_mortise(frame.joints, sheet, hole) } by {
    floor_is_in_wood(frame, holding[index], sheet, hole)
  }
}

spec fn stops_inside(joint: Joint, sheet: Sheet, hole: Hole) -> Bool {
  BlindHole { depth, face, .. } = hole.blind else return true
  face.axis == hole.square_to.axis
    and level(sheet.stock, face) == level(joint.mortised.body, face)
    and (level(joint.mortise, face) - level(sheet.stock, face)).abs() < depth
    and (level(joint.tenon, opposite(face)) - level(sheet.stock, face)).abs() < depth
    and depth < thickness(sheet.stock, face)
}

proof fn hole_stops_inside(joints: [Joint], joint: Joint, peg: Peg, sheet: Sheet, hole: Hole) {
  require sheet.timber == joint.mortised, is_stock_of(sheet.stock, sheet.timber, joints)
  require is_held_by(joint, peg), is_as_asked(hole.blind, peg), hole.square_to.axis == peg.axis
  claim stops_inside(joint, sheet, hole)
}

// The center of a blind hole's floor isn't in any mortise, or even on its wall.
spec fn misses_every_mortise(joints: [Joint], sheet: Sheet, hole: Hole) -> Bool {
  BlindHole { depth, face, .. } = hole.blind else return true
  every floor: Point {
    if is_centered(sheet.stock, sheet.timber.marks, hole, floor)
        and depth_below(sheet.stock, face, floor) == depth {
      every joint in joints { not takes_away(joint, sheet, floor) }
    }
  }
}

proof fn floor_is_in_wood(frame: Frame, peg: Peg, sheet: Sheet, hole: Hole) {
  require frame.pegs.has(peg), sheet.timber == peg.joint.mortised, is_as_asked(hole.blind, peg)
  require is_stock_of(sheet.stock, sheet.timber, frame.joints)
  require shows_hole(sheet.stock, sheet.timber.marks, hole, peg, peg.mortise_center)
  claim misses_every_mortise(frame.joints, sheet, hole)

  BlindHole { depth, face, .. } = hole.blind else return
  prove every floor: Point {
    if is_centered(sheet.stock, sheet.timber.marks, hole, floor)
        and depth_below(sheet.stock, face, floor) == depth {
      is_on_center_line(floor, peg) and depth_below(sheet.timber.body, face, floor) == depth
    }
  }

  prove every floor: Point {
    every joint in frame.joints {
      if is_on_center_line(floor, peg) and depth_below(sheet.timber.body, face, floor) == depth {
        not takes_away(joint, sheet, floor)
      }
    }
  } by {
    if is_on_center_line(floor, peg)
        and depth_below(sheet.timber.body, face, floor) == depth
        and takes_away(joint, sheet, floor) {
      bored_mortise_is_held(frame, peg, joint, floor)
    }
  }
}

spec fn is_on_center_line(point: Point, peg: Peg) -> Bool {
  every axis: Axis {
    axis == peg.axis or coordinate(point, axis) == coordinate(peg.mortise_center, axis)
  }
}

// A blind hole goes into no mortise that its peg doesn't hold, since that would be a collision.
proof fn bored_mortise_is_held(frame: Frame, peg: Peg, joint: Joint, point: Point) {
  require frame.pegs.has(peg), frame.joints.has(joint), joint.mortised == peg.joint.mortised
  require is_on_center_line(point, peg), is_in(point, joint.mortise)
  require peg.blind is some(blind)
    and depth_below(joint.mortised.body, blind.face, point) <= blind.depth
  claim is_held_by(joint, peg)

  prove every axis: Axis {
    peg.box.span(axis).low <= 2 * coordinate(point, axis) <= peg.box.span(axis).high
  }
}

// A carpenter who chops first starts the drill on the far wall of any mortise that has taken the
// face away there. The hole then names that mortise, and its second depth ends where its first
// does.
pub proof fn blind_holes_end_where_asked(
  frame: Frame,
  sheets: [Sheet],
  joint: Joint,
  sheet: Sheet,
  mortise: Cut,
) {
  require are_sheets_for(sheets, frame.timbers, frame.joints, frame.pegs), frame.joints.has(joint)
  require sheets.has(sheet), sheet.mortises.has(mortise), mortise.joint == joint.name

  claim every hole in mortise.holes { ends_alike(frame.joints, sheet, hole) }

  each_joint_is_on_two_sheets(frame, sheets, joint)
  prove sheet.timber == joint.mortised
    and shows_mortise(sheet.stock, mortise, joint, frame.joints, frame.pegs)
  prove is_stock_of(sheet.stock, sheet.timber, frame.joints)
  holding = frame.pegs.filter(peg => is_held_by(joint, peg))
  prove every index, hole in mortise.holes { ends_alike(frame.joints, sheet, hole) } by {
    hole_ends_alike(frame, holding[index], sheet, hole)
  }
}

spec fn ends_alike(joints: [Joint], sheet: Sheet, hole: Hole) -> Bool {
  blind = hole.blind else return true
  every entry: Point {
    if is_entry(entry, sheet, hole) {
      (blind.once_cut is none or any joint in joints { takes_away(joint, sheet, entry) })
        and every joint in joints {
          if takes_away(joint, sheet, entry) { allows_for(hole, joint, entry) }
        }
    }
  }
}

// The point is where a blind hole's center line meets the uncut face that it's bored from.
spec fn is_entry(point: Point, sheet: Sheet, hole: Hole) -> Bool {
  hole.blind is some(blind)
    and is_centered(sheet.stock, sheet.timber.marks, hole, point)
    and depth_below(sheet.stock, blind.face, point) == 0
}

spec fn allows_for(hole: Hole, joint: Joint, entry: Point) -> Bool {
  hole.blind is some(blind)
    and blind.once_cut is some(once_cut)
    and once_cut.mortise == joint.name
    and once_cut.depth > 0
    and depth_below(joint.mortise, opposite(blind.face), entry) + once_cut.depth == blind.depth
}

spec fn takes_away(joint: Joint, sheet: Sheet, point: Point) -> Bool {
  joint.mortised == sheet.timber and is_in(point, joint.mortise)
}

proof fn hole_ends_alike(frame: Frame, peg: Peg, sheet: Sheet, hole: Hole) {
  require frame.pegs.has(peg), sheet.timber == peg.joint.mortised
  require is_stock_of(sheet.stock, sheet.timber, frame.joints)
  require shows_hole(sheet.stock, sheet.timber.marks, hole, peg, peg.mortise_center)
  require shows_blind(hole.blind, peg, frame.joints)
  claim ends_alike(frame.joints, sheet, hole)

  prove every entry: Point {
    if is_entry(entry, sheet, hole) { is_mouth_of(entry, peg) }
  }

  prove every entry: Point {
    every joint in frame.joints {
      if is_mouth_of(entry, peg) { takes_away(joint, sheet, entry) == starts_in(peg, joint) }
    }
  } by {
    if is_mouth_of(entry, peg) { mouth_is_in_held_mortise(frame, peg, joint, entry) }
  }

  prove every entry: Point {
    every joint in frame.joints {
      if is_mouth_of(entry, peg) and takes_away(joint, sheet, entry) {
        allows_for(hole, joint, entry)
      }
    }
  } by {
    if is_mouth_of(entry, peg) and takes_away(joint, sheet, entry) {
      hole_allows_for(frame, peg, joint, hole, entry)
    }
  }
}

spec fn is_mouth_of(point: Point, peg: Peg) -> Bool {
  peg.blind is some(blind)
    and depth_below(peg.joint.mortised.body, blind.face, point) == 0
    and is_on_center_line(point, peg)
}

proof fn mouth_is_in_held_mortise(frame: Frame, peg: Peg, joint: Joint, mouth: Point) {
  require frame.pegs.has(peg), frame.joints.has(joint), is_mouth_of(mouth, peg)
  claim (joint.mortised == peg.joint.mortised and is_in(mouth, joint.mortise))
    == starts_in(peg, joint)

  if joint.mortised == peg.joint.mortised and is_in(mouth, joint.mortise) {
    bored_mortise_is_held(frame, peg, joint, mouth)
  }
}

// Mortises don't touch, so only one of them can have the hole's mouth.
proof fn hole_allows_for(frame: Frame, peg: Peg, joint: Joint, hole: Hole, mouth: Point) {
  require frame.pegs.has(peg),
    frame.joints.has(joint),
    is_mouth_of(mouth, peg),
    starts_in(peg, joint)
  require shows_blind(hole.blind, peg, frame.joints)
  claim allows_for(hole, joint, mouth)

  mouth_is_in_held_mortise(frame, peg, joint, mouth)
  prove every other in frame.joints {
    if starts_in(peg, other) { other == joint }
  } by {
    mouth_is_in_held_mortise(frame, peg, other, mouth)
  }
}

proof fn has_just_its_tenons(sheet: Sheet, joints: [Joint], pegs: [Peg]) {
  require is_complete(sheet, joints, pegs)
  claim every joint in joints {
    if joint.tenoned == sheet.timber {
      any cut in sheet.tenons { cut.joint == joint.name }
    }
  }

  claim every cut in sheet.tenons {
    any joint in joints {
      joint.tenoned == sheet.timber and shows_tenon(sheet.stock, cut, joint, pegs)
    }
  }
}

proof fn has_just_its_mortises(sheet: Sheet, joints: [Joint], pegs: [Peg]) {
  require is_complete(sheet, joints, pegs)
  claim every joint in joints {
    if joint.mortised == sheet.timber {
      any cut in sheet.mortises { cut.joint == joint.name }
    }
  }

  claim every cut in sheet.mortises {
    any joint in joints {
      joint.mortised == sheet.timber and shows_mortise(sheet.stock, cut, joint, joints, pegs)
    }
  }
}

proof fn name_is_its_own(frame: Frame, joint: Joint) {
  require frame.joints.has(joint)
  claim every other in frame.joints {
    if other.name == joint.name { other == joint }
  }
}
