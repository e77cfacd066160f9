// Proves that a blind hole that's bored from a frame's sheets ends where it was asked to, in wood.
//
// A hole's mouth is where its center line meets the uncut face that it's bored from, and its floor
// is where that line stops.
part of sheets

pub proof fn blind_holes_end_where_asked(
  frame: Frame,
  sheets: [Sheet],
  joint: Joint,
  sheet: Sheet,
  mortise: Cut,
) {
  require are_sheets_for(sheets, frame.timbers, frame.joints, frame.pegs), frame.joints.has(joint)
  require sheets.has(sheet), sheet.mortises.has(mortise), mortise.joint == joint.name

  // Each hole has the face and the depth that its peg was given, if any.
  claim every hole in mortise.holes {
    any peg in frame.pegs { peg.name == hole.peg and is_as_asked(hole.blind, peg) }
  }

  // Measured on the sheet's own stock, a blind one gets past this joint's tenon, and ends in wood:
  // short of the opposite face, and clear of every mortise.
  claim every hole in mortise.holes { stops_inside(joint, sheet, hole) }
  claim every hole in mortise.holes { misses_every_mortise(frame.joints, sheet, hole) }

  // It ends in the same place whether it's bored before or after the mortises are chopped.
  claim every hole in mortise.holes { ends_alike(frame.joints, sheet, hole) }

  each_joint_is_on_two_sheets(frame, sheets, joint)
  prove sheet.timber == joint.mortised
    and shows_mortise(sheet.stock, mortise, joint, frame.joints, frame.pegs)
  prove is_stock_of(sheet.stock, sheet.timber, frame.joints)
  holding = frame.pegs.filter(peg => is_held_by(joint, peg))
  prove every index, hole in mortise.holes { stops_inside(joint, sheet, hole) } by {
    hole_stops_inside(frame.joints, joint, holding[index], sheet, hole)
  }

  prove every index, hole in mortise.holes { misses_every_mortise(frame.joints, sheet, hole) } by {
    floor_is_in_wood(frame, holding[index], sheet, hole)
  }

  prove every index, hole in mortise.holes { ends_alike(frame.joints, sheet, hole) } by {
    hole_ends_alike(frame, holding[index], sheet, hole)
  }
}

spec fn stops_inside(joint: Joint, sheet: Sheet, hole: Hole) -> Bool {
  BlindHole { depth, face, .. } = hole.blind else return true
  face.axis == hole.square_to.axis
    and level(sheet.stock, face) == level(joint.mortised.body, face)
    and (level(joint.tenon, opposite(face)) - level(sheet.stock, face)).abs() < depth
    and depth < thickness(sheet.stock, face)
}

proof fn hole_stops_inside(joints: [Joint], joint: Joint, peg: Peg, sheet: Sheet, hole: Hole) {
  require sheet.timber == joint.mortised, is_stock_of(sheet.stock, sheet.timber, joints)
  require is_held_by(joint, peg), is_as_asked(hole.blind, peg), hole.square_to.axis == peg.axis
  claim stops_inside(joint, sheet, hole)
}

// The center of a blind hole's floor isn't in any mortise, or even on its wall.
spec fn misses_every_mortise(joints: [Joint], sheet: Sheet, hole: Hole) -> Bool {
  BlindHole { depth, face, .. } = hole.blind else return true
  every floor: Point {
    if is_centered(sheet.stock, sheet.timber.marks, hole, floor)
        and depth_below(sheet.stock, face, floor) == depth {
      every joint in joints { not takes_away(joint, sheet, floor) }
    }
  }
}

proof fn floor_is_in_wood(frame: Frame, peg: Peg, sheet: Sheet, hole: Hole) {
  require frame.pegs.has(peg), sheet.timber == peg.joint.mortised, is_as_asked(hole.blind, peg)
  require is_stock_of(sheet.stock, sheet.timber, frame.joints)
  require shows_hole(sheet.stock, sheet.timber.marks, hole, peg, peg.mortise_center)
  claim misses_every_mortise(frame.joints, sheet, hole)

  BlindHole { depth, face, .. } = hole.blind else return
  prove every floor: Point {
    if is_centered(sheet.stock, sheet.timber.marks, hole, floor)
        and depth_below(sheet.stock, face, floor) == depth {
      is_on_center_line(floor, peg) and depth_below(sheet.timber.body, face, floor) == depth
    }
  }

  prove every floor: Point {
    every joint in frame.joints {
      if is_on_center_line(floor, peg) and depth_below(sheet.timber.body, face, floor) == depth {
        not takes_away(joint, sheet, floor)
      }
    }
  } by {
    if is_on_center_line(floor, peg)
        and depth_below(sheet.timber.body, face, floor) == depth
        and takes_away(joint, sheet, floor) {
      bored_mortise_is_held(frame, peg, joint, floor)
    }
  }
}

spec fn is_on_center_line(point: Point, peg: Peg) -> Bool {
  every axis: Axis {
    axis == peg.axis or coordinate(point, axis) == coordinate(peg.mortise_center, axis)
  }
}

// A blind hole goes into no mortise that its peg doesn't hold, since that would be a collision.
proof fn bored_mortise_is_held(frame: Frame, peg: Peg, joint: Joint, point: Point) {
  require frame.pegs.has(peg), frame.joints.has(joint), joint.mortised == peg.joint.mortised
  require is_on_center_line(point, peg), is_in(point, joint.mortise)
  require peg.blind is some(blind)
    and depth_below(joint.mortised.body, blind.face, point) <= blind.depth
  claim is_held_by(joint, peg)

  prove every axis: Axis {
    peg.box.span(axis).low <= 2 * coordinate(point, axis) <= peg.box.span(axis).high
  }
}

// A carpenter who chops first starts the drill on the far wall of any mortise that has taken the
// mouth away. The hole then names that mortise, and its second depth ends where its first does.
spec fn ends_alike(joints: [Joint], sheet: Sheet, hole: Hole) -> Bool {
  blind = hole.blind else return true
  every mouth: Point {
    if is_mouth_on_sheet(mouth, sheet, hole) {
      (blind.once_cut is none or any joint in joints { takes_away(joint, sheet, mouth) })
        and every joint in joints {
          if takes_away(joint, sheet, mouth) { allows_for(hole, joint, mouth) }
        }
    }
  }
}

// The point is a blind hole's mouth, as its sheet gives it.
spec fn is_mouth_on_sheet(point: Point, sheet: Sheet, hole: Hole) -> Bool {
  hole.blind is some(blind)
    and is_centered(sheet.stock, sheet.timber.marks, hole, point)
    and depth_below(sheet.stock, blind.face, point) == 0
}

spec fn allows_for(hole: Hole, joint: Joint, mouth: Point) -> Bool {
  hole.blind is some(blind)
    and blind.once_cut is some(once_cut)
    and once_cut.mortise == joint.name
    and once_cut.depth > 0
    and depth_below(joint.mortise, opposite(blind.face), mouth) + once_cut.depth == blind.depth
}

spec fn takes_away(joint: Joint, sheet: Sheet, point: Point) -> Bool {
  joint.mortised == sheet.timber and is_in(point, joint.mortise)
}

proof fn hole_ends_alike(frame: Frame, peg: Peg, sheet: Sheet, hole: Hole) {
  require frame.pegs.has(peg), sheet.timber == peg.joint.mortised
  require is_stock_of(sheet.stock, sheet.timber, frame.joints)
  require shows_hole(sheet.stock, sheet.timber.marks, hole, peg, peg.mortise_center)
  require shows_blind(hole.blind, peg, frame.joints)
  claim ends_alike(frame.joints, sheet, hole)

  prove every mouth: Point {
    if is_mouth_on_sheet(mouth, sheet, hole) { is_mouth_in_frame(mouth, peg) }
  }

  prove every mouth: Point {
    every joint in frame.joints {
      if is_mouth_in_frame(mouth, peg) { takes_away(joint, sheet, mouth) == starts_in(peg, joint) }
    }
  } by {
    if is_mouth_in_frame(mouth, peg) { mouth_is_in_held_mortise(frame, peg, joint, mouth) }
  }

  prove every mouth: Point {
    every joint in frame.joints {
      if is_mouth_in_frame(mouth, peg) and takes_away(joint, sheet, mouth) {
        allows_for(hole, joint, mouth)
      }
    }
  } by {
    if is_mouth_in_frame(mouth, peg) and takes_away(joint, sheet, mouth) {
      hole_allows_for(frame, peg, joint, hole, mouth)
    }
  }
}

// The point is the mouth of the peg's blind hole, as the frame has it.
spec fn is_mouth_in_frame(point: Point, peg: Peg) -> Bool {
  peg.blind is some(blind)
    and depth_below(peg.joint.mortised.body, blind.face, point) == 0
    and is_on_center_line(point, peg)
}

proof fn mouth_is_in_held_mortise(frame: Frame, peg: Peg, joint: Joint, mouth: Point) {
  require frame.pegs.has(peg), frame.joints.has(joint), is_mouth_in_frame(mouth, peg)
  claim (joint.mortised == peg.joint.mortised and is_in(mouth, joint.mortise))
    == starts_in(peg, joint)

  if joint.mortised == peg.joint.mortised and is_in(mouth, joint.mortise) {
    bored_mortise_is_held(frame, peg, joint, mouth)
  }
}

// Mortises don't touch, so only one of them can have the hole's mouth.
proof fn hole_allows_for(frame: Frame, peg: Peg, joint: Joint, hole: Hole, mouth: Point) {
  require frame.pegs.has(peg),
    frame.joints.has(joint),
    is_mouth_in_frame(mouth, peg),
    starts_in(peg, joint)
  require shows_blind(hole.blind, peg, frame.joints)
  claim allows_for(hole, joint, mouth)

  mouth_is_in_held_mortise(frame, peg, joint, mouth)
  prove every other in frame.joints {
    if starts_in(peg, other) { other == joint }
  } by {
    mouth_is_in_held_mortise(frame, peg, other, mouth)
  }
}
