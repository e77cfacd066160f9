// Proves that timbers cut from a frame's sheets go together: each tenon lines up with its mortise,
// and each peg's holes with each other.
part of sheets

// Every joint has a tenon on one sheet and a mortise on another, and no third sheet has either.
pub proof fn each_joint_is_on_two_sheets(frame: Frame, sheets: [Sheet], joint: Joint) {
  require are_sheets_for(sheets, frame.timbers, frame.joints, frame.pegs), frame.joints.has(joint)

  claim any sheet in sheets {
    sheet.timber == joint.tenoned and any cut in sheet.tenons { cut.joint == joint.name }
  }

  claim any sheet in sheets {
    sheet.timber == joint.mortised and any cut in sheet.mortises { cut.joint == joint.name }
  }

  claim every sheet in sheets {
    every cut in sheet.tenons {
      if cut.joint == joint.name {
        sheet.timber == joint.tenoned and shows_tenon(sheet.stock, cut, joint, frame.pegs)
      }
    }
  }

  claim every sheet in sheets {
    every cut in sheet.mortises {
      if cut.joint == joint.name {
        sheet.timber == joint.mortised
          and shows_mortise(sheet.stock, cut, joint, frame.joints, frame.pegs)
      }
    }
  }

  name_is_its_own(frame, joint)
  prove every sheet in sheets {
    (if joint.tenoned == sheet.timber {
      any cut in sheet.tenons { cut.joint == joint.name }
    })
      and every cut in sheet.tenons {
        if cut.joint == joint.name {
          sheet.timber == joint.tenoned and shows_tenon(sheet.stock, cut, joint, frame.pegs)
        }
      }
  } by {
    has_just_its_tenons(sheet, frame.joints, frame.pegs)
  }

  prove every sheet in sheets {
    (if joint.mortised == sheet.timber {
      any cut in sheet.mortises { cut.joint == joint.name }
    })
      and every cut in sheet.mortises {
        if cut.joint == joint.name {
          sheet.timber == joint.mortised
            and shows_mortise(sheet.stock, cut, joint, frame.joints, frame.pegs)
        }
      }
  } by {
    has_just_its_mortises(sheet, frame.joints, frame.pegs)
  }
}

// A carpenter pairs a tenon with a mortise by their name alone, and lays each out from the marks on
// its own sheet. Whatever is left standing as the one is chopped out as the other.
pub proof fn namesakes_line_up(
  frame: Frame,
  sheets: [Sheet],
  first: Sheet,
  tenon: Cut,
  second: Sheet,
  mortise: Cut,
) {
  require are_sheets_for(sheets, frame.timbers, frame.joints, frame.pegs)
  require sheets.has(first),
    first.tenons.has(tenon),
    sheets.has(second),
    second.mortises.has(mortise)
  require tenon.joint == mortise.joint

  claim tenon.mate == second.timber.name and mortise.mate == first.timber.name
  claim every point: Point {
    if lays_out(first.stock, first.timber.marks, tenon.position, point) {
      lays_out(second.stock, second.timber.marks, mortise.position, point)
    }
  }

  prove any joint in frame.joints { joint.name == tenon.joint }

  if frame.joints.first_where(joint => joint.name == tenon.joint) is some(joint) {
    each_joint_is_on_two_sheets(frame, sheets, joint)
    halves_line_up(joint, frame.joints, frame.pegs, first, tenon, second, mortise)
  }
}

// Whatever one sheet leaves standing as a tenon, the other chops out as a mortise. Nothing is
// assumed about either timber's marks.
pub proof fn halves_line_up(
  joint: Joint,
  joints: [Joint],
  pegs: [Peg],
  first: Sheet,
  tenon: Cut,
  second: Sheet,
  mortise: Cut,
) {
  require shows_tenon(first.stock, tenon, joint, pegs),
    shows_mortise(second.stock, mortise, joint, joints, pegs)

  claim every point: Point {
    if lays_out(first.stock, joint.tenoned.marks, tenon.position, point) {
      lays_out(second.stock, joint.mortised.marks, mortise.position, point)
    }
  }
}

// A joint's two entries have the same pegs, drilled the same way. Wherever the sheets put a pair of
// holes, they're level along the mortised timber, and the tenon's is nearer its shoulder by the
// drawbore that its entry gives. So driving the peg pulls the tenon in, and never pushes it out.
pub proof fn holes_line_up(
  frame: Frame,
  sheets: [Sheet],
  joint: Joint,
  first: Sheet,
  tenon: Cut,
  second: Sheet,
  mortise: Cut,
) {
  require are_sheets_for(sheets, frame.timbers, frame.joints, frame.pegs), frame.joints.has(joint)
  require sheets.has(first), first.tenons.has(tenon), tenon.joint == joint.name
  require sheets.has(second), second.mortises.has(mortise), mortise.joint == joint.name

  claim tenon.holes.size == mortise.holes.size
  claim every index, hole in tenon.holes {
    draw_tight(joint, first, hole, second, mortise.holes[index])
  }

  each_joint_is_on_two_sheets(frame, sheets, joint)
  prove first.timber == joint.tenoned and shows_tenon(first.stock, tenon, joint, frame.pegs)
  prove second.timber == joint.mortised
    and shows_mortise(second.stock, mortise, joint, frame.joints, frame.pegs)
  holding = frame.pegs.filter(peg => is_held_by(joint, peg))
  prove every index, hole in tenon.holes {
    draw_tight(joint, first, hole, second, mortise.holes[index])
  } by {
    pair_draws_tight(joint, holding[index], first, hole, second, mortise.holes[index])
  }
}

spec fn draw_tight(
  joint: Joint,
  first: Sheet,
  in_tenon: Hole,
  second: Sheet,
  in_mortise: Hole,
) -> Bool {
  along = second.timber.marks.end.axis
  in_tenon.peg == in_mortise.peg
    and in_tenon.diameter == in_mortise.diameter
    and in_tenon.square_to.axis == in_mortise.square_to.axis
    and 0 <= 2 * in_tenon.drawbore < in_tenon.diameter
    and every near: Point {
      every far: Point {
        if is_centered(first.stock, first.timber.marks, in_tenon, near)
            and is_centered(second.stock, second.timber.marks, in_mortise, far) {
          coordinate(near, along) == coordinate(far, along)
            and beyond_shoulder(joint, near) + in_tenon.drawbore == beyond_shoulder(joint, far)
        }
      }
    }
}

proof fn pair_draws_tight(
  joint: Joint,
  peg: Peg,
  first: Sheet,
  in_tenon: Hole,
  second: Sheet,
  in_mortise: Hole,
) {
  require first.timber == joint.tenoned, peg.joint.tenoned == joint.tenoned
  require second.timber == joint.mortised, peg.joint.mortised == joint.mortised
  require shows_hole(first.stock, first.timber.marks, in_tenon, peg, peg.tenon_center)
  require shows_hole(second.stock, second.timber.marks, in_mortise, peg, peg.mortise_center)
  require in_tenon.drawbore == peg.drawbore
  claim draw_tight(joint, first, in_tenon, second, in_mortise)

  prove joint.end == peg.joint.end
}

proof fn has_just_its_tenons(sheet: Sheet, joints: [Joint], pegs: [Peg]) {
  require is_complete(sheet, joints, pegs)
  claim every joint in joints {
    if joint.tenoned == sheet.timber {
      any cut in sheet.tenons { cut.joint == joint.name }
    }
  }

  claim every cut in sheet.tenons {
    any joint in joints {
      joint.tenoned == sheet.timber and shows_tenon(sheet.stock, cut, joint, pegs)
    }
  }
}

proof fn has_just_its_mortises(sheet: Sheet, joints: [Joint], pegs: [Peg]) {
  require is_complete(sheet, joints, pegs)
  claim every joint in joints {
    if joint.mortised == sheet.timber {
      any cut in sheet.mortises { cut.joint == joint.name }
    }
  }

  claim every cut in sheet.mortises {
    any joint in joints {
      joint.mortised == sheet.timber and shows_mortise(sheet.stock, cut, joint, joints, pegs)
    }
  }
}

proof fn name_is_its_own(frame: Frame, joint: Joint) {
  require frame.joints.has(joint)
  claim every other in frame.joints {
    if other.name == joint.name { other == joint }
  }
}
