// Proves that timbers cut from a frame's sheets go together.
part of sheets

// Every joint has a tenon on one sheet and a mortise on another, and no third sheet has either.
pub proof fn each_joint_is_on_two_sheets(frame: Frame, sheets: [Sheet], joint: Joint) {
  require are_sheets_for(sheets, frame.timbers, frame.joints), frame.joints.has(joint)

  claim any sheet in sheets {
    sheet.timber == joint.tenoned and any cut in sheet.tenons { cut.joint == joint.name }
  }

  claim any sheet in sheets {
    sheet.timber == joint.mortised and any cut in sheet.mortises { cut.joint == joint.name }
  }

  claim every sheet in sheets {
    every cut in sheet.tenons {
      if cut.joint == joint.name {
        sheet.timber == joint.tenoned and shows_tenon(sheet.stock, cut, joint)
      }
    }
  }

  claim every sheet in sheets {
    every cut in sheet.mortises {
      if cut.joint == joint.name {
        sheet.timber == joint.mortised and shows_mortise(sheet.stock, cut, joint)
      }
    }
  }

  name_is_its_own(frame, joint)
  prove every sheet in sheets {
    (if joint.tenoned == sheet.timber {
      any cut in sheet.tenons { cut.joint == joint.name }
    })
      and every cut in sheet.tenons {
        if cut.joint == joint.name {
          sheet.timber == joint.tenoned and shows_tenon(sheet.stock, cut, joint)
        }
      }
  } by {
    has_just_its_tenons(sheet, frame.joints)
  }

  prove every sheet in sheets {
    (if joint.mortised == sheet.timber {
      any cut in sheet.mortises { cut.joint == joint.name }
    })
      and every cut in sheet.mortises {
        if cut.joint == joint.name {
          sheet.timber == joint.mortised and shows_mortise(sheet.stock, cut, joint)
        }
      }
  } by {
    has_just_its_mortises(sheet, frame.joints)
  }
}

// A carpenter pairs a tenon with a mortise by their name alone, and lays each out from the marks on
// its own sheet. Whatever is left standing as the one is chopped out as the other.
pub proof fn namesakes_line_up(
  frame: Frame,
  sheets: [Sheet],
  first: Sheet,
  tenon: Cut,
  second: Sheet,
  mortise: Cut,
) {
  require are_sheets_for(sheets, frame.timbers, frame.joints)
  require sheets.has(first),
    first.tenons.has(tenon),
    sheets.has(second),
    second.mortises.has(mortise)
  require tenon.joint == mortise.joint

  claim tenon.mate == second.timber.name and mortise.mate == first.timber.name
  claim every point: Point {
    if lays_out(first.stock, first.timber.marks, tenon.position, point) {
      lays_out(second.stock, second.timber.marks, mortise.position, point)
    }
  }

  prove any joint in frame.joints { joint.name == tenon.joint }

  if frame.joints.first_where(joint => joint.name == tenon.joint) is some(joint) {
    each_joint_is_on_two_sheets(frame, sheets, joint)
    halves_line_up(joint, first, tenon, second, mortise)
  }
}

// Whatever one sheet leaves standing as a tenon, the other chops out as a mortise. Nothing is
// assumed about either timber's marks.
pub proof fn halves_line_up(joint: Joint, first: Sheet, tenon: Cut, second: Sheet, mortise: Cut) {
  require shows_tenon(first.stock, tenon, joint), shows_mortise(second.stock, mortise, joint)

  claim every point: Point {
    if lays_out(first.stock, joint.tenoned.marks, tenon.position, point) {
      lays_out(second.stock, joint.mortised.marks, mortise.position, point)
    }
  }
}

proof fn has_just_its_tenons(sheet: Sheet, joints: [Joint]) {
  require is_complete(sheet, joints)
  claim every joint in joints {
    if joint.tenoned == sheet.timber {
      any cut in sheet.tenons { cut.joint == joint.name }
    }
  }

  claim every cut in sheet.tenons {
    any joint in joints {
      joint.tenoned == sheet.timber and shows_tenon(sheet.stock, cut, joint)
    }
  }
}

proof fn has_just_its_mortises(sheet: Sheet, joints: [Joint]) {
  require is_complete(sheet, joints)
  claim every joint in joints {
    if joint.mortised == sheet.timber {
      any cut in sheet.mortises { cut.joint == joint.name }
    }
  }

  claim every cut in sheet.mortises {
    any joint in joints {
      joint.mortised == sheet.timber and shows_mortise(sheet.stock, cut, joint)
    }
  }
}

proof fn name_is_its_own(frame: Frame, joint: Joint) {
  require frame.joints.has(joint)
  claim every other in frame.joints {
    if other.name == joint.name { other == joint }
  }
}
