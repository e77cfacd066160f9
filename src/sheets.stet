// Restates a frame's joints and pegs in each timber's own measurements.
part blind_holes, lining_up

import ./frames { Frame }
import ./joints { Joint }
import ./pegs { Blind, Peg, beyond_shoulder, is_held_by }
import ./space {
  Axis, Block, Point, Side, Span, axis_square_to, coordinate, depth_below, is_in, level, opposite,
  thickness,
}
import ./stocks { is_long_enough, is_stock_of, stock_for }
import ./timbers { Marks, Timber }

// Where a tenon or a mortise is, as distances from a timber's marked end and reference faces.
pub data Position { from_end: Span, from_a: Span, from_b: Span }

// A blind hole's depth once this mortise has taken away the face that it's bored from.
pub data OnceCut { mortise: Text, depth: Int }

// A hole that's bored in from `face` and stops. `depth` is from the uncut face.
pub data BlindHole { face: Side, depth: Int, once_cut: OnceCut? }

// A peg's hole. The drill is square to one reference face, and `face` is the other one. The center
// is `from_end` and `from_face` in from the marks, and has already been moved by `drawbore`. Only a
// mortise's hole can be blind.
pub data Hole {
  peg: Text,
  diameter: Int,
  drawbore: Int,
  blind: BlindHole?,
  square_to: Side,
  from_end: Int,
  face: Side,
  from_face: Int,
}

// One half of a joint. `side` is the end that a tenon is on, or the face that a mortise opens in.
pub data Cut { joint: Text, mate: Text, side: Side, position: Position, holes: List<Hole> }

// `stock` is the timber before its joints are cut, so it includes the length of its tenons.
pub data Sheet { timber: Timber, stock: Block, tenons: List<Cut>, mortises: List<Cut> }

// A carpenter who measures from the marks on this stock finds that the point is part of the cut.
pub spec fn lays_out(stock: Block, marks: Marks, position: Position, point: Point) -> Bool {
  position.from_end.low <= depth_below(stock, marks.end, point) <= position.from_end.high
    and position.from_a.low <= depth_below(stock, marks.face_a, point) <= position.from_a.high
    and position.from_b.low <= depth_below(stock, marks.face_b, point) <= position.from_b.high
}

// The position lays out exactly this part of the building.
pub spec fn locates(stock: Block, marks: Marks, position: Position, part: Block) -> Bool {
  every point: Point {
    lays_out(stock, marks, position, point) == is_in(point, part)
  }
}

// A carpenter who measures from the marks on this stock finds the point on the hole's center line.
pub spec fn is_centered(stock: Block, marks: Marks, hole: Hole, point: Point) -> Bool {
  depth_below(stock, marks.end, point) == hole.from_end
    and depth_below(stock, hole.face, point) == hole.from_face
}

spec fn shows_hole(stock: Block, marks: Marks, hole: Hole, peg: Peg, center: Point) -> Bool {
  hole.peg == peg.name
    and hole.diameter == peg.diameter
    and (hole.square_to == marks.face_a and hole.face == marks.face_b
      or hole.square_to == marks.face_b and hole.face == marks.face_a)
    and hole.square_to.axis == peg.axis
    and is_centered(stock, marks, hole, center)
}

// There's a hole for each peg that holds the joint, in order, and for no other.
spec fn are_tenon_holes(stock: Block, holes: [Hole], joint: Joint, pegs: [Peg]) -> Bool {
  holding = pegs.filter(peg => is_held_by(joint, peg))
  holes.size == holding.size and every index, peg in holding {
    shows_hole(stock, joint.tenoned.marks, holes[index], peg, peg.tenon_center)
      and holes[index].drawbore == peg.drawbore
      and holes[index].blind is none
  }
}

spec fn are_mortise_holes(
  stock: Block,
  holes: [Hole],
  joint: Joint,
  joints: [Joint],
  pegs: [Peg],
) -> Bool {
  holding = pegs.filter(peg => is_held_by(joint, peg))
  holes.size == holding.size and every index, peg in holding {
    shows_hole(stock, joint.mortised.marks, holes[index], peg, peg.mortise_center)
      and holes[index].drawbore == 0
      and shows_blind(holes[index].blind, peg, joints)
  }
}

// A hole is blind just when its peg is, and has the face and the depth that were asked for.
spec fn is_as_asked(given: BlindHole?, peg: Peg) -> Bool {
  Blind { depth, face } = peg.blind else return given is none
  given is some(blind) and blind.depth == depth and blind.face == face
}

spec fn shows_blind(given: BlindHole?, peg: Peg, joints: [Joint]) -> Bool {
  is_as_asked(given, peg) and if given is some(blind) { is_once_cut(blind.once_cut, peg, joints) }
}

// The peg holds this joint, whose mortise is open at the face that its blind hole is bored from.
spec fn starts_in(peg: Peg, joint: Joint) -> Bool {
  Blind { face, .. } = peg.blind else return false
  is_held_by(joint, peg) and level(joint.mortise, face) == level(joint.mortised.body, face)
}

// A hole has a second depth just when it starts in a mortise, and it's less by that one's width.
spec fn is_once_cut(given: OnceCut?, peg: Peg, joints: [Joint]) -> Bool {
  once_cut = given else return every joint in joints { not starts_in(peg, joint) }
  Blind { depth, face } = peg.blind else return false
  any joint in joints {
    starts_in(peg, joint)
      and once_cut.mortise == joint.name
      and once_cut.depth == depth - thickness(joint.mortise, face)
  }
}

pub spec fn shows_tenon(stock: Block, cut: Cut, joint: Joint, pegs: [Peg]) -> Bool {
  cut.joint == joint.name
    and cut.mate == joint.mortised.name
    and cut.side == joint.end
    and locates(stock, joint.tenoned.marks, cut.position, joint.tenon)
    and are_tenon_holes(stock, cut.holes, joint, pegs)
}

pub spec fn shows_mortise(
  stock: Block,
  cut: Cut,
  joint: Joint,
  joints: [Joint],
  pegs: [Peg],
) -> Bool {
  cut.joint == joint.name
    and cut.mate == joint.tenoned.name
    and cut.side.axis == joint.end.axis
    and cut.side != joint.end
    and locates(stock, joint.mortised.marks, cut.position, joint.mortise)
    and are_mortise_holes(stock, cut.holes, joint, joints, pegs)
}

// The sheet has a cut for each of its timber's tenons and mortises, and no others.
pub spec fn is_complete(sheet: Sheet, joints: [Joint], pegs: [Peg]) -> Bool {
  tenoned = joints.filter(joint => joint.tenoned == sheet.timber)
  mortised = joints.filter(joint => joint.mortised == sheet.timber)
  sheet.tenons.size == tenoned.size
    and sheet.mortises.size == mortised.size
    and (every index, cut in sheet.tenons { shows_tenon(sheet.stock, cut, tenoned[index], pegs) })
    and (every index, cut in sheet.mortises {
      shows_mortise(sheet.stock, cut, mortised[index], joints, pegs)
    })
}

// There's one complete sheet for each timber, in order, and none is wider than it's long.
pub spec fn are_sheets_for(
  sheets: [Sheet],
  timbers: [Timber],
  joints: [Joint],
  pegs: [Peg],
) -> Bool {
  sheets.size == timbers.size and every index, sheet in sheets {
    sheet.timber == timbers[index]
      and is_complete(sheet, joints, pegs)
      and is_stock_of(sheet.stock, sheet.timber, joints)
      and is_long_enough(sheet.stock, sheet.timber.marks)
  }
}

pub fn for_frame(frame: Frame) -> List<Sheet> {
  claim are_sheets_for(result, frame.timbers, frame.joints, frame.pegs)

  frame.timbers.map(timber => for_timber(timber, frame.joints, frame.pegs))
}

fn for_timber(timber: Timber, joints: [Joint], pegs: [Peg]) -> Sheet {
  claim result.timber == timber and is_complete(result, joints, pegs)
  claim is_stock_of(result.stock, timber, joints)

  tenoned = joints.filter(joint => joint.tenoned == timber)
  mortised = joints.filter(joint => joint.mortised == timber)
  stock = stock_for(timber, tenoned)
  open = open_at_a_side(mortised)
  prove every peg: Peg {
    every given: OnceCut? {
      if peg.joint.mortised == timber and is_once_cut(given, peg, open) {
        is_once_cut(given, peg, joints)
      }
    }
  }

  Sheet {
    timber,
    stock,
    tenons: tenoned.map(joint => tenon_cut(stock, joint, pegs)),
    mortises: mortised.map(joint => mortise_cut(stock, joint, open, pegs)),
  }
}

// Returns the joints that a blind hole can start in. There are few, which saves a search of the
// rest for each hole.
fn open_at_a_side(joints: [Joint]) -> List<Joint> {
  claim every joint in result { joints.has(joint) }
  claim every joint in joints {
    every peg: Peg {
      if starts_in(peg, joint) { result.has(joint) }
    }
  }

  joints.filter(joint => {
    axis = axis_square_to(joint.tenoned.axis(), joint.mortised.axis())
    not joint.mortised.body.span(axis).has_room_around(joint.mortise.span(axis))
  })
}

fn tenon_cut(stock: Block, joint: Joint, pegs: [Peg]) -> Cut {
  claim shows_tenon(stock, result, joint, pegs)

  marks = joint.tenoned.marks
  position = position_of(joint.tenon, stock, marks)
  holes = pegs
    .filter(peg => peg.holds(joint))
    .map(peg => hole_for(peg, peg.tenon_center, stock, marks, drawbore: peg.drawbore, blind: none))
  Cut { joint: joint.name, mate: joint.mortised.name, side: joint.end, position, holes }
}

// `open` has those of the timber's joints whose mortises are open at a side.
fn mortise_cut(stock: Block, joint: Joint, open: [Joint], pegs: [Peg]) -> Cut {
  claim shows_mortise(stock, result, joint, open, pegs)

  marks = joint.mortised.marks
  position = position_of(joint.mortise, stock, marks)
  holes = pegs.filter(peg => peg.holds(joint)).map(peg => {
    hole_for(peg, peg.mortise_center, stock, marks, drawbore: 0, blind: blind_hole_for(peg, open))
  })

  Cut { joint: joint.name, mate: joint.tenoned.name, side: opposite(joint.end), position, holes }
}

fn blind_hole_for(peg: Peg, open: [Joint]) -> BlindHole? {
  claim shows_blind(result, peg, open)

  Blind { depth, face } = try peg.blind
  body = peg.joint.mortised.body
  once_cut = open
    .first_where(joint => body.measure(joint.mortise, face).low == 0 and peg.holds(joint))
    .map(joint => OnceCut {
      mortise: joint.name,
      depth: depth - joint.mortise.span(face.axis).size(),
    })

  BlindHole { face, depth, once_cut }
}

fn position_of(part: Block, stock: Block, marks: Marks) -> Position {
  claim locates(stock, marks, result, part)

  Position {
    from_end: stock.measure(part, marks.end),
    from_a: stock.measure(part, marks.face_a),
    from_b: stock.measure(part, marks.face_b),
  }
}

fn hole_for(
  peg: Peg,
  center: Point,
  stock: Block,
  marks: Marks,
  drawbore: Int,
  take blind: BlindHole?,
) -> Hole {
  claim if peg.axis != marks.end.axis { shows_hole(stock, marks, result, peg, center) }
  claim result.drawbore == drawbore and result.blind == old blind

  Marks { end, face_a, face_b } = marks
  (square_to, face) = if face_a.axis == peg.axis { (face_a, face_b) } else { (face_b, face_a) }
  Hole {
    peg: peg.name,
    diameter: peg.diameter,
    drawbore,
    blind,
    square_to,
    from_end: stock.measure_point(center, end),
    face,
    from_face: stock.measure_point(center, face),
  }
}
