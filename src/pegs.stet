// Works out where a peg's holes are in the building, and checks that they can be bored.
import ./joints { Joint }
import ./mistakes { Mistake }
import ./space {
  Axis, Block, Point, Side, Span, axis_square_to, coordinate, depth_below, level, opposite,
  thickness,
}

// A hole that's bored in from one face of the mortised timber, and stops at a depth.
pub data Blind { depth: Int, face: Side } where depth > 0

// A peg as the description gives it. `joint` is a joint's name, and `side` is a side of the timber
// with that joint's tenon.
pub data PegRequest {
  name: Text,
  line: Int,
  joint: Text,
  diameter: Int,
  from_shoulder: Int,
  side: Side,
  from_side: Int,
  drawbore: Int,
  blind: Blind?,
} where 0 <= 2 * drawbore < diameter

pub type Peg {
  pub readonly name: Text,
  pub readonly line: Int,
  pub readonly joint: Joint,
  pub readonly diameter: Int,
  pub readonly drawbore: Int,
  pub readonly blind: Blind?,
  pub readonly axis: Axis,
  pub readonly mortise_center: Point,
  pub readonly tenon_center: Point,

  // The room that it takes up. This is in half ticks, since a radius may not be a whole tick.
  pub readonly box: Block,
}
  // It runs at right angles to both timbers, and its mortise has at least one cheek.
  claim @axis != @joint.tenoned.marks.end.axis and @axis != @joint.mortised.marks.end.axis
  claim @joint.mortise.span(@axis) != @joint.mortised.body.span(@axis)

  // A hole's center is given on the mortised timber's west, south or bottom face.
  claim coordinate(@mortise_center, @axis) == @joint.mortised.body.span(@axis).low

  // The tenon's hole is nearer its shoulder by the drawbore, and is otherwise in line.
  claim 0 <= 2 * @drawbore < @diameter
  claim beyond_shoulder(@joint, @tenon_center)
    == beyond_shoulder(@joint, @mortise_center) - @drawbore
  claim every axis: Axis {
    axis == @joint.end.axis or coordinate(@tenon_center, axis) == coordinate(@mortise_center, axis)
  }

  // Looking along the peg, its box ends a radius beyond the holes' centers.
  claim every axis: Axis {
    axis == @axis
      or just_holds(
        @box.span(axis),
        coordinate(@tenon_center, axis),
        coordinate(@mortise_center, axis),
        @diameter,
      )
  }

  // The box goes right through the mortised timber, except where a blind hole stops.
  claim every side: Side {
    side.axis != @axis
      or level(@box, side)
        == 2
          * if @blind is some(hole) and side == opposite(hole.face) {
            level(@joint.mortised.body, hole.face)
              + if side.is_high { hole.depth } else { -hole.depth }
          } else {
            level(@joint.mortised.body, side)
          }
  }

  // A blind hole starts in a face that the peg is square to, and stops short of the opposite one.
  claim if @blind is some(hole) {
    hole.face.axis == @axis and hole.depth < thickness(@joint.mortised.body, hole.face)
  }

  // The peg is in the wood of both timbers.
  claim fits(@box, @joint) and gets_past(@blind, @joint)
  claim @box.span(@axis).low < 2 * @joint.mortise.span(@axis).low
    or @box.span(@axis).high > 2 * @joint.mortise.span(@axis).high

  // A drawbore has something to pull against, so it can't drag the tenon's timber too far in.
  claim @drawbore == 0
    or is_stopped(@joint.tenoned.body, @joint)
    or is_stopped(@joint.tenon, @joint)

pub spec fn beyond_shoulder(joint: Joint, point: Point) -> Int {
  -depth_below(joint.tenoned.body, joint.end, point)
}

spec fn just_holds(half_ticks: Span, first: Int, second: Int, diameter: Int) -> Bool {
  half_ticks.low == 2 * min(first, second) - diameter
    and half_ticks.high == 2 * max(first, second) + diameter
}

// Looking along the peg, the box is inside the tenon, and touches none of its outline.
spec fn fits(box: Block, joint: Joint) -> Bool {
  every side: Side {
    if side.axis == joint.end.axis or side.axis == joint.mortised.marks.end.axis {
      if side.is_high {
        level(box, side) < 2 * level(joint.tenon, side)
      } else {
        level(box, side) > 2 * level(joint.tenon, side)
      }
    }
  }
}

// If this part of the tenon's timber went one tick farther in, some of it would be inside the
// mortised timber, and outside the mortise.
spec fn is_stopped(part: Block, joint: Joint) -> Bool {
  (every axis: Axis {
    pushed_in(part, joint, axis).0 < pushed_in(part, joint, axis).1
  })
    and any axis: Axis {
      (low, high) = pushed_in(part, joint, axis)
      low < joint.mortise.span(axis).low or high > joint.mortise.span(axis).high
    }
}

// Where the part would then begin and end within the mortised timber.
spec fn pushed_in(part: Block, joint: Joint, axis: Axis) -> (Int, Int) {
  step = if axis != joint.end.axis { 0 } else if joint.end.is_high { 1 } else { -1 }
  timber = joint.mortised.body.span(axis)
  (max(part.span(axis).low + step, timber.low), min(part.span(axis).high + step, timber.high))
}

// The hole goes right through the timber, or else stops beyond the far side of this tenon.
spec fn gets_past(blind: Blind?, joint: Joint) -> Bool {
  Blind { depth, face } = blind else return true
  depth > (level(joint.tenon, opposite(face)) - level(joint.mortised.body, face)).abs()
}

pub spec fn is_held_by(joint: Joint, peg: Peg) -> Bool {
  joint == peg.joint
    or joint.tenoned == peg.joint.tenoned
      and joint.mortised == peg.joint.mortised
      and fits(peg.box, joint)
      and gets_past(peg.blind, joint)
}

// The peg is the one that was asked for.
pub spec fn follows(peg: Peg, request: PegRequest) -> Bool {
  peg.name == request.name
    and peg.line == request.line
    and peg.joint.name == request.joint
    and peg.diameter == request.diameter
    and peg.drawbore == request.drawbore
    and peg.blind == request.blind
    and request.side.axis == peg.joint.mortised.marks.end.axis
    and beyond_shoulder(peg.joint, peg.mortise_center) == request.from_shoulder
    and depth_below(peg.joint.tenoned.body, request.side, peg.mortise_center) == request.from_side
}

// Fails with a Mistake if the peg can't go in its joint.
pub fn place(request: PegRequest, joint: Joint) -> Peg {
  require joint.name == request.joint
  claim if succeeds { follows(result, request) and result.joint == joint }

  // A request is refused only if no Peg follows it, and it never leaves a choice between two.
  claim every peg: Peg {
    if follows(peg, request) and peg.joint == joint { succeeds and result == peg }
  }

  claim if fails Mistake(mistake) { mistake.line == request.line }

  Joint { tenoned, mortised, .. } = joint
  axis = axis_square_to(tenoned.axis(), mortised.axis())
  box = box_for(request, joint)

  // A peg with several faults is refused for the first, so the order of these matters.
  check_fit(request, joint, axis, box)
  check_blind(request, joint, axis)
  check_drawbore(request, joint)

  PegRequest { name, line, diameter, from_shoulder, side, from_side, drawbore, blind, .. } = request
  in_line = tenoned.body.place_point(mortised.body.corner(), side, from_side)
  mortise_center = tenoned.body.place_point(in_line, joint.end, -from_shoulder)
  tenon_center = tenoned.body.place_point(in_line, joint.end, drawbore - from_shoulder)
  Peg { name, line, joint, diameter, drawbore, blind, axis, mortise_center, tenon_center, box }
}

// Returns true for the peg's own joint, and for any twin of it whose tenon the peg fits and
// passes right through.
pub fn Peg.holds(self, joint: Joint) -> Bool {
  claim result == is_held_by(joint, self)

  fits_tenon(@box, joint)
    and joint.tenoned == @joint.tenoned
    and joint.mortised == @joint.mortised
    and is_past(@blind, joint)
}

fn is_past(blind: Blind?, joint: Joint) -> Bool {
  claim result == gets_past(blind, joint)

  Blind { depth, face } = blind else return true
  depth > joint.mortised.body.measure(joint.tenon, face).high
}

pub fn PegRequest.mistake(self, message: Str) -> Mistake {
  Mistake { line: @line, message: "peg {@name}: {message}" }
}

// Fails with a Mistake unless a peg that runs along `axis`, and takes up `box`, is in the wood of
// both timbers.
fn check_fit(request: PegRequest, joint: Joint, axis: Axis, box: Block) {
  timber = joint.mortised
  if request.side.axis != timber.axis() {
    end = timber.marks.end
    fail request.mistake(
      "{request.side.name} doesn't point along {timber.title()}, "
        + "so measure from {end.name} or {opposite(end).name}"
    )
  }

  if joint.mortise.span(axis) == timber.body.span(axis) {
    fail request.mistake(
      "the mortise of joint {joint.name} is open on both sides, so there's nothing to peg through"
    )
  }

  if not fits_tenon(box, joint) {
    fail Mistake {
      line: request.line,
      message: "peg {request.name} needs wood all round it in the tenon of joint {joint.name}",
    }
  }
}

// Fails with a Mistake if the peg asks for a blind hole that it can't have.
fn check_blind(request: PegRequest, joint: Joint, axis: Axis) {
  Blind { depth, face } = request.blind else return
  timber = joint.mortised
  if face.axis != axis {
    faces = Side.all.filter(side => side.axis == axis).map(side => side.name).join(" or ")
    fail request.mistake(
      "it isn't square to the {face.name} of {timber.title()}, so bore it from {faces}"
    )
  }

  if depth >= timber.body.span(axis).size() {
    fail request.mistake(
      "a blind hole that deep would break out of the {opposite(face).name} face of {timber.title()}"
    )
  }

  if timber.body.measure(joint.mortise, opposite(face)).low == 0 {
    fail request.mistake(
      "the mortise of joint {joint.name} is open at the {opposite(face).name}, "
        + "so a blind hole from the {face.name} has no wood to end in"
    )
  }

  if not is_past(request.blind, joint) {
    fail request.mistake(
      "its blind hole doesn't get past the tenon of joint {joint.name}, into wood beyond"
    )
  }
}

// Fails with a Mistake if the peg has a drawbore, and nothing for it to pull against.
fn check_drawbore(request: PegRequest, joint: Joint) {
  if request.drawbore > 0 and not has_shoulder(joint) and not tip_bears(joint) {
    fail request.mistake(
      "its drawbore has nothing to pull against, since the tenon of joint {joint.name} "
        + "has no shoulder on {joint.mortised.title()}, and its tip doesn't bear"
    )
  }
}

// Returns true unless the tenon fills the whole area where its two timbers touch.
fn has_shoulder(joint: Joint) -> Bool {
  claim result == is_stopped(joint.tenoned.body, joint)

  Joint { tenoned, mortised, end, tenon, .. } = joint
  Axis.all.any(axis => {
    touching = tenoned.body.span(axis).shared_with(mortised.body.span(axis))
    axis != end.axis and tenon.span(axis).size() < touching
  })
}

// Returns true unless the mortise is deeper than the tenon, or goes through.
fn tip_bears(joint: Joint) -> Bool {
  claim result == is_stopped(joint.tenon, joint)

  joint.mortise == joint.tenon and joint.mortised.body.measure(joint.mortise, joint.end).low > 0
}

// Returns the smallest box that holds both holes, as far as the mortised timber is bored. It's in
// half ticks.
fn box_for(request: PegRequest, joint: Joint) -> Block {
  claim every peg: Peg {
    if follows(peg, request) and peg.joint == joint { result == peg.box }
  }

  mortised = joint.mortised.body.in_half_ticks()
  bored = match request.blind {
    some(blind) => mortised.place(mortised, blind.face, Span { low: 0, high: 2 * blind.depth })
    none => mortised
  }

  // The other two axes are set last, so that a blind hole from a wrong face doesn't spoil the fit.
  PegRequest { from_shoulder, side, from_side, drawbore, .. } = request
  radius = request.diameter  // It has as many half ticks as the diameter has whole ones.
  across = Span { low: 2 * from_side - radius, high: 2 * from_side + radius }
  along = Span { low: -2 * from_shoulder - radius, high: 2 * (drawbore - from_shoulder) + radius }
  tenoned = joint.tenoned.body.in_half_ticks()
  slab = tenoned.place(bored, side, across)
  tenoned.place(slab, joint.end, along)
}

fn fits_tenon(box: Block, joint: Joint) -> Bool {
  claim result == fits(box, joint)

  tenon = joint.tenon.in_half_ticks()
  [joint.tenoned.axis(), joint.mortised.axis()].all(
    axis => tenon.span(axis).has_room_around(box.span(axis))
  )
}
