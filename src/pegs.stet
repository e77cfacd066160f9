// Works out where a peg's holes are in the building, and checks that they can be bored.
import ./joints { Joint }
import ./mistakes { Mistake }
import ./space { Axis, Block, Point, Side, Span, axis_square_to, opposite }

// A peg as the description gives it. `joint` is a joint's name, and `side` is a side of the timber
// with that joint's tenon.
pub data PegRequest {
  name: Text,
  line: Int,
  joint: Text,
  diameter: Int,
  from_shoulder: Int,
  side: Side,
  from_side: Int,
  drawbore: Int,
} where 0 <= 2 * drawbore < diameter

// The two centers are on the face of the mortised timber that's low on `axis`.
pub type Peg {
  pub readonly name: Text,
  pub readonly line: Int,
  pub readonly joint: Joint,
  pub readonly diameter: Int,
  pub readonly drawbore: Int,
  pub readonly axis: Axis,
  pub readonly mortise_center: Point,
  pub readonly tenon_center: Point,

  // The room that it takes up. This is in half ticks, since a radius may not be a whole tick.
  pub readonly box: Block,
}

// Fails with a Mistake if the peg can't go in its joint.
pub fn place(request: PegRequest, joint: Joint) -> Peg {
  require joint.name == request.joint

  PegRequest { name, line, diameter, from_shoulder, side, from_side, drawbore, .. } = request
  Joint { tenoned, mortised, .. } = joint
  if side.axis != mortised.axis() {
    end = mortised.marks.end
    fail request.mistake(
      "{side.name} doesn't point along {mortised.title()}, "
        + "so measure from {end.name} or {opposite(end).name}"
    )
  }

  axis = axis_square_to(tenoned.axis(), mortised.axis())
  if joint.mortise.span(axis) == mortised.body.span(axis) {
    fail request.mistake(
      "the mortise of joint {joint.name} is open on both sides, so there's nothing to peg through"
    )
  }

  box = box_for(request, joint)
  if not fits_tenon(box, joint) {
    fail Mistake {
      line,
      message: "peg {name} needs wood all round it in the tenon of joint {joint.name}",
    }
  }

  in_line = tenoned.body.place_point(mortised.body.corner(), side, from_side)
  mortise_center = tenoned.body.place_point(in_line, joint.end, -from_shoulder)
  tenon_center = tenoned.body.place_point(in_line, joint.end, drawbore - from_shoulder)
  Peg { name, line, joint, diameter, drawbore, axis, mortise_center, tenon_center, box }
}

// Returns true for the peg's own joint, and for any twin of it whose tenon the peg fits.
pub fn Peg.holds(self, joint: Joint) -> Bool {
  fits_tenon(@box, joint)
    and joint.tenoned.name == @joint.tenoned.name
    and joint.mortised.name == @joint.mortised.name
}

pub fn PegRequest.mistake(self, message: Str) -> Mistake {
  Mistake { line: @line, message: "peg {@name}: {message}" }
}

// Returns the smallest box that holds both holes, right through the mortised timber, in half ticks.
fn box_for(request: PegRequest, joint: Joint) -> Block {
  PegRequest { from_shoulder, side, from_side, drawbore, .. } = request
  radius = request.diameter  // It has as many half ticks as the diameter has whole ones.
  across = Span { low: 2 * from_side - radius, high: 2 * from_side + radius }
  along = Span { low: -2 * from_shoulder - radius, high: 2 * (drawbore - from_shoulder) + radius }
  tenoned = joint.tenoned.body.in_half_ticks()
  slab = tenoned.place(joint.mortised.body.in_half_ticks(), side, across)
  tenoned.place(slab, joint.end, along)
}

fn fits_tenon(box: Block, joint: Joint) -> Bool {
  tenon = joint.tenon.in_half_ticks()
  [joint.tenoned.axis(), joint.mortised.axis()].all(
    axis => tenon.span(axis).has_room_around(box.span(axis))
  )
}
