// Works out where a joint's tenon and mortise are in the building, and checks that they can be cut.
part one_piece

import ./lengths { Units }
import ./mistakes { Mistake }
import ./space { Axis, Block, Point, Side, Span, has_cube, lies_at, opposite }
import ./timbers { Timber, are_square }

// Where a tenon begins and ends, measured in from one face of its timber.
pub data Extent { face: Side, distances: Span }

// A joint as the description gives it. `tenoned` and `mortised` are timbers' names.
pub data JointRequest {
  name: Text,
  line: Int,
  tenoned: Text,
  mortised: Text,
  first: Extent,
  second: Extent,
  tenon_length: Int,
  mortise_depth: Int,
} where 0 < tenon_length <= mortise_depth

pub type Joint {
  pub readonly name: Text,
  pub readonly line: Int,
  pub readonly tenoned: Timber,
  pub readonly mortised: Timber,
  pub readonly end: Side,  // This is the end of `tenoned` that has the tenon.
  pub readonly tenon: Block,
  pub readonly mortise: Block,
}
  // The timbers meet at a right angle.
  claim @end.axis == @tenoned.marks.end.axis and @end.axis != @mortised.marks.end.axis

  // The tenon starts at its timber's shoulder, and the mortise opens in the face against it.
  claim @tenoned.body.meets(@tenon, @end) and @tenoned.body.meets(@mortise, @end)
  claim @tenoned.body.meets(@mortised.body, @end)

  // The tenon fills the mortise from side to side, and is no wider than its own timber.
  claim every axis: Axis {
    if axis != @end.axis {
      @tenon.span(axis) == @mortise.span(axis) and @tenoned.body.span(axis).holds(@tenon.span(axis))
    }
  }

  // The tenon goes all the way in, and the mortise is all in wood.
  claim @mortise.holds(@tenon) and @mortised.body.holds(@mortise)

  // The mortise leaves some wood beside it or behind it, so its timber keeps its length.
  claim any axis: Axis {
    axis != @mortised.marks.end.axis and @mortise.span(axis) != @mortised.body.span(axis)
  }

  // Wood on both sides of the mortise is held together, behind it or at one of its ends.
  claim not @mortised.body.is_split_by(@mortise)

// The joint is the one that was asked for.
pub spec fn follows(joint: Joint, request: JointRequest) -> Bool {
  joint.name == request.name
    and joint.line == request.line
    and joint.tenoned.name == request.tenoned
    and joint.mortised.name == request.mortised
    and request.first.face.axis != request.second.face.axis
    and has_extent(joint, request.first)
    and has_extent(joint, request.second)
    and lies_at(joint.tenoned.body, joint.tenon, joint.end, -request.tenon_length, 0)
    and lies_at(joint.tenoned.body, joint.mortise, joint.end, -request.mortise_depth, 0)
}

spec fn has_extent(joint: Joint, extent: Extent) -> Bool {
  extent.face.axis != joint.end.axis
    and lies_at(
      joint.tenoned.body, joint.tenon, extent.face, extent.distances.low, extent.distances.high,
    )
}

// Fails with a Mistake if the joint can't be made. `units` are only for its message.
pub fn fit(request: JointRequest, tenoned: Timber, mortised: Timber, units: Units) -> Joint {
  require tenoned.name == request.tenoned, mortised.name == request.mortised
  claim if succeeds {
    follows(result, request) and result.tenoned == tenoned and result.mortised == mortised
  }

  // A request is refused only if no Joint follows it, and it never leaves a choice between two.
  claim every joint: Joint {
    if follows(joint, request) and joint.tenoned == tenoned and joint.mortised == mortised {
      succeeds and result == joint
    }
  }

  claim if fails Mistake(mistake) { mistake.line == request.line }

  end = meeting_end(request, tenoned, mortised, units)
  section = cross_section(request, tenoned, units)
  tenon = tenoned.body.place(section, end, Span { low: -request.tenon_length, high: 0 })
  mortise = tenoned.body.place(section, end, Span { low: -request.mortise_depth, high: 0 })
  if not mortised.body.holds(mortise) { fail overhang(request, mortised, mortise, end, units) }
  if Axis.all.all(
    axis => axis == mortised.axis() or mortise.span(axis) == mortised.body.span(axis)
  ) {
    fail request.mistake("the mortise would cut right across {mortised.title()}")
  }

  if mortised.body.is_split_by(mortise) {
    fail request.mistake("the mortise would split {mortised.title()} in two from end to end")
  }

  Joint { name: request.name, line: request.line, tenoned, mortised, end, tenon, mortise }
}

pub fn JointRequest.mistake(self, message: Str) -> Mistake {
  Mistake { line: @line, message: "joint {@name}: {message}" }
}

// Returns the end of `tenoned` that's level with a face of `mortised`.
fn meeting_end(request: JointRequest, tenoned: Timber, mortised: Timber, units: Units) -> Side {
  if tenoned.axis() == mortised.axis() {
    fail request.mistake("{tenoned.title()} and {mortised.title()} aren't at right angles")
  }

  near = tenoned.marks.end
  far = opposite(near)
  if tenoned.body.meets(mortised.body, near) { return near }
  if tenoned.body.meets(mortised.body, far) { return far }

  for end in [near, far] {
    gap = -tenoned.body.measure(mortised.body, end).high
    if gap > 0 {
      fail request.mistake(
        "the {end.name} end of {tenoned.title()} stops {units.write(gap)} short of {mortised.title()}"
      )
    }
  }

  fail request.mistake("neither end of {tenoned.title()} is against a face of {mortised.title()}")
}

// Returns the timber's body, narrowed to the tenon's width and thickness.
fn cross_section(request: JointRequest, timber: Timber, units: Units) -> Block {
  if not are_square(timber.marks.end, request.first.face, request.second.face) {
    fail request.mistake(
      "the tenon must be measured from two adjacent faces of {timber.title()}, "
        + "and {request.first.face.name} and {request.second.face.name} aren't"
    )
  }

  check_extent(request, request.first, timber, units)
  check_extent(request, request.second, timber, units)
  slab = timber.body.place(timber.body, request.first.face, request.first.distances)
  timber.body.place(slab, request.second.face, request.second.distances)
}

fn check_extent(request: JointRequest, extent: Extent, timber: Timber, units: Units) {
  size = timber.body.span(extent.face.axis).size()
  if extent.distances.low < 0 or extent.distances.high > size {
    fail request.mistake(
      "the tenon must lie within {timber.title()}, "
        + "between 0 and {units.write(size)} from its {extent.face.name} face"
    )
  }
}

// Says where a mortise that doesn't fit its timber sticks out.
fn overhang(
  request: JointRequest,
  timber: Timber,
  mortise: Block,
  end: Side,
  units: Units,
) -> Mistake {
  side = Side.all.first_where(each => timber.body.measure(mortise, each).low < 0)
    else panic("a block that another doesn't hold sticks out of one of its sides")
  excess = units.write(-timber.body.measure(mortise, side).low)
  request.mistake(
    if side == end {
      "the mortise is {excess} deeper than {timber.title()} is thick"
    } else {
      "the mortise would reach {excess} past the {side.name} of {timber.title()}"
    }
  )
}
