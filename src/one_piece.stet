// Proves that a timber doesn't fall apart when a mortise is chopped out of it. A cube is a tick on
// each side, and is named by its corner, as in `has_cube`.
part of joints

pub proof fn timber_stays_in_one_piece(joint: Joint) {
  claim is_one_piece(joint.mortised.body, joint.mortise)

  body = joint.mortised.body
  home = Point {
    east: edge_beyond(body.east, joint.mortise.east),
    north: edge_beyond(body.north, joint.mortise.north),
    up: edge_beyond(body.up, joint.mortise.up),
  }

  // From any cube, go along the wood on its side of the mortise until you're in line with home.
  prove every cube: Point {
    if is_wood(body, joint.mortise, cube) {
      leads_to(body, joint.mortise, cube, Point { ..home, east: cube.east }, home)
        or leads_to(body, joint.mortise, cube, Point { ..home, north: cube.north }, home)
        or leads_to(body, joint.mortise, cube, Point { ..home, up: cube.up }, home)
    }
  }
}

// A mortise is refused as a split only if it is one.
pub proof fn split_leaves_two_pieces(body: Block, mortise: Block) {
  require body.is_split_by(mortise)
  claim not is_one_piece(body, mortise)

  // These corners are on either side of it.
  first = Point { east: body.east.low, north: body.north.low, up: body.up.low }
  last = Point { east: body.east.high - 1, north: body.north.high - 1, up: body.up.high - 1 }
  prove is_wood(body, mortise, first) and is_wood(body, mortise, last)
}

// Some cube of wood is left, and all the rest is joined to it.
spec fn is_one_piece(body: Block, mortise: Block) -> Bool {
  any home: Point { is_joined_to_all(body, mortise, home) }
}

spec fn is_joined_to_all(body: Block, mortise: Block, home: Point) -> Bool {
  is_wood(body, mortise, home) and every cube: Point {
    if is_wood(body, mortise, cube) {
      any turn: Point { leads_to(body, mortise, cube, turn, home) }
    }
  }
}

spec fn is_wood(body: Block, mortise: Block, cube: Point) -> Bool {
  has_cube(body, cube) and not has_cube(mortise, cube)
}

spec fn leads_to(body: Block, mortise: Block, cube: Point, turn: Point, home: Point) -> Bool {
  is_solid_between(body, mortise, cube, turn) and is_solid_between(body, mortise, turn, home)
}

// Both cubes are in the timber and beyond the same side of the mortise, so it's all wood between.
spec fn is_solid_between(body: Block, mortise: Block, first: Point, second: Point) -> Bool {
  has_cube(body, first)
    and has_cube(body, second)
    and (are_on_one_side(mortise.east, first.east, second.east)
      or are_on_one_side(mortise.north, first.north, second.north)
      or are_on_one_side(mortise.up, first.up, second.up))
}

spec fn are_on_one_side(span: Span, first: Int, second: Int) -> Bool {
  max(first, second) < span.low or min(first, second) >= span.high
}

// The first or the last cube of `whole`, which is outside `part` if either of them is.
spec fn edge_beyond(whole: Span, part: Span) -> Int {
  if whole.low < part.low { whole.low } else { whole.high - 1 }
}
