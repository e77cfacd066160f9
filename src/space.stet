// Rectangular blocks in the building's space, and distances from their sides. All are in ticks.

pub table Axis | title: Str {
  east         | "east-west"
  north        | "north-south"
  up           | "vertically"
}

// Returns the axis that's at right angles to both of these.
pub fn axis_square_to(first: Axis, second: Axis) -> Axis {
  require first != second
  claim result != first and result != second

  Axis.all[3 - Int(first) - Int(second)]
}

pub table Side | axis: Axis | is_high: Bool {
  west         | :east      | false
  east         | :east      | true
  south        | :north     | false
  north        | :north     | true
  bottom       | :up        | false
  top          | :up        | true
}

pub table opposite(side: Side) -> Side {
  :west   => :east
  :east   => :west
  :south  => :north
  :north  => :south
  :bottom => :top
  :top    => :bottom
}

claim every side: Side { opposite(side).axis == side.axis and opposite(side) != side }

pub data Span { low: Int, high: Int } where low < high

pub fn Span.size(self) -> Int {
  claim @low + result == @high

  @high - @low
}

pub fn Span.holds(self, other: Span) -> Bool {
  claim result == (@low <= other.low <= @high and @low <= other.high <= @high)

  @low <= other.low and other.high <= @high
}

// Returns the length that two spans share. It's 0 if they just touch, and negative if they're
// apart.
pub fn Span.shared_with(self, other: Span) -> Int { min(@high, other.high) - max(@low, other.low) }

pub fn Span.has_room_around(self, other: Span) -> Bool { @low < other.low and other.high < @high }

fn Span.grown_to_hold(self, other: Span) -> Span {
  Span { low: min(@low, other.low), high: max(@high, other.high) }
}

fn Span.in_half_ticks(self) -> Span { Span { low: 2 * @low, high: 2 * @high } }

pub data Block { east: Span, north: Span, up: Span }

pub fn Block.span(self, axis: Axis) -> Span {
  claim every side: Side {
    if side.axis == axis {
      level(self, side) == if side.is_high { result.high } else { result.low }
    }
  }

  match axis {
    :east => @east
    :north => @north
    :up => @up
  }
}

pub fn Block.holds(self, other: Block) -> Bool {
  claim result == every point: Point {
    if is_in(point, other) { is_in(point, self) }
  }

  // If any point is outside, so is one of these.
  prove is_in(corner_toward(other, :bottom), other) and is_in(corner_toward(other, :top), other)
  @east.holds(other.east) and @north.holds(other.north) and @up.holds(other.up)
}

pub fn Block.grown_to_hold(self, other: Block) -> Block {
  Block {
    east: @east.grown_to_hold(other.east),
    north: @north.grown_to_hold(other.north),
    up: @up.grown_to_hold(other.up),
  }
}

// Returns the same block, measured in half ticks.
pub fn Block.in_half_ticks(self) -> Block {
  claim every side: Side { level(result, side) == 2 * level(self, side) }

  Block { east: @east.in_half_ticks(), north: @north.in_half_ticks(), up: @up.in_half_ticks() }
}

// Returns true if the blocks share some volume, and don't just touch.
pub fn Block.overlaps(self, other: Block) -> Bool {
  claim result == share_volume(self, other)

  overlaps = @east.shared_with(other.east) > 0
    and @north.shared_with(other.north) > 0
    and @up.shared_with(other.up) > 0

  // If they share any cube, they share this one.
  spec corner = shared_corner(self, other)
  prove overlaps == (has_cube(self, corner) and has_cube(other, corner))
  overlaps
}

// Returns true if the blocks overlap or touch, even if that's only at a corner.
pub fn Block.touches(self, other: Block) -> Bool {
  claim result == any point: Point { is_in(point, self) and is_in(point, other) }

  // If they share any point, they share this one.
  spec corner = shared_corner(self, other)
  touches = @east.shared_with(other.east) >= 0
    and @north.shared_with(other.north) >= 0
    and @up.shared_with(other.up) >= 0
  prove touches == (is_in(corner, self) and is_in(corner, other))
  touches
}

// Returns true if `hole` takes a whole slice out of this block, and leaves some on both sides.
pub fn Block.is_split_by(self, hole: Block) -> Bool {
  @east.has_room_around(hole.east) and hole.north == @north and hole.up == @up
    or @north.has_room_around(hole.north) and hole.east == @east and hole.up == @up
    or @up.has_room_around(hole.up) and hole.east == @east and hole.north == @north
}

// Returns true if `other` begins just where this block's side is, and goes on outward. It may be
// off to one side.
pub fn Block.meets(self, other: Block, side: Side) -> Bool {
  claim result == (level(self, side) == level(other, opposite(side)))

  if side.is_high {
    other.span(side.axis).low == @span(side.axis).high
  } else {
    other.span(side.axis).high == @span(side.axis).low
  }
}

// Returns how far in from one of this block's sides `part` begins and ends. A distance is negative
// if it's outside that side.
pub fn Block.measure(self, part: Block, from: Side) -> Span {
  claim lies_at(self, part, from, result.low, result.high)

  whole = @span(from.axis)
  span = part.span(from.axis)
  if from.is_high {
    Span { low: whole.high - span.high, high: whole.high - span.low }
  } else {
    Span { low: span.low - whole.low, high: span.high - whole.low }
  }
}

// Returns `part`, moved and resized along one axis to lie at `distances` in from one of this
// block's sides.
pub fn Block.place(self, part: Block, from: Side, distances: Span) -> Block {
  claim lies_at(self, result, from, distances.low, distances.high)
  claim every axis: Axis { axis == from.axis or result.span(axis) == part.span(axis) }

  whole = @span(from.axis)
  span = if from.is_high {
    Span { low: whole.high - distances.high, high: whole.high - distances.low }
  } else {
    Span { low: whole.low + distances.low, high: whole.low + distances.high }
  }

  match from.axis {
    :east => Block { ..part, east: span }
    :north => Block { ..part, north: span }
    :up => Block { ..part, up: span }
  }
}

pub data Point { east: Int, north: Int, up: Int }

// Returns the corner that's farthest west, south and down.
pub fn Block.corner(self) -> Point { Point { east: @east.low, north: @north.low, up: @up.low } }

// Returns how far in from one of this block's sides a point is.
pub fn Block.measure_point(self, point: Point, from: Side) -> Int {
  claim result == depth_below(self, from, point)

  whole = @span(from.axis)
  position = match from.axis {
    :east => point.east
    :north => point.north
    :up => point.up
  }

  if from.is_high { whole.high - position } else { position - whole.low }
}

// Returns `point`, moved along one axis to lie `distance` in from one of this block's sides.
pub fn Block.place_point(self, point: Point, from: Side, distance: Int) -> Point {
  claim depth_below(self, from, result) == distance

  whole = @span(from.axis)
  position = if from.is_high { whole.high - distance } else { whole.low + distance }
  match from.axis {
    :east => Point { ..point, east: position }
    :north => Point { ..point, north: position }
    :up => Point { ..point, up: position }
  }
}

// The terms from here on are for claims. They spell out each side, and use none of the code above.

// A block includes its surface.
pub spec fn is_in(point: Point, block: Block) -> Bool {
  block.east.low <= point.east <= block.east.high
    and block.north.low <= point.north <= block.north.high
    and block.up.low <= point.up <= block.up.high
}

// The block has the cube that reaches one tick east, north and up from this corner.
pub spec fn has_cube(block: Block, corner: Point) -> Bool {
  block.east.low <= corner.east < block.east.high
    and block.north.low <= corner.north < block.north.high
    and block.up.low <= corner.up < block.up.high
}

pub spec fn share_volume(first: Block, second: Block) -> Bool {
  any corner: Point { has_cube(first, corner) and has_cube(second, corner) }
}

// Where one side of a block is, along that side's axis.
pub spec fn level(block: Block, side: Side) -> Int {
  match side {
    :west => block.east.low
    :east => block.east.high
    :south => block.north.low
    :north => block.north.high
    :bottom => block.up.low
    :top => block.up.high
  }
}

// What a rule reads when it's held from one side of a block in to a point.
pub spec fn depth_below(block: Block, side: Side, point: Point) -> Int {
  match side {
    :west => point.east - block.east.low
    :east => block.east.high - point.east
    :south => point.north - block.north.low
    :north => block.north.high - point.north
    :bottom => point.up - block.up.low
    :top => block.up.high - point.up
  }
}

// `part` begins and ends at these distances in from one side of the block.
pub spec fn lies_at(block: Block, part: Block, from: Side, near: Int, far: Int) -> Bool {
  depth_below(block, from, corner_toward(part, from)) == near
    and depth_below(block, from, corner_toward(part, opposite(from))) == far
}

spec fn corner_toward(block: Block, side: Side) -> Point {
  if side is :west | :south | :bottom {
    Point { east: block.east.low, north: block.north.low, up: block.up.low }
  } else {
    Point { east: block.east.high, north: block.north.high, up: block.up.high }
  }
}

// If two blocks share any point, this is the one that's farthest west, south and down.
pub spec fn shared_corner(first: Block, second: Block) -> Point {
  Point {
    east: max(first.east.low, second.east.low),
    north: max(first.north.low, second.north.low),
    up: max(first.up.low, second.up.low),
  }
}

// How far it is from one side of a block to the opposite one.
pub spec fn thickness(block: Block, side: Side) -> Int {
  (level(block, side) - level(block, opposite(side))).abs()
}

pub spec fn coordinate(point: Point, axis: Axis) -> Int {
  match axis {
    :east => point.east
    :north => point.north
    :up => point.up
  }
}
