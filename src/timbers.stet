// Posts and beams, and the marks that a carpenter measures them from.
import ./space { Axis, Block, Side }

pub type Kind = post | beam
pub type Hand = left | right

// The end that's measured from, and the two reference faces.
pub data Marks { end: Side, face_a: Side, face_b: Side } where are_square(end, face_a, face_b)

pub fn are_square(first: Side, second: Side, third: Side) -> Bool {
  first.axis != second.axis and first.axis != third.axis and second.axis != third.axis
}

// `body` is the timber from shoulder to shoulder, without its tenons.
pub data Timber { name: Text, line: Int, body: Block, marks: Marks }

pub fn Timber.axis(self) -> Axis { @marks.end.axis }

pub fn Timber.kind(self) -> Kind {
  if @axis() is :up { :post } else { :beam }
}

pub fn Timber.title(self) -> Text { "{@kind().name} {@name}" }

// Returns which hand face B is on, for someone at the marked end who looks along the timber with
// face A up. The measurements alone would fit the timber's mirror image just as well.
pub fn Marks.hand_of_face_b(self) -> Hand {
  // Your right is the cross product of your up and the direction behind you.
  claim (result is :right) == (cross(outward(@face_a), outward(@end)) == outward(@face_b))

  // With the east end toward you and the top up, north is on your right. Swapping two axes mirrors
  // that, and so does trading any side for its opposite.
  is_in_order = (Int(@end.axis) + 1) % 3 == Int(@face_b.axis)
  mirrorings = [not is_in_order, not @end.is_high, not @face_a.is_high, not @face_b.is_high]
  if mirrorings.count(is_mirrored => is_mirrored) % 2 == 0 { :right } else { :left }
}

spec data Vector { east: Int, north: Int, up: Int }

spec fn outward(side: Side) -> Vector {
  match side {
    :west => Vector { east: -1, north: 0, up: 0 }
    :east => Vector { east: 1, north: 0, up: 0 }
    :south => Vector { east: 0, north: -1, up: 0 }
    :north => Vector { east: 0, north: 1, up: 0 }
    :bottom => Vector { east: 0, north: 0, up: -1 }
    :top => Vector { east: 0, north: 0, up: 1 }
  }
}

spec fn cross(a: Vector, b: Vector) -> Vector {
  Vector {
    east: a.north * b.up - a.up * b.north,
    north: a.up * b.east - a.east * b.up,
    up: a.east * b.north - a.north * b.east,
  }
}

test "someone who looks north has east on the right, unless they're upside down" {
  expect Marks { end: :south, face_a: :top, face_b: :east }.hand_of_face_b() == :right
  expect Marks { end: :south, face_a: :top, face_b: :west }.hand_of_face_b() == :left
  expect Marks { end: :south, face_a: :bottom, face_b: :east }.hand_of_face_b() == :left
}

test "a post that's tipped over to the north lies with its south face up" {
  expect Marks { end: :bottom, face_a: :south, face_b: :east }.hand_of_face_b() == :right
}
