// Works out where a peg's holes are in the building, and checks that they can be bored.
import ./space { Side }

// A peg as the description gives it. `joint` is a joint's name, and `side` is a side of the timber
// with that joint's tenon.
pub data PegRequest {
  name: Text,
  line: Int,
  joint: Text,
  diameter: Int,
  from_shoulder: Int,
  side: Side,
  from_side: Int,
  drawbore: Int,
} where 0 <= 2 * drawbore < diameter
