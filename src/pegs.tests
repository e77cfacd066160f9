import ./lengths { ticks_per_unit }
import ./samples { frame_of, mistakes_in }

// The beam is flush with both sides of the post. Its tenon is 100 to 200 east, 40 to 80 north, and
// 2030 to 2180 up.
const flush_beam = """
  units mm
  post P at 0 0 0 size 200 150 3000 end bottom faces south west
  beam B at 200 0 2000 size 3000 150 200 end east faces top south
  joint J tenon B into P length 100 from south 40 to 80 from top 20 to 170 depth 105
  """

const no_wood: List<Text> = ["5: peg a needs wood all round it in the tenon of joint J"]

fn mistakes_with(peg: Str, frame: Str = flush_beam) -> List<Text> {
  mistakes_in("{frame}\npeg a in J {peg}")
}

fn in_units(point: Point) -> [Int; 2] { [point.east / ticks_per_unit, point.up / ticks_per_unit] }

test "a peg is measured from the tenon's own timber, and the tenon's hole is nearer its shoulder" {
  from_side = each("top 50", "bottom 150")
  text = "{flush_beam}\npeg a in J diameter 24 from shoulder 40 from {from_side} drawbore 3"
  peg = frame_of(text).pegs[0]
  expect peg.axis == :north
  expect in_units(peg.mortise_center) == [160, 2150] and in_units(peg.tenon_center) == [163, 2150]

  unit = 2 * ticks_per_unit
  expect peg.box == Block {
    east: Span { low: 148 * unit, high: 175 * unit },
    north: Span { low: 0, high: 150 * unit },
    up: Span { low: 2138 * unit, high: 2162 * unit },
  }
}

test "a peg's side points along the mortised timber" {
  side = each("north", "south", "east", "west")
  expect mistakes_with("diameter 25 from shoulder 40 from {side} 50")
    == ["5: peg a: {side} doesn't point along post P, so measure from bottom or top"]
}

test "a peg needs a cheek to go through, and one is enough" {
  peg = "diameter 25 from shoulder 40 from top 50"
  expect mistakes_with(peg, flush_beam.replace("40 to 80", each("0 to 149", "1 to 150"))) == []
  expect mistakes_with(peg, flush_beam.replace("40 to 80", "0 to 150"))
    == ["5: peg a: the mortise of joint J is open on both sides, so there's nothing to peg through"]
}

test "only a peg's first fault is named" {
  open = flush_beam.replace("40 to 80", "0 to 150")
  expect mistakes_with("diameter 25 from shoulder 400 from south 50", open)
    == ["5: peg a: south doesn't point along post P, so measure from bottom or top"]
  expect mistakes_with("diameter 25 from shoulder 400 from top 50", open)
    == ["5: peg a: the mortise of joint J is open on both sides, so there's nothing to peg through"]
}

test "neither hole may touch the tenon's shoulder or its tip, though the mortise is deeper" {
  peg = "diameter 25 from shoulder DISTANCE from top 50 drawbore 3"
  expect mistakes_with(peg.replace("DISTANCE", each("15.501", "87.499"))) == []
  expect mistakes_with(peg.replace("DISTANCE", each("15.5", "87.5", "0", "-40", "400"))) == no_wood
}

test "a peg may not touch the tenon's edges, though its timber is wider" {
  peg = "diameter 25 from shoulder 40 from top DISTANCE drawbore 3"
  expect mistakes_with(peg.replace("DISTANCE", each("32.501", "157.499"))) == []
  expect mistakes_with(peg.replace("DISTANCE", each("32.5", "157.5", "0", "-50"))) == no_wood
}

// A tick is 0.000125, so these radii are half a tick less than 12.5, and half a tick more.
test "a radius isn't rounded" {
  spot = each("12.5 from top 50", "87.5 from top 50", "40 from top 32.5", "40 from top 157.5")
  expect mistakes_with("diameter 24.999875 from shoulder {spot}") == []
  expect mistakes_with("diameter 25.000125 from shoulder {spot}") == no_wood
}

const blind_peg = "diameter 25 from shoulder 40 from top 50 blind"

test "a blind peg's box starts at its face, and stops at its depth" {
  (face, low, high) = each(("south", 0, 120), ("north", 30, 150))
  text = "{flush_beam}\npeg a in J {blind_peg} 120 from {face}"
  peg = frame_of(text).pegs[0]
  expect peg.box.north == Span { low: 2 * low * ticks_per_unit, high: 2 * high * ticks_per_unit }
}

test "a blind hole starts in a face that the peg is square to, whatever its depth" {
  face = each("east", "west", "top", "bottom")
  expect mistakes_with("{blind_peg} {each(1, 120, 9000)} from {face}")
    == ["5: peg a: it isn't square to the {face} of post P, so bore it from south or north"]
}

test "a blind hole may not reach the opposite face" {
  (face, far) = each(("south", "north"), ("north", "south"))
  expect mistakes_with("{blind_peg} 149.999875 from {face}") == []
  expect mistakes_with("{blind_peg} {each(150, 151, 1_000_000_000)} from {face}")
    == ["5: peg a: a blind hole that deep would break out of the {far} face of post P"]
}

test "a blind hole's faults come after the peg's others" {
  hole = each("120 from west", "150 from south")
  expect mistakes_with("diameter 25 from shoulder 400 from top 50 blind {hole}") == no_wood
}

const too_shallow: List<Text> = [
  "5: peg a: its blind hole doesn't get past the tenon of joint J, into wood beyond",
]

test "a blind hole has to get past its tenon, and any way past is enough" {
  (face, near, far) = each(("south", 40, 80), ("north", 70, 110))
  expect mistakes_with("{blind_peg} {far}.000125 from {face}") == []
  expect mistakes_with("{blind_peg} {each(1, near, near + 1, far)} from {face}") == too_shallow
}

test "a blind hole from a mortise's open side has to reach into the cheek" {
  face = each("south", "north")
  open = flush_beam.replace("south 40 to 80", "{face} 0 to 80")
  expect mistakes_with("{blind_peg} 80.000125 from {face}", open) == []
  expect mistakes_with("{blind_peg} {each(1, 80)} from {face}", open) == too_shallow
}

test "a peg can't be blind if its mortise is open at the far side" {
  (face, far) = each(("south", "north"), ("north", "south"))
  open = flush_beam.replace("south 40 to 80", "{far} 0 to 80")
  expect mistakes_with("{blind_peg} {each("1", "80", "149.999875")} from {face}", open) == [
    "5: peg a: the mortise of joint J is open at the {far}, "
      + "so a blind hole from the {face} has no wood to end in",
  ]
  expect mistakes_with("{blind_peg} 150 from {face}", open)
    == ["5: peg a: a blind hole that deep would break out of the {far} face of post P"]
}

// The beam overhangs the post's south side and its top, so they touch over 130 by 150.
const overhung = """
  units mm
  post P at 0 0 0 size 200 150 2150 end bottom faces south west
  beam B at 200 -20 2000 size 3000 150 200 end east faces top south
  joint J tenon B into P length 100 from south 20 to 150 from bottom 0 to 150 depth 105
  """

const drawn_peg = "diameter 25 from shoulder 40 from bottom 50 drawbore 0.000125"

const no_bearing: List<Text> = [
  "5: peg a: its drawbore has nothing to pull against, "
    + "since the tenon of joint J has no shoulder on post P, and its tip doesn't bear",
]

test "wood that overhangs the mortised timber is no shoulder, but a sliver on any side is" {
  expect mistakes_with(drawn_peg, overhung) == no_bearing
  (full, less) = each(
    ("20 to 150", "20.000125 to 150"),
    ("20 to 150", "20 to 149.999875"),
    ("0 to 150 depth", "0.000125 to 150 depth"),
    ("0 to 150 depth", "0 to 149.999875 depth"),
  )

  expect mistakes_with(drawn_peg, overhung.replace(full, less)) == []
}

test "a tip bears unless its mortise is deeper, or goes through" {
  (length, depth, bears) = each(
    ("100", "100", true),
    ("199.999875", "199.999875", true),
    ("100", "100.000125", false),
    ("100", "200", false),
    ("200", "200", false),
  )

  frame = overhung.replace("length 100", "length {length}").replace("depth 105", "depth {depth}")
  expect mistakes_with(drawn_peg, frame) == if bears { [] } else { no_bearing }
}

test "a peg without drawbore needs nothing to pull against" {
  expect mistakes_with(drawn_peg.replace("drawbore 0.000125", each("", "drawbore 0")), overhung)
    == []
}

test "having nothing to pull against is a peg's last fault" {
  expect mistakes_with(drawn_peg.replace("40", "400"), overhung) == no_wood
  expect mistakes_with("{drawn_peg} blind 130 from south", overhung) == too_shallow
  expect mistakes_with("{drawn_peg} blind 131 from south", overhung) == no_bearing
}
