import ./lengths { ticks_per_unit }
import ./samples { description_of, post_and_beam }

// The tenon is on the beam's far end, and is set in from all four of its faces.
const inset_tenon: Text = """
  {post_and_beam.replace("end west", "end east")}
  joint J tenon B into P length 100 from south 40 to 80 from top 20 to 170 depth 105
  """

fn fit_after(good: Str, bad: Str) -> Joint {
  parsed = description_of(inset_tenon.replace(good, bad))
  fit(parsed.joints[0], parsed.timbers[1], parsed.timbers[0], parsed.units)
}

fn refusal_after(good: Str, bad: Str) -> Text {
  _ = fit_after(good, bad) catch Mistake(mistake) { return mistake.message }
  "it fits"
}

fn span(low: Int, high: Int) -> Span {
  Span { low: low * ticks_per_unit, high: high * ticks_per_unit }
}

test "the tenon is on the end that meets the post, whichever end is marked" {
  joint = fit_after("end east", each("end east", "end west"))
  expect joint.end == :west
  expect joint.tenon == Block { east: span(100, 200), north: span(40, 80), up: span(2030, 2180) }
  expect joint.mortise == Block { ..joint.tenon, east: span(95, 200) }
}

test "the timbers must meet end to face" {
  expect refusal_after("at 200", "at 200.5")
    == "joint J: the west end of beam B stops 0.5 short of post P"
  expect refusal_after("at 200", "at -3010")
    == "joint J: the east end of beam B stops 10 short of post P"
  expect refusal_after("at 200", each("at 100", "at -1000"))
    == "joint J: neither end of beam B is against a face of post P"
  expect refusal_after(
    "post P at 0 0 0 size 200 200 3000 end bottom faces south west",
    "beam P at 0 0 2000 size 200 200 200 end west faces top south",
  ) == "joint J: beam B and beam P aren't at right angles"
}

test "the tenon must be cut from its own timber" {
  expect refusal_after("40 to 80", "0 to 150") == "it fits"
  expect refusal_after("40 to 80", each("-1 to 80", "40 to 150.001"))
    == "joint J: the tenon must lie within beam B, between 0 and 150 from its south face"
  face = each("north", "south", "east")
  expect refusal_after("from top", "from {face}")
    == "joint J: the tenon must be measured from two adjacent faces of beam B, "
      + "and south and {face} aren't"
}

test "the mortise must be cut in its own timber" {
  expect refusal_after("depth 105", "depth 200") == "it fits"
  expect refusal_after("depth 105", "depth 201")
    == "joint J: the mortise is 1 deeper than post P is thick"
  expect refusal_after("0 2000", "0 2820") == "it fits"
  expect refusal_after("0 2000", "0 2825")
    == "joint J: the mortise would reach 5 past the top of post P"
  expect refusal_after("0 2000", "900 2000")
    == "joint J: the mortise would reach 780 past the north of post P"
}

test "a mortise may not saw its timber off" {
  expect refusal_after("0 0 0 size 200 200 3000", "95 40 0 size 105 40 3000")
    == "joint J: the mortise would cut right across post P"
  expect refusal_after("0 0 0 size 200 200 3000", "95 40 0 size 105 41 3000") == "it fits"
  expect refusal_after("0 0 0 size 200 200 3000", "94 40 0 size 106 40 3000") == "it fits"
}

// The mortise is 95 to 200 east, 40 to 80 north, and 2030 to 2180 up.
test "a mortise may not split its timber from end to end" {
  post = "0 0 0 size 200 200 3000"
  expect refusal_after(post, "95 0 2030 size 105 200 150")
    == "joint J: the mortise would split post P in two from end to end"

  // Wood behind it, below it or above it holds the two sides together.
  expect refusal_after(post, "94 0 2030 size 106 200 150") == "it fits"
  expect refusal_after(post, "95 0 2029 size 105 200 151") == "it fits"
  expect refusal_after(post, "95 0 2030 size 105 200 151") == "it fits"

  // With wood on just one side of it, there's still one piece.
  expect refusal_after(post, "95 40 2030 size 105 160 150") == "it fits"
  expect refusal_after(post, "95 0 2030 size 105 80 150") == "it fits"
}
