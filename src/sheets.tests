import ./description
import ./frames
import ./lengths { ticks_per_unit }
import ./samples { lines_of }

// The post has a mortise for the beam, and a tenon of its own at its foot.
fn sheets_with(post_marks: Str, beam_marks: Str) -> List<Sheet> {
  text = """
    units mm
    post P at 0 0 0 size 200 180 3000 {post_marks}
    beam B at 200 0 2000 size 3000 150 200 {beam_marks}
    beam S at -500 0 -200 size 4000 200 200 end west faces top south
    joint J tenon B into P length 100 from south 40 to 80 from top 20 to 170 depth 105
    joint F tenon P into S length 60 from south 40 to 80 from west 0 to 200
    """

  for_frame(frames.assemble(description.parse(lines_of(text))))
}

fn in_units(position: Position) -> List<(Int, Int)> {
  [position.from_end, position.from_a, position.from_b].map(span => {
    (span.low / ticks_per_unit, span.high / ticks_per_unit)
  })
}

test "distances along a timber are from the tip of the tenon at its marked end" {
  sheets = sheets_with("end bottom faces south west", "end west faces top south")
  expect sheets[0].stock.up.size() == 3060 * ticks_per_unit
  expect in_units(sheets[0].tenons[0].position) == [(0, 60), (40, 80), (0, 200)]
  expect in_units(sheets[0].mortises[0].position) == [(2090, 2240), (40, 80), (95, 200)]
  expect in_units(sheets[1].tenons[0].position) == [(0, 100), (20, 170), (40, 80)]
}

test "other marks give other measurements for the same joint" {
  sheets = sheets_with("end top faces east north", "end east faces north bottom")
  expect in_units(sheets[0].tenons[0].position) == [(3000, 3060), (0, 200), (100, 140)]
  expect in_units(sheets[0].mortises[0].position) == [(820, 970), (0, 105), (100, 140)]
  expect in_units(sheets[1].tenons[0].position) == [(3000, 3100), (70, 110), (30, 180)]
}
