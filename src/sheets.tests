import ./lengths { ticks_per_unit }
import ./samples { frame_of }

// The post has a mortise for the beam, and a tenon of its own at its foot.
fn sheets_with(post_marks: Str, beam_marks: Str) -> List<Sheet> {
  text = """
    units mm
    post P at 0 0 0 size 200 180 3000 {post_marks}
    beam B at 200 0 2000 size 3000 150 200 {beam_marks}
    beam S at -500 0 -200 size 4000 200 200 end west faces top south
    joint J tenon B into P length 100 from south 40 to 80 from top 20 to 170 depth 105
    joint F tenon P into S length 60 from south 40 to 80 from west 0 to 200
    """

  for_frame(frame_of(text))
}

fn in_units(position: Position) -> List<(Int, Int)> {
  [position.from_end, position.from_a, position.from_b].map(span => {
    (span.low / ticks_per_unit, span.high / ticks_per_unit)
  })
}

test "distances along a timber are from the tip of the tenon at its marked end" {
  sheets = sheets_with("end bottom faces south west", "end west faces top south")
  expect sheets[0].stock.up.size() == 3060 * ticks_per_unit
  expect in_units(sheets[0].tenons[0].position) == [(0, 60), (40, 80), (0, 200)]
  expect in_units(sheets[0].mortises[0].position) == [(2090, 2240), (40, 80), (95, 200)]
  expect in_units(sheets[1].tenons[0].position) == [(0, 100), (20, 170), (40, 80)]
}

test "other marks give other measurements for the same joint" {
  sheets = sheets_with("end top faces east north", "end east faces north bottom")
  expect in_units(sheets[0].tenons[0].position) == [(3000, 3060), (0, 200), (100, 140)]
  expect in_units(sheets[0].mortises[0].position) == [(820, 970), (0, 105), (100, 140)]
  expect in_units(sheets[1].tenons[0].position) == [(3000, 3100), (70, 110), (30, 180)]
}

test "the stock has its timber's faces, and ends at the longest tenon on each end" {
  text = """
    units mm
    post W at 0 0 0 size 200 200 3000 end bottom faces south west
    post E at 1200 0 0 size 200 200 3000 end bottom faces south west
    beam B at 200 10 2000 size 1000 150 200 end {each("west", "east")} faces top south
    joint W1 tenon B into W length 90 from south 10 to 40 from top 0 to 200 depth 150
    joint W2 tenon B into W length 60 from south 70 to 100 from top 0 to 200
    joint E1 tenon B into E length 30 from south 10 to 40 from top 0 to 200
    joint E2 tenon B into E length 70 from south 70 to 100 from top 0 to 200
    """

  sheets = for_frame(frame_of(text))
  east = Span { low: 110 * ticks_per_unit, high: 1270 * ticks_per_unit }
  expect sheets[2].stock == Block { ..sheets[2].timber.body, east }
  expect sheets[..2].all(sheet => sheet.stock == sheet.timber.body)
}
