import ./samples { sheets_of }

// The beam is flush with the top of the post, and its mortise stops an inch short of that.
const top_beam = """
  units in
  post P at 0 0 0 size 8 7 9' end bottom faces south west
  beam B at 8 0 8'4 size 10' 6 8 end east faces top south
  joint J tenon B into P length 4 from south 1-1/2 to 3 from top 1 to 8 depth 4-1/8
  """

test "the sheets for a post and a beam" {
  expect sheets_of(top_beam) == """
    ========================================================================
    post P (sheet 1 of 2, in inches)
    ========================================================================
    Length      108 overall
    Marked end  bottom
    Face A      south, 8 wide
    Face B      west, 7 wide
    Look along it from the marked end with face A up: face B is on the left.

    J: mortise in the face opposite B, for the tenon of B
      from marked end    100  to  107        7  long
      from face A      1-1/2  to    3    1-1/2  wide
      from face B      3-7/8  to    8    4-1/8  deep

    ========================================================================
    beam B (sheet 2 of 2, in inches)
    ========================================================================
    Length      124 overall, 120 without tenons
    Marked end  east
    Face A      top, 6 wide
    Face B      south, 8 wide
    Look along it from the marked end with face A up: face B is on the left.

    J: tenon on the far end, into P
      from marked end    120  to  124        4  long, shoulder at 120
      from face A          1  to    8        7  across
      from face B      1-1/2  to    3    1-1/2  across

    """
}

test "a tenon on the marked end has its shoulder beyond it" {
  text = sheets_of(top_beam.replace("end east", "end west"))
  expect text.contains("J: tenon on the marked end, into P\n")
  expect text.contains("4  long, shoulder at 4\n")
}

test "a mortise that breaks out of another side says so" {
  expect sheets_of(top_beam.replace("4-1/8", "8"))
    .contains("8  deep\n  It goes through to face B.\n\n")
  expect sheets_of(top_beam.replace("top 1", "top 0"))
    .contains("deep\n  It is open at the far end.\n\n")
  expect sheets_of(top_beam.replace("1-1/2", "0")).contains("deep\n  It is open at face A.\n\n")
}

test "cuts are listed in order from the marked end" {
  lower = """
    beam L at 8 0 12 size 10' 6 8 end east faces top south
    joint K tenon L into P length 4 from south 1 to 3 from top 1 to 8
    """

  from_bottom = sheets_of("{top_beam}\n{lower}")
  from_top = sheets_of("{top_beam.replace("end bottom", "end top")}\n{lower}")
  expect from_bottom.cut_text("J: mortise").0.contains("K: mortise")
  expect from_top.cut_text("K: mortise").0.contains("J: mortise")
}

test "a timber with no joints still has a sheet" {
  expect sheets_of(top_beam.lines()[..2].join("\n")).ends_with("left.\n\nNo joints.\n")
}

test "a mortise is open at a shoulder, though the stock goes on to a tenon's tip" {
  text = sheets_of(
    top_beam.replace("top 1", "top 0") + "\n" + """
      beam T at -20 0 9' size 40 7 8 end west faces top south
      joint K tenon P into T length 3 from south 4 to 6 from west 0 to 8
      """
  )

  expect text.contains("Length      111 overall, 108 without tenons\n")
  expect text.contains("deep\n  It is open at the far end.\n\nK: tenon on the far end, into T\n")
}
