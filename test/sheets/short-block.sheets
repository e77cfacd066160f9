========================================================================
post P (sheet 1 of 3, in millimeters)
========================================================================
Length      3000 overall
Marked end  bottom
Face A      south, 200 wide
Face B      west, 200 wide
Look along it from the marked end with face A up: face B is on the left.

L: mortise in the face opposite B, for the tenon of block
  from marked end  1000  to  1250    250  long
  from face A        40  to    80     40  wide
  from face B       125  to   200     75  deep

========================================================================
post Q (sheet 2 of 3, in millimeters)
========================================================================
Length      3000 overall
Marked end  bottom
Face A      south, 200 wide
Face B      east, 200 wide
Look along it from the marked end with face A up: face B is on the right.

R: mortise in the face opposite B, for the tenon of block
  from marked end  1000  to  1250    250  long
  from face A        40  to    80     40  wide
  from face B       120  to   200     80  deep

========================================================================
beam block (sheet 3 of 3, in millimeters)
========================================================================
Length      250 overall, 100 without tenons
Marked end  west
Face A      top, 150 wide
Face B      south, 250 wide
Look along it from the marked end with face A up: face B is on the right.

L: tenon on the marked end, into P
  from marked end   0  to   75     75  long, shoulder at 75
  from face A       0  to  250    250  across
  from face B      40  to   80     40  across

R: tenon on the far end, into Q
  from marked end  175  to  250     75  long, shoulder at 175
  from face A        0  to  250    250  across
  from face B       40  to   80     40  across
