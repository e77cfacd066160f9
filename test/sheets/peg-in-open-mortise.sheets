========================================================================
beam plate (sheet 1 of 2, in inches)
========================================================================
Length      144 overall
Marked end  east
Face A      bottom, 8 wide
Face B      north, 8 wide
Look along it from the marked end with face A up: face B is on the left.

J: mortise in the face opposite B, for the tenon of joist
  from marked end  102  to  108    6  long
  from face A        6  to    8    2  wide
  from face B        0  to    8    8  deep
  It is open at the face opposite A.
  It goes through to face B.
  Peg J: 3/4 diameter, square to face A
    center 104-1/2 from marked end, 6-1/2 from face B

========================================================================
beam joist (sheet 2 of 2, in inches)
========================================================================
Length      128 overall, 120 without tenons
Marked end  south
Face A      west, 6 wide
Face B      top, 6 wide
Look along it from the marked end with face A up: face B is on the right.

J: tenon on the far end, into plate
  from marked end  120  to  128    8  long, shoulder at 120
  from face A        0  to    6    6  across
  from face B        0  to    2    2  across
  Peg J: 3/4 diameter, square to face B, drawbore of 1/16 included
    center 121-7/16 from marked end, 3-1/2 from face A
