========================================================================
post P (sheet 1 of 2, in millimeters)
========================================================================
Length      3000 overall
Marked end  bottom
Face A      south, 200 wide
Face B      west, 200 wide
Look along it from the marked end with face A up: face B is on the left.

J: mortise in the face opposite B, for the tenon of B
  from marked end  2000  to  2200    200  long
  from face A        40  to    80     40  wide
  from face B       100  to   200    100  deep
  Peg a: 25 diameter, square to face A
    center 2150 from marked end, 160 from face B
  Peg b: 25 diameter, square to face A, 185 deep from the face opposite A
    center 2050 from marked end, 160 from face B

========================================================================
beam B (sheet 2 of 2, in millimeters)
========================================================================
Length      3100 overall, 3000 without tenons
Marked end  west
Face A      top, 150 wide
Face B      south, 200 wide
Look along it from the marked end with face A up: face B is on the right.

J: tenon on the marked end, into P
  from marked end   0  to  100    100  long, shoulder at 100
  from face A       0  to  200    200  across
  from face B      40  to   80     40  across
  Peg a: 25 diameter, square to face B, drawbore of 3 included
    center 63 from marked end, 50 from face A
  Peg b: 25 diameter, square to face B
    center 60 from marked end, 150 from face A
