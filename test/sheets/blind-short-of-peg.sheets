========================================================================
post left (sheet 1 of 3, in inches)
========================================================================
Length      108 overall
Marked end  top
Face A      south, 8 wide
Face B      east, 8 wide
Look along it from the marked end with face A up: face B is on the left.

T: mortise in face B, for the tenon of tie
  from marked end     14  to  24       10  long
  from face A      1-1/2  to   3    1-1/2  wide
  from face B          0  to   4        4  deep
  Peg t: 1 diameter, square to face A, 6 deep from face A
    center 22 from marked end, 1-1/2 from face B

G: mortise in the face opposite A, for the tenon of girt
  from marked end  16  to     24        8  long
  from face A       4  to      8        4  deep
  from face B       5  to  6-1/2    1-1/2  wide
  Peg g: 1 diameter, square to face B, 5-1/2 deep from the face opposite B
    center 22 from marked end, 6-1/2 from face A

========================================================================
beam tie (sheet 2 of 3, in inches)
========================================================================
Length      132 overall, 128 without tenons
Marked end  west
Face A      top, 6 wide
Face B      south, 10 wide
Look along it from the marked end with face A up: face B is on the right.

T: tenon on the marked end, into left
  from marked end      0  to   4        4  long, shoulder at 4
  from face A          0  to  10       10  across
  from face B      1-1/2  to   3    1-1/2  across
  Peg t: 1 diameter, square to face B, drawbore of 1/8 included
    center 2-5/8 from marked end, 8 from face A

========================================================================
beam girt (sheet 3 of 3, in inches)
========================================================================
Length      124 overall, 120 without tenons
Marked end  north
Face A      top, 6 wide
Face B      west, 8 wide
Look along it from the marked end with face A up: face B is on the right.

G: tenon on the far end, into left
  from marked end    120  to  124        4  long, shoulder at 120
  from face A          0  to    8        8  across
  from face B      1-1/2  to    3    1-1/2  across
  Peg g: 1 diameter, square to face B
    center 121-1/2 from marked end, 6 from face A
