========================================================================
post P (sheet 1 of 3, in millimeters)
========================================================================
Length      2300 overall, 2200 without tenons
Marked end  bottom
Face A      south, 200 wide
Face B      west, 200 wide
Look along it from the marked end with face A up: face B is on the left.

J: mortise in the face opposite B, for the tenon of B
  from marked end  2000  to  2200    200  long
  from face A         0  to   100    100  wide
  from face B         0  to   200    200  deep
  It is open at the far end.
  It is open at face A.
  It goes through to face B.

K: tenon on the far end, into T
  from marked end  2200  to  2300    100  long, shoulder at 2200
  from face A       100  to   200    100  across
  from face B         0  to   200    200  across
  Peg a: 25 diameter, square to face A, drawbore of 3 included
    center 2237 from marked end, 100 from face B

========================================================================
beam B (sheet 2 of 3, in millimeters)
========================================================================
Length      3200 overall, 3000 without tenons
Marked end  west
Face A      top, 200 wide
Face B      south, 200 wide
Look along it from the marked end with face A up: face B is on the right.

J: tenon on the marked end, into P
  from marked end  0  to  200    200  long, shoulder at 200
  from face A      0  to  200    200  across
  from face B      0  to  100    100  across

========================================================================
beam T (sheet 3 of 3, in millimeters)
========================================================================
Length      3000 overall
Marked end  west
Face A      top, 200 wide
Face B      south, 200 wide
Look along it from the marked end with face A up: face B is on the right.

K: mortise in the face opposite A, for the tenon of P
  from marked end  500  to  700    200  long
  from face A       90  to  200    110  deep
  from face B      100  to  200    100  wide
  It is open at the face opposite B.
  Peg a: 25 diameter, square to face B
    center 600 from marked end, 160 from face A
