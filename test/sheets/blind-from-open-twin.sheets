========================================================================
post left (sheet 1 of 2, in inches)
========================================================================
Length      108 overall
Marked end  top
Face A      east, 8 wide
Face B      south, 8 wide
Look along it from the marked end with face A up: face B is on the right.

inner: mortise in face A, for the tenon of tie
  from marked end  14  to     24       10  long
  from face A       0  to      4        4  deep
  from face B       3  to  4-1/2    1-1/2  wide
  Peg t: 1 diameter, square to face B, 6-3/4 deep from the face opposite B (5-1/4 deep once mortise outer is cut)
    center 22 from marked end, 1-1/2 from face A
  Peg u: 1 diameter, square to face B, 5-1/2 deep from face B
    center 16 from marked end, 1-1/2 from face A

outer: mortise in face A, for the tenon of tie
  from marked end     14  to  24       10  long
  from face A          0  to   4        4  deep
  from face B      6-1/2  to   8    1-1/2  wide
  It is open at the face opposite B.
  Peg t: 1 diameter, square to face B, 6-3/4 deep from the face opposite B (5-1/4 deep once mortise outer is cut)
    center 22 from marked end, 1-1/2 from face A

========================================================================
beam tie (sheet 2 of 2, in inches)
========================================================================
Length      132 overall, 128 without tenons
Marked end  west
Face A      top, 8 wide
Face B      north, 10 wide
Look along it from the marked end with face A up: face B is on the left.

inner: tenon on the marked end, into left
  from marked end      0  to   4        4  long, shoulder at 4
  from face A          0  to  10       10  across
  from face B      3-1/2  to   5    1-1/2  across
  Peg t: 1 diameter, square to face B, drawbore of 1/8 included
    center 2-5/8 from marked end, 8 from face A
  Peg u: 1 diameter, square to face B
    center 2-1/2 from marked end, 2 from face A

outer: tenon on the marked end, into left
  from marked end  0  to      4        4  long, shoulder at 4
  from face A      0  to     10       10  across
  from face B      0  to  1-1/2    1-1/2  across
  Peg t: 1 diameter, square to face B, drawbore of 1/8 included
    center 2-5/8 from marked end, 8 from face A
