========================================================================
beam sill (sheet 1 of 5, in inches)
========================================================================
Length      144 overall
Marked end  west
Face A      top, 8 wide
Face B      south, 8 wide
Look along it from the marked end with face A up: face B is on the right.

left-foot: mortise in face A, for the tenon of left
  from marked end      2  to  8        6  long
  from face A          0  to  3        3  deep
  from face B      1-1/2  to  3    1-1/2  wide

right-foot: mortise in face A, for the tenon of right
  from marked end    136  to  142        6  long
  from face A          0  to    3        3  deep
  from face B      1-1/2  to    3    1-1/2  wide

========================================================================
post left (sheet 2 of 5, in inches)
========================================================================
Length      111 overall, 108 without tenons
Marked end  bottom
Face A      south, 8 wide
Face B      west, 8 wide
Look along it from the marked end with face A up: face B is on the left.

left-foot: tenon on the marked end, into sill
  from marked end      0  to  3        3  long, shoulder at 3
  from face A      1-1/2  to  3    1-1/2  across
  from face B          2  to  8        6  across

tie-left: mortise in the face opposite B, for the tenon of tie
  from marked end     87  to  97       10  long
  from face A      1-1/2  to   3    1-1/2  wide
  from face B      3-7/8  to   8    4-1/8  deep

girt-left: mortise in the face opposite A, for the tenon of girt
  from marked end     87  to  95        8  long
  from face A      3-7/8  to   8    4-1/8  deep
  from face B      1-1/2  to   3    1-1/2  wide

========================================================================
post right (sheet 3 of 5, in inches)
========================================================================
Length      111 overall, 108 without tenons
Marked end  bottom
Face A      south, 8 wide
Face B      east, 8 wide
Look along it from the marked end with face A up: face B is on the right.

right-foot: tenon on the marked end, into sill
  from marked end      0  to  3        3  long, shoulder at 3
  from face A      1-1/2  to  3    1-1/2  across
  from face B          2  to  8        6  across

tie-right: mortise in the face opposite B, for the tenon of tie
  from marked end     87  to  97       10  long
  from face A      1-1/2  to   3    1-1/2  wide
  from face B          0  to   8        8  deep
  It goes through to face B.

========================================================================
beam tie (sheet 4 of 5, in inches)
========================================================================
Length      140 overall, 128 without tenons
Marked end  west
Face A      top, 6 wide
Face B      south, 10 wide
Look along it from the marked end with face A up: face B is on the right.

tie-left: tenon on the marked end, into left
  from marked end      0  to   4        4  long, shoulder at 4
  from face A          0  to  10       10  across
  from face B      1-1/2  to   3    1-1/2  across

tie-right: tenon on the far end, into right
  from marked end    132  to  140        8  long, shoulder at 132
  from face A          0  to   10       10  across
  from face B      1-1/2  to    3    1-1/2  across

========================================================================
beam girt (sheet 5 of 5, in inches)
========================================================================
Length      124 overall, 120 without tenons
Marked end  north
Face A      top, 6 wide
Face B      west, 8 wide
Look along it from the marked end with face A up: face B is on the right.

girt-left: tenon on the far end, into left
  from marked end    120  to  124        4  long, shoulder at 120
  from face A          0  to    8        8  across
  from face B      1-1/2  to    3    1-1/2  across
