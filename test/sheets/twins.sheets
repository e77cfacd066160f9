========================================================================
beam sill (sheet 1 of 2, in millimeters)
========================================================================
Length      4000 overall
Marked end  east
Face A      north, 200 wide
Face B      top, 250 wide
Look along it from the marked end with face A up: face B is on the left.

J: mortise in face B, for the tenon of P
  from marked end  2800  to  3000    200  long
  from face A       170  to   210     40  wide
  from face B         0  to   100    100  deep
  Peg a: 20 diameter, square to face A
    center 2940 from marked end, 50 from face B

K: mortise in face B, for the tenon of P
  from marked end  2800  to  3000    200  long
  from face A        40  to    80     40  wide
  from face B         0  to   120    120  deep
  Peg a: 20 diameter, square to face A
    center 2940 from marked end, 50 from face B

========================================================================
post P (sheet 2 of 2, in millimeters)
========================================================================
Length      2520 overall, 2400 without tenons
Marked end  top
Face A      east, 250 wide
Face B      south, 200 wide
Look along it from the marked end with face A up: face B is on the right.

J: tenon on the far end, into sill
  from marked end  2400  to  2500    100  long, shoulder at 2400
  from face A         0  to   200    200  across
  from face B        40  to    80     40  across
  Peg a: 20 diameter, square to face B, drawbore of 2.5 included
    center 2447.5 from marked end, 140 from face A

K: tenon on the far end, into sill
  from marked end  2400  to  2520    120  long, shoulder at 2400
  from face A         0  to   200    200  across
  from face B       170  to   210     40  across
  Peg a: 20 diameter, square to face B, drawbore of 2.5 included
    center 2447.5 from marked end, 140 from face A
