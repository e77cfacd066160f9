========================================================================
post P (sheet 1 of 1, in inches)
========================================================================
Length      107-63/64 overall
Marked end  bottom
Face A      south, 8 wide
Face B      west, 8 wide
Look along it from the marked end with face A up: face B is on the left.

No joints.
