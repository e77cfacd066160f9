# Two beams enter a post at the same height, and their tenons are too long.
units mm
post corner at 0   0   0    size 200  200  3000  end bottom faces south west
beam front  at 200 0   2000 size 3000 200  200   end west   faces top south
beam side   at 0   200 2000 size 200  3000 200   end south  faces top west
joint J1 tenon front into corner length 150 from south 40 to 80 from top 0 to 200
joint J2 tenon side  into corner length 150 from west 40 to 80  from top 0 to 200
