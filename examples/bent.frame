# Two posts on a sill, with a tie beam between them and a girt going off to the north.
units in

#              corner          east, north, up
beam sill   at 0   0 -8   size 12' 8   8    end west    faces top south
post left   at 0   0 0    size 8   8   9'   end bottom  faces south west
post right  at 136 0 0    size 8   8   9'   end bottom  faces south east
beam tie    at 8   0 7'   size 128 6   10   end west    faces top south
beam girt   at 0   8 7'   size 6   10' 8    end north   faces top west

joint left-foot   tenon left  into sill   length 3  from south 1-1/2 to 3  from west 2 to 8
joint right-foot  tenon right into sill   length 3  from south 1-1/2 to 3  from east 2 to 8
joint tie-left    tenon tie   into left   length 4  from south 1-1/2 to 3  from top 0 to 10  depth 4-1/8
joint tie-right   tenon tie   into right  length 8  from south 1-1/2 to 3  from top 0 to 10
joint girt-left   tenon girt  into left   length 4  from west 1-1/2 to 3   from top 0 to 8   depth 4-1/8
