# A beam is tenoned into a post, and held by a drawbored peg and a blind one.
units mm
post P at 0 0 0 size 200 200 3000 end bottom faces south west
beam B at 200 0 2000 size 3000 150 200 end west faces top south
joint J tenon B into P length 100 from south 40 to 80 from top 0 to 200
peg a in J diameter 25 from shoulder 40 from top 50 drawbore 3
peg b in J diameter 25 from shoulder 40 from bottom 50 blind 185 from north
