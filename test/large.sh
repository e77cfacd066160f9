#!/bin/sh
# Runs $PROGRAM on a frame far larger than any real one: a row of 5,001 posts, 5,000 beams,
# 10,000 joints and, at the end, 10,000 pegs, right through or blind.
set -eu

awk 'BEGIN {
  print "units mm"
  for (i = 0; i <= 5000; i++)
    print "post P" i " at " i * 3000 " 0 0 size 200 200 3000 end bottom faces south west"
  for (i = 0; i < 5000; i++) {
    print "beam B" i " at " i * 3000 + 200 " 0 2000 size 2800 150 200 end west faces top south"
    tenon = " length 90 from south 40 to 80 from top 0 to 200"
    print "joint W" i " tenon B" i " into P" i tenon
    print "joint E" i " tenon B" i " into P" i + 1 tenon
  }
}' > row.frame

"$PROGRAM" row.frame > out
test "$(grep -c '(sheet ' out)" = 10001
test "$(grep -c ': tenon on ' out)" = 10000
test "$(grep -c ': mortise in ' out)" = 10000

cp row.frame pegged.frame

# One collision, on the last line, is enough to stop every sheet.
echo 'joint last tenon B0 into P0 length 90 from south 70 to 110 from top 0 to 200' >> row.frame
code=0
"$PROGRAM" row.frame > out 2> err || code=$?
test "$code" = 1
test ! -s out
test "$(wc -l < err)" -eq 1
grep -qF 'row.frame:20003: joints W0 (line 5004) and last collide inside post P0' err

awk 'BEGIN {
  for (i = 0; i < 5000; i++) {
    print "peg W" i " in W" i " diameter 25 from shoulder 40 from top 50 drawbore 3"
    print "peg E" i " in E" i " diameter 25 from shoulder 40 from top 50"
  }
}' >> pegged.frame

"$PROGRAM" pegged.frame > out
test "$(grep -c '^  Peg ' out)" = 20000
test "$(grep -c 'drawbore of 3 included' out)" = 5000

sed '/^peg /s/$/ blind 170 from north/' pegged.frame > blind.frame
"$PROGRAM" blind.frame > blind.out
test "$(grep -c ', 170 deep from the face opposite A$' blind.out)" = 10000
sed 's/, 170 deep from the face opposite A$//' blind.out | cmp - out

sed 's/south 40 to 80/south 0 to 80/; s/from north$/from south/' blind.frame > open.frame
"$PROGRAM" open.frame > open.out
test "$(grep -c ', 170 deep from face A (90 deep once mortise [WE][0-9]* is cut)$' open.out)" = 10000

echo 'peg last in W0 diameter 25 from shoulder 40 from top 75' >> pegged.frame
code=0
"$PROGRAM" pegged.frame > out 2> err || code=$?
test "$code" = 1
test ! -s out
test "$(cat err)" = 'pegged.frame:30003: pegs W0 (line 20003) and last collide inside post P0'
