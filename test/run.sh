#!/bin/sh
# Tests the output and exit codes of the built program, $PROGRAM. It runs in an empty folder.
set -eu

# Runs a command, saves what it prints in the files out and err, and checks its exit code.
expect_exit() {
  expected_code=$1
  shift
  code=0
  "$@" > out 2> err || code=$?
  if [ "$code" != "$expected_code" ]; then
    echo "$*: expected exit code $expected_code, but got $code: $(cat err)"
    exit 1
  fi
}

expect_text() {
  grep -qF -- "$2" "$1" || { echo "expected '$2' in $1, but got: $(cat "$1")"; exit 1; }
}

cat > good.frame <<'END'
units mm
post P at 0 0 0 size 200 200 3000 end bottom faces south west
beam B at 200 0 2000 size 3000 150 200 end west faces top south
joint J tenon B into P length 100 from south 40 to 80 from top 0 to 200
END
expect_exit 0 "$PROGRAM" good.frame
expect_text out 'J: mortise in the face opposite B, for the tenon of B'
expect_text out 'J: tenon on the marked end, into P'
test ! -s err

cp good.frame bad.frame
echo 'joint K tenon B into P length 50 from south 70 to 110 from top 0 to 200' >> bad.frame
expect_exit 1 "$PROGRAM" bad.frame
expect_text err 'bad.frame:5: joints J (line 4) and K collide inside post P'
test ! -s out

expect_exit 2 "$PROGRAM" missing
expect_text err 'no such file or folder'

if [ -w /dev/full ]; then
  expect_exit 3 sh -c '"$PROGRAM" good.frame > /dev/full'
  expect_text err 'the sheets are incomplete'
fi
