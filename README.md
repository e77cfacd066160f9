# joinery

Turns a description of a timber frame into a cutting sheet for each post and beam, with every
tenon and mortise measured from that timber's own end and reference faces. It rejects a frame whose
mortises run into each other.

    stet build -o tmp/joinery
    tmp/joinery examples/bent.frame
    tmp/joinery - < examples/collision.frame

The first frame gives [these sheets](examples/bent.sheets). The second gives none, and this:

    <stdin>:7: joints J1 (line 6) and J2 collide inside post corner: their mortises overlap by 30 east-west, 30 north-south, 200 vertically

The exit code is 0 if the sheets were printed, 1 if the frame was rejected, 2 for a wrong command
line or a file that can't be read, and 3 if the sheets couldn't be written.

## Describing a frame

    units mm
    post P at 0 0 0 size 200 200 3000 end bottom faces south west
    beam B at 200 0 2000 size 3000 150 200 end west faces top south
    joint J tenon B into P length 100 from south 40 to 80 from top 0 to 200

Each line has one statement, with its words in the order shown. `#` starts a comment. `units mm` or
`units in` comes first, and the other lines may come in any order. A NAME is any one word. A SIDE
is `north`, `south`, `east`, `west`, `top` or `bottom`, as the timber stands in the building.

Lengths look like `40`, `-12.5`, `3/4` or `1-1/2`. In inches, `6"`, `8'` and `8'6-1/2"` work too.
They can have three decimal places or go down to 1/64, and can be up to 1,000,000,000.

### Timbers

    post NAME at EAST NORTH UP size EAST NORTH UP end SIDE faces SIDE SIDE
    beam NAME at EAST NORTH UP size EAST NORTH UP end SIDE faces SIDE SIDE

| Part | Meaning |
|-|-|
| `at` | The timber's corner that's farthest west, south and down, from any origin you like. |
| `size` | How far it reaches east, north and up from there, **from shoulder to shoulder**. Tenons are added for you. Timbers may touch, but not overlap. |
| `end` | The end that it's measured from, which also says which way it runs: `top` or `bottom` for a post, and a compass side for a beam. |
| `faces` | Its two reference faces, A and then B. They have to be adjacent. |

Changing `end` to the other end, or changing `faces`, changes the timber's sheet and moves nothing.

### Joints

    joint NAME tenon TIMBER into TIMBER length LENGTH from SIDE NEAR to FAR from SIDE NEAR to FAR [depth DEPTH]

| Part | Meaning |
|-|-|
| `tenon`, `into` | The timber with the tenon, and the one with the mortise. They must be at right angles, with an end of the first exactly against a face of the second. |
| `length` | How far the tenon reaches beyond its shoulder. |
| `from` | Where the tenon begins and ends, measured in from a face of **its own** timber. Give two adjacent faces, which needn't be its reference faces. |
| `depth` | The mortise's depth, to leave room beyond the tenon. It's the tenon's length if you leave it out. |

You describe only the tenon, and the mortise is worked out from it. For twin tenons, write two
joints. A mortise may go right through its timber, or be open at an end or a side. It may not reach
beyond the timber, cut right across it, cut under one of its tenons, or touch another mortise.

## Reading a sheet

This is the post's sheet from the four lines above.

    ========================================================================
    post P (sheet 1 of 2, in millimeters)
    ========================================================================
    Length      3000 overall
    Marked end  bottom
    Face A      south, 200 wide
    Face B      west, 200 wide
    Look along it from the marked end with face A up: face B is on the left.

    J: mortise in the face opposite B, for the tenon of B
      from marked end  2000  to  2200    200  long
      from face A        40  to    80     40  wide
      from face B       100  to   200    100  deep

Cut the timber to its overall length, and mark an end and faces A and B. Mind the "left" or "right",
or you'll make the timber's mirror image. Each joint then has three pairs of distances, which box in
the wood to chop out for a mortise, or to leave for a tenon. If the marked end has a tenon, measure
from its tip (the longest one's, if there are several).

## What's proved, and what's tested

Proved, for every frame that's accepted:
- Each tenon is the size and in the place that its parsed line asks for. Its mortise has the same
  cross-section, is at least as deep, and lies within its timber.
- Each timber has a sheet, with all of its tenons and mortises and no others. Its stock is big
  enough for its tenons.
- The measurements worked out for a joint's two halves line up: every point of the tenon, measured
  on its timber, is in the mortise as measured on the other, however they're turned and marked.
- No two mortises in a timber overlap or touch. The search finds every pair that does, and no other.
- The hand that's worked out for face B is the true one.
- Sheets are written at most once, and only after the whole frame has been accepted.

Only tested:
- Reading the description, reading and writing lengths exactly, and the wording and line numbers of
  mistakes, including the names in a collision's message.
- That sound frames are accepted, and that the stock is no longer than it needs to be.
- Refusing repeated names, overlapping timbers, and mortises that cut across a timber or under a
  tenon.
- Turning the measurements into text. A separate model follows the printed sheets as a carpenter
  would, for all 3,072 ways to turn and mark two joined timbers, and for random crowded joints.

Overflow and indexes are checked at run time. The program doesn't judge a frame's strength, or
whether there's an order in which it can be raised. The time that it takes grows with the square of
the frame's size, and is about a second for 10,000 timbers and 10,000 joints.
