# joinery

joinery is a command for people who build timber frames. You describe a frame's posts, beams, joints
and pegs in a text file, and it prints a cutting sheet for each timber. A sheet gives every cut and
hole in that timber's own measurements, so that pieces that are cut apart will fit together. If the
file has a mistake, or two cuts would run into each other, it tells you where, and prints no sheets.

## The words that it uses

- A **timber** is a post, which stands upright, or a beam, which lies level.
- A **tenon** is a tongue that's cut on the end of one timber. Its free end is its **tip**. Two of
  them that go side by side into the same timber are **twins**.
- A **mortise** is the pocket in another timber that a tenon fits into. The two make a **joint**. A
  mortise is **open** at a side if it has no wall there.
- A **shoulder** is the step that's left around the base of a tenon. It bears against the face of
  the mortised timber.
- A **cheek** is the wall of wood on either side of a mortise.
- A **peg** is a wooden pin that's driven through the cheeks and the tenon, to lock the joint. A
  **blind** peg's hole stops inside the timber, so that it shows on only one face.
- A **drawbore** is a small offset between a peg's two holes. The tenon's hole is bored a little
  nearer the shoulder, so that driving the peg pulls the joint tight.
- A carpenter measures everything from one **marked end** of a timber, and from two adjacent sides.
  Those are its **reference faces**, A and B.

## Getting your sheets

Build the program, and give it a frame's file. Run these from the top of this project:

    stet build -o tmp/joinery
    tmp/joinery examples/pegged.frame

That file describes one joint, with two pegs:

    # A beam is tenoned into a post, and held by a drawbored peg and a blind one.
    units mm
    post P at 0 0 0 size 200 200 3000 end bottom faces south west
    beam B at 200 0 2000 size 3000 150 200 end west faces top south
    joint J tenon B into P length 100 from south 40 to 80 from top 0 to 200
    peg a in J diameter 25 from shoulder 40 from top 50 drawbore 3
    peg b in J diameter 25 from shoulder 40 from bottom 50 blind 185 from north

It gives these two sheets:

    ========================================================================
    post P (sheet 1 of 2, in millimeters)
    ========================================================================
    Length      3000 overall
    Marked end  bottom
    Face A      south, 200 wide
    Face B      west, 200 wide
    Look along it from the marked end with face A up: face B is on the left.

    J: mortise in the face opposite B, for the tenon of B
      from marked end  2000  to  2200    200  long
      from face A        40  to    80     40  wide
      from face B       100  to   200    100  deep
      Peg a: 25 diameter, square to face A
        center 2150 from marked end, 160 from face B
      Peg b: 25 diameter, square to face A, 185 deep from the face opposite A
        center 2050 from marked end, 160 from face B

    ========================================================================
    beam B (sheet 2 of 2, in millimeters)
    ========================================================================
    Length      3100 overall, 3000 without tenons
    Marked end  west
    Face A      top, 150 wide
    Face B      south, 200 wide
    Look along it from the marked end with face A up: face B is on the right.

    J: tenon on the marked end, into P
      from marked end   0  to  100    100  long, shoulder at 100
      from face A       0  to  200    200  across
      from face B      40  to   80     40  across
      Peg a: 25 diameter, square to face B, drawbore of 3 included
        center 63 from marked end, 50 from face A
      Peg b: 25 diameter, square to face B
        center 60 from marked end, 150 from face A

There's also [a larger frame in inches](examples/bent.frame), with
[its sheets](examples/bent.sheets). To read a frame from standard input, give `-` as the file:

    tmp/joinery - < examples/collision.frame

Two of that frame's mortises collide, so it gets this message and no sheets:

    <stdin>:7: joints J1 (line 6) and J2 collide inside post corner: their mortises overlap by 30 east-west, 30 north-south, 200 vertically

The exit code is 0 if the sheets were printed, 1 if the frame was rejected, 2 for a wrong command
line or a file that can't be read, and 3 if the sheets couldn't be written.

## Describing a frame

Each line has one statement, with its words in the order shown. `#` starts a comment. `units mm` or
`units in` comes first, and the other lines may come in any order. A NAME is any one word. A SIDE
is `north`, `south`, `east`, `west`, `top` or `bottom`, as the timber stands in the building.
A NUL, which a crash can leave in a file, is a mistake even in a comment.

Lengths look like `40`, `-12.5`, `3/4` or `1-1/2`. In inches, `6"`, `8'` and `8'6-1/2"` work too.
They can have three decimal places or go down to 1/64, and can be up to 1,000,000,000. Inches that
follow feet must be less than 12, so `8'66` is a mistake, though `66"` isn't.

### Timbers

    post NAME at EAST NORTH UP size EAST NORTH UP end SIDE faces SIDE SIDE
    beam NAME at EAST NORTH UP size EAST NORTH UP end SIDE faces SIDE SIDE

| Part | Meaning |
|-|-|
| `at` | The timber's corner that's farthest west, south and down, from any origin you like. |
| `size` | How far it reaches east, north and up from there, **from shoulder to shoulder**. Tenons are added for you. Timbers may touch, but not overlap. |
| `end` | The end that it's measured from, which also says which way it runs: `top` or `bottom` for a post, and a compass side for a beam. |
| `faces` | Its two reference faces, A and then B. They have to be adjacent. |

Changing `end` to the other end, or changing `faces`, changes the timber's sheet and moves nothing.

A timber's overall length, with its tenons, must be at least the width of its wider face. That
catches a wrong `end`:

    beam sill is 200 long but 4000 wide: check its end and size

### Joints

    joint NAME tenon TIMBER into TIMBER length LENGTH from SIDE NEAR to FAR from SIDE NEAR to FAR [depth DEPTH]

| Part | Meaning |
|-|-|
| `tenon`, `into` | The timber with the tenon, and the one with the mortise. They must be at right angles, with an end of the first exactly against a face of the second. |
| `length` | How far the tenon reaches beyond its shoulder. |
| `from` | Where the tenon begins and ends, measured in from a face of **its own** timber. Give two adjacent faces, which needn't be its reference faces. |
| `depth` | The mortise's depth, to leave room beyond the tenon. It's the tenon's length if you leave it out, and can't be less. |

You describe only the tenon, and the mortise is worked out from it. For twin tenons, write two
joints. A mortise may go right through its timber, or be open at an end or a side. It may not reach
beyond the timber, cut right across it, split it in two from end to end, cut under one of its
tenons, or touch another mortise.

### Pegs

    peg NAME in JOINT diameter DIAMETER from shoulder DISTANCE from SIDE DISTANCE [drawbore DRAWBORE] [blind DEPTH from SIDE]

| Part | Meaning |
|-|-|
| `in` | Its joint, which may have several. A peg runs at right angles to both timbers, right through the mortised one unless it's blind. |
| `diameter` | More than 0. |
| `from shoulder` | How far its center is beyond the tenon's shoulder. |
| `from SIDE` | How far its center is in from a face of the tenon's **own** timber. SIDE must point along the mortised timber: `top` or `bottom` for a beam into a post. |
| `drawbore` | How much nearer the shoulder the tenon's hole is than the mortise's, to pull the joint tight. It's 0 if you leave it out, and must be at least 0 and less than half the diameter. |
| `blind` | The **mortised** timber's hole is bored in from its face SIDE, and stops at DEPTH. SIDE must be one of the two faces that the peg is square to. DEPTH must be more than 0, and less than the timber's thickness from that face. |

For every check, a peg takes up the smallest box that holds both of its holes, right through the
mortised timber, or as far as a blind hole goes. It *fits* a tenon if, looking along the peg, that
box is inside the tenon and touches neither its shoulder, its tip nor its edges. A peg must fit its
own joint's tenon, and that mortise needs at least one cheek to peg through.

A drawbore needs something to pull against, so one above 0 is refused when both of these are so:
- Its own joint's tenon fills the whole area where the two timbers touch, and leaves no shoulder.
- The tip doesn't bear either, since the mortise is deeper than the tenon, or goes through.

Twin tenons share pegs: a peg *holds* its own joint, and every other joint between the same two
timbers whose tenon it fits. Within one timber, it may not overlap or touch another peg, or the
mortise of a joint that it doesn't hold:

    peg t of joint T runs into the mortise of joint G (line 6) inside post left
    pegs t (line 7) and g collide inside post left

A blind peg is clear of whatever lies beyond its depth, so two that would cross in a corner post can
stop short of each other. Touching is still a collision. The tenon's hole is always bored right
through, and a blind peg has to pass right through every tenon that it holds:
- A blind hole must get past its own tenon, into wood beyond. Any way past is enough. So a peg can't
  be blind if its own mortise is open at the far side.
- A blind peg holds a twin tenon only if it gets past that too. If it reaches the twin's mortise and
  doesn't, it runs into it. A twin that it doesn't reach gets no hole.

## Reading a sheet

Cut the timber to its overall length, and mark an end and faces A and B. Mind the "left" or "right",
or you'll make the timber's mirror image. Each joint then has three pairs of distances, which box in
the wood to chop out for a mortise, or to leave for a tenon. If the marked end has a tenon, measure
from its tip (the longest one's, if there are several), and not from its shoulder.

A joint's entry ends with two lines for each peg that holds it, in the order of the file.
Hold the drill square to the face that's named, and bore at the center as it's given. The tenon's
center has already been moved by the drawbore. A peg through twin tenons is listed under both.

In a mortise's entry, a blind hole also has its depth, and the face to bore it from:

      Peg b: 25 diameter, square to face A, 185 deep from the face opposite A

That's from the uncut face. If a mortise that the peg holds is open there, the entry also names that
mortise, and gives the depth that's left to bore if you chop it first:

      Peg a: 25 diameter, square to face A, 150 deep from face A (70 deep once mortise J is cut)

It reads the same under every mortise that lists the peg.

## Limits

All of these get sheets with no warning, so look out for them yourself.

**Strength isn't judged.** Any wood is enough, even 0.001 mm:
- A wall between two mortises, or the wood around a peg, can be that thin. A blind peg need only get
  that far past its tenon.
- A tenon can stand on a sliver that's left above another joint's mortise.

**Raising the frame isn't judged.**
- Four beams can each be tenoned into the next, though no one of them could go in last.
- A peg may have no way in, since another timber can cover its hole, even a blind hole's only
  opening.

**Some cuts aren't checked against each other.**
- A shoulder is judged from the two timbers' sizes, even if another joint's mortise chops it away. A
  drawbore there may then have nothing to pull against.
- A mortise may take off a whole face, if one piece of timber is left. If that's a reference face,
  the timber's other cuts are still measured from the face that's gone, so lay them out first.
- Pegs are compared only within one mortised timber, and stop at its faces. If a beam has two tenons
  that touch, and go into two posts that stand side by side, their peg holes can overlap.

**Some slips in the file can't be seen.**
- A blind peg that stops short of a twin tenon's mortise leaves that tenon with no hole, even if its
  depth was a slip.
- A file needn't say where it ends. One that's cut short gets sheets if what's left makes sense,
  even if its last `200` has become `20`, or its last peg has lost its `blind`.
- Names that only look alike are different. An invisible character, or another encoding of an
  accent, can give two sheets with what looks like one name.

## Time and memory

The time that it takes grows with the square of the frame's size, and is a second or two for 10,000
timbers and 10,000 joints, or about five with 10,000 pegs as well. Each pair that collides gets a
message, so 3,000 joints in the same spot give 4.5 million messages, and take 1.5 GB of memory. The
same number of pegs in one spot give as many messages, and take 0.8 GB.

## What's proved, and what's tested

What's proved holds for every file, while a test tries only some. `stet prove --thorough` checks the
proofs, and `stet test --thorough --scripts` runs the tests. To read the claims, start from
`is_schedule_for` in src/main.stet, which leads from the file's lines to the text that's printed.

### Proved, when you get sheets

**Your file was read as you wrote it.** The frame has just the timbers, joints and pegs that its
lines give, and no length is rounded as it's read or printed. No line has a NUL in it, and no length
has 12 or more inches after its feet.

**The frame keeps the rules under "Describing a frame".**
- No two things of one kind share a name. No timbers overlap, and none is wider than it's long.
- Each joint and peg is the one that you asked for. No mortise touches another in its timber or cuts
  under a tenon, and no mortise by itself leaves its timber in two pieces.
- Within a mortised timber, no peg touches another, or a mortise that it doesn't hold. No two holes
  through one joint's tenon meet.
- A drawbore has wood to pull against, if only its own joint's mortise is cut.

**The pieces line up,** however the timbers are turned and marked.
- Every point of a tenon, as its sheet gives it, is in the mortise of the same name on the other.
- Both halves of a joint have a hole for each peg that holds it, and for no other. The two holes
  differ in place only by the drawbore, which puts the tenon's nearer its shoulder.
- A blind hole starts in the face that you named, and ends at the depth that you asked for, whether
  you bore or chop first. It gets past each tenon that it's listed for, and the center of its floor
  is clear of every mortise and short of the opposite face. No other hole is given a depth.

**The sheets are complete.**
- Each timber has one sheet, which names the units that you gave. It has the timber's marks, its
  widths, the true hand of face B, and an overall length that's just enough for its tenons.
- A sheet has one entry for each of its timber's tenons and mortises, and no others. An entry names
  its joint, its side and its mate, and ends with its holes. Its three pairs of distances are proved
  right up to the last step, which sets them in columns.
- The sheets are written once, all together, and the exit code is 0 just when that succeeded.

### Proved, about mistakes

**A sound frame is accepted,** once its lines have been read without a mistake.

**Mistakes are reported.** Each one that's found is printed with its line, the exit code is 1, and
there are no sheets. They're looked for in this order, so mending some may bring others to light.
1. Every line that has a NUL, or isn't a statement in either mm or inches, is reported.
2. If names are repeated, timbers overlap, a joint can't be made or a peg can't be placed, at least
   one line is blamed, and only lines that have such a fault.
3. Every collision of mortises or pegs is reported with both names, and every timber that's too wide
   with its own. No collision, undercut or wide timber is reported that isn't there.

### Only tested

- **Reading.** Tests show that a well-written line is accepted, and isn't blamed for a wrong one
  above it. The proofs would let the parser refuse too much. Tests also cover the command line,
  opening the file, splitting it into lines, and refusing other stray characters, line breaks in
  comments, feet in a file of mm, and units that are given out of turn.
- **The rest of a sheet.** That's the columns, the length without tenons, a tenon's shoulder, the
  words "long", "wide" and "deep", where a mortise breaks out, the order of things, when inches are
  written as fractions, and that nothing else is on the page.
- **Messages.** That's their wording and amounts, which of a peg's faults is named, and that no
  collision or wide timber is listed twice. It's also that every undercut, repeated name, overlap,
  impossible joint and misplaced peg is listed when there are several.
- **That it doesn't crash.** Overflow, indexes and a few assumptions are checked as the program
  runs, and the proofs are about runs that don't stop at such a check. Tests on damaged files and
  the largest lengths find none that does.

Three models follow the printed sheets as a carpenter would, with none of the program's geometry.
src/workshop.tests follows a joint for all 3,072 ways to turn and mark its timbers, and also tries
random crowded joints. src/peg_workshop.tests does the same for pegs, and tries blind ones too.
src/boring.tests bores every depth through every row of mortises across a small timber.

### Neither proved nor tested

Nothing checks that a timber stays in one piece with all of its mortises and peg holes cut. It
should, since mortises don't touch and each hole has wood all round it.
