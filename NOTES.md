# Notes

## Rules that must always hold
1. If I cut and bore both halves of a joint as their sheets say, they line up, however either timber
   is turned and whichever end and faces I marked. A peg's holes differ only by the drawbore, which
   always pulls the joint tight.
2. Every timber has a sheet, and every joint is on two of them: once as a tenon, and once as a
   mortise. A sheet's stock has my timber's cross-section, and is just long enough for its tenons.
3. I never get sheets for a frame in which two mortises run into each other, or a peg runs into
   another peg or a mortise that it doesn't hold. I'm told both names. Mortises with wood between
   them aren't called a collision.
4. A mistake in my file is reported with its line, and then I get no sheets at all. A NUL anywhere
   is such a mistake, and so is a length with 12 or more inches after its feet.
5. No measurement is ever rounded.
6. A sheet can't be followed correctly and give me the mirror image of the timber.
7. A frame with nothing wrong in it gets its sheets.
8. A timber that's cut as its sheet says is still one piece.
9. I never get a sheet whose overall length is less than either of its widths.
10. Every sheet names the units that my file gave.
11. A blind hole bored as its sheet says starts in the face that I named, ends at the depth that I
    asked for, and never breaks out of the opposite face. That's so however the timber is turned and
    marked, and whether I bore or chop first.
12. A blind peg passes right through every tenon that it holds, into wood beyond.

## Other rules that a user would notice
- Names are case-sensitive. No two timbers may share one, and nor may two joints or two pegs, but
  things of different kinds may.
- Mistakes are found in four rounds: each line by itself, repeated names, how timbers, joints and
  pegs fit, and last collisions of mortises and pegs together with timbers that are wider than
  they're long. Only the first round that finds any is reported, in the order of the lines.
- A first statement that's wrong or can't be read may have been the units, so the next one isn't
  blamed for the missing units. A refused line with only a comment counts as such a statement.
- A file's first `units` line is never blamed for its place, and later lines are read in its units,
  even if its comment is refused. Any other `units` line is a mistake. Where the units aren't known,
  a length may be written in any way that inches allow.
- A collision is reported once for each pair: on the later line for two joints or two pegs, and on
  the peg's line for a peg and a mortise. On one line, mortises come before pegs.
- A timber that's too wide is reported once, on its own line. One that overlaps several earlier ones
  is reported with the first of them.
- Mortises that touch collide, in beams as in posts, even if it's only along an edge or at a corner.
- A peg that can't be placed gets one message, for the first of these. It gets none if its joint
  exists but can't be made.
  1. Its joint doesn't exist, its SIDE points the wrong way, its mortise is open on both sides, or
     it doesn't fit its tenon.
  2. Its blind hole starts in a face that it isn't square to, is as deep as the timber is thick, has
     a mortise that's open at the far side, or doesn't get past the tenon.
  3. Its drawbore has nothing to pull against.
- A blind hole's depth of 0 or less is a mistake in the line by itself. A peg's distance of 0 or
  less isn't, but that peg doesn't fit.
- Half a peg's diameter is exact, even where that's finer than a length can be written.
- A length is accepted if it's a whole number of 8000ths of a unit, and refused if it isn't.
- A fraction must be less than 1, since `11/2` is most likely a slip for `1-1/2`.
- Inches after feet are compared with 12 only once they can be read, so `8'12-1/3` is "too fine".
- Sheets give inches without feet, as fractions down to 1/64 where that's exact, or else as
  decimals.
- Sheets come in the order of the file, and cuts in order from the marked end. A timber with no
  joints gets a sheet, but a file with no timbers is a mistake.
- The file is UTF-8 outside its comments, and lines end with LF or CR LF. A comment can't hold any
  other kind of line break, such as U+2028, since it would hide what looks like the next line.
