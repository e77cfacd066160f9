# Notes

## Open questions about the spec
- **Do two mortises that just touch "run into each other"?** Taken as yes. With no wood between
  them they are one hole, so the frame is rejected. Any wall at all, however thin, is accepted,
  since the spec gives no least thickness.
- **The spec only speaks of collisions inside a post.** They would spoil a beam just as much, so
  they are rejected in every timber.
- **Is the end that's measured from a tenon's tip or its shoulder?** Taken as the tip, since that's
  where a tape hooks on once the timber is cut to length.
- **May a tenon stick out of the far side of its mate?** Taken as no. It may end flush.
- **Should a collision be named while the file has other mistakes?** Taken as no, since a slip
  elsewhere could be its cause. The frame is still rejected, and it's named once they're mended.
- **May a timber be wider than it's long?** Taken as yes. So a sill that runs east but is given
  `end south` gets a sheet that says 200 long and 4000 wide. Refusing that would catch the slip,
  but would refuse short blocks too.
- **May a mortise take off a whole face?** Taken as yes, if one piece is left, even when that's a
  reference face. The sheet only says where the mortise is open.
- **Is `8'13` a slip?** It's taken as 109 inches. Inches after feet could have to be below 12.
- **Are names that only look alike the same?** Taken as no, so an invisible character or another
  encoding of an accent gives two sheets with what looks like one name.
- **Should a file have to say where it ends?** Taken as no, so one that's cut short gets sheets if
  what's left makes sense, even if its last `200` has become `20`.
- **Must there be an order in which the frame can be raised?** Taken as no. Four beams that are each
  tenoned into the next get sheets, though no one of them can go in last.

## Rules that must always hold
1. If I cut both halves of a joint as their sheets say, they line up, however either timber is
   turned and whichever end and faces I marked.
2. Every timber has a sheet, and every joint is on two of them: once as a tenon, and once as a
   mortise. A sheet's stock has my timber's cross-section, and is just long enough for its tenons.
3. I never get sheets for a frame in which two mortises run into each other, and I'm told both
   joints' names. Mortises with wood between them aren't called a collision.
4. A mistake in my file is reported with its line, and then I get no sheets at all.
5. No measurement is ever rounded.
6. A sheet can't be followed correctly and give me the mirror image of the timber.
7. A frame with nothing wrong in it gets its sheets.
8. A timber that's cut as its sheet says is still one piece.

## Other rules that a user would notice
- Names are case-sensitive. No two timbers may share one, and nor may two joints, but a joint may
  have a timber's name.
- Mistakes are found in four rounds: each line by itself, repeated names, how timbers and joints
  fit, and collisions. Only the first round that finds any is reported, in the order of the lines.
- A first statement that's wrong or can't be read is taken to be the units line, so the next one
  isn't blamed for the missing units.
- A collision is reported on the later joint's line, once for each pair. A timber that overlaps
  several earlier ones is reported with the first of them.
- Mortises that touch only along an edge or at a corner collide too.
- A length is accepted if it's a whole number of 8000ths of a unit, and refused if it isn't.
- A fraction must be less than 1, since `11/2` is most likely a slip for `1-1/2`.
- Sheets give inches without feet, as fractions down to 1/64 where that's exact, or else as decimals.
- Sheets come in the order of the file, and cuts in order from the marked end. A timber with no
  joints gets a sheet, but a file with no timbers is a mistake.
- The file is UTF-8 outside its comments, and lines end with LF or CR LF. A comment can't hold any
  other kind of line break, such as U+2028, since it would hide what looks like the next line.
