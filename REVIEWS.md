# Reviews

## 2027-01-06, after blind pegs (ff6717a)
**No bug found.**

### What I tried
- 200,000 random frames against a model of my own, in mm and inches, with twin tenons, open and
  through mortises, drawbore and blind pegs. It agreed on which are refused and why, and on the
  numbers, faces and hands on the sheets of the 31,000 that passed. Each of those timbers was still
  one piece with all its mortises and peg holes cut.
- The 24 given cases, the edges of `blind` and `drawbore`, 34 spellings of a length, and the largest
  and finest lengths.
- Keywords and other scripts as names, a byte-order mark, CR LF, CR, UTF-16, a 50 MB comment, the
  same frame twice, a link, a folder, a full disk, and its own sheets as input.
- One sill with 10,000 posts, joints and pegs (6 s), and 3,000 joints or pegs in one spot (7 s and
  1.7 GB at most).

### For the owner to decide
README.md or NOTES.md names each of these, so none is a bug, but each could spoil a timber or a
joint. All get sheets with no warning. P, B and J are from README.md's first four-line frame, and
`peg a …` is `peg a in J diameter 25 from shoulder 40 from top 50`.

1. **A blind hole's depth can be from a face that's been chopped away.** Change J to
   `from south 0 to 80`, and add `peg a … blind 150 from south`. The sheet says "150 deep from face
   A", but the mortise takes the first 80 there. Someone who chops first and then bores 150 into the
   120 that's left breaks out of the back. Only NOTES.md says how that depth is meant. Should the
   sheet?
2. **A blind peg can hold next to nothing.** `peg a … blind 40.001 from south` enters its tenon by
   0.001 mm. With the open mortise above, `blind 80.001 from south` enters the only cheek by as
   much. Should a peg have to go right through its tenon? NOTES.md asks this too.
3. **A blind peg can leave a twin tenon unpegged.** Add a twin of J at `from south 110 to 140`, and
   `peg a … blind 100 from south`. The twin gets no hole, so a slip in the depth goes unnoticed.
4. **A peg may have no way in.** Tenon a beam into P's south face at B's height, with
   `length 30 from west 20 to 60 from top 0 to 200`, and add `peg a … blind 120 from south`. That
   beam's shoulder covers the hole's only opening.
5. **Pegs in timbers that are side by side aren't compared.** Put two 100-thick posts face to face,
   and give one beam a tenon into each, so that the tenons touch and are one piece of wood. Pegs of
   25 at `from shoulder 40 from top 50` in one and `from shoulder 45 from top 55` in the other give
   that piece two holes that overlap. In one post, they'd be a collision.
6. **Any wood is enough around a peg.** One at `from shoulder 87.499 from top 12.501` has 0.001 mm
   between it and both the tenon's tip and its edge.

The limits that were settled earlier are as README.md and NOTES.md give them: a file that's cut
short, names that look alike, a frame that can't be raised, and a wall of 0.001 mm between mortises
all get sheets. A file that's cut off just before `blind` now gets a hole right through.

## 2027-01-06, a second look (9e38e9e)
**No bug found.** The code is the same as in the review above, so I looked where that one didn't.

### What I tried
- 20,000 random frames of up to 15 timbers, in which a timber can have both tenons and mortises.
  Each was written three ways: turned or mirrored, moved, marked afresh, and with its lines shuffled.
  The three always got the same verdict. The 5,400 that passed were read back from their sheets, and
  gave the frame that I began with. That included what README.md calls only tested: shoulders, where
  a mortise breaks out, and the order of cuts and pegs. In refusals, I checked the names, the lines
  and the amounts of overlap.
- Rules 14 and 16 of NOTES.md, against the older programs themselves. 6,665 of those frames had no
  pegs, and got the same bytes from a build of 386e3b2. 13,190 had no blind pegs, and got the same
  from a build of a03a391.
- Closed, full and non-blocking streams, a named pipe, a terminal that hangs up, signals while it
  reads and writes, a limit on file size, and odd file names. Input that failed or was interrupted
  never gave sheets, and output that was cut short never gave exit code 0.
- Input that comes a byte at a time, CR LF on either side of 4 to 128 KB, NULs, Ctrl-Z, no-break
  spaces, direction marks, and a length with two million zeros.
- A hall of 1,600 posts with 12,480 blind pegs (4 s), 300 twin tenons that share 300 pegs (0.1 s),
  and a million bad lines (1.3 s).

### For the owner to decide
These add to the six above. Each follows the rules as they're written, and gets sheets with no
warning. P, B, J and `peg a …` are as above.

7. **A blind hole can go right through the finished joint.** Change J to `from south 0 to 80`, and
   add `peg a … blind 150 from north`. The post's sheet says "150 deep from the face opposite A",
   but there's only 120 of wood before the open mortise. The tenon's hole is always bored right
   through, so the hole shows on the south side. That's so for every blind peg whose mortise is open
   at the back. The ticket says that a blind hole "never breaks out of the opposite face", which
   holds here only because that face is already gone. Should such a peg be refused?
8. **A drawbore can have nothing to pull against.** Change J to
   `from south 0 to 150 from top 0 to 200 depth 110`, and add `peg a … drawbore 3`. The tenon is the
   whole beam, so it has no shoulder, and there's 10 of room beyond its tip. The peg draws the beam
   3 too far into the post, and tightens nothing. Rule 12 says that a drawbore "always pulls the
   joint tight", but only its direction is checked. Should it need a shoulder?
9. **A tenon can stand on next to nothing.** Make P 2200.001 high, and add these lines. All of K
   stands on the 0.001 mm that's left above J's mortise, so it would snap off. At 2200 it's refused
   as an undercut. README.md says that strength isn't judged. Should a tenon need some least
   thickness under it?

       beam T at 0 0 2200.001 size 3000 200 200 end west faces top south
       joint K tenon P into T length 100 from south 45 to 75 from east 0 to 90

10. **Zeros that begin in a comment hide the statements that they replaced.** A crash can leave a
    file like that. Put `# joints` before J's line, and overwrite everything after the `# ` with
    NULs. Both timbers get sheets that say "No joints." Outside a comment, a NUL is refused. This is
    close to the settled limit on files that are cut short, but this damage could be seen. Should a
    comment refuse NULs too?

A mortise that takes off a whole reference face is as it was settled: the timber's other cuts are
still measured from the face that's gone.
