# Reviews

## 2027-01-06, after blind pegs (ff6717a)
**No bug found.**

### What I tried
- 200,000 random frames against a model of my own, in mm and inches, with twin tenons, open and
  through mortises, drawbore and blind pegs. It agreed on which are refused and why, and on the
  numbers, faces and hands on the sheets of the 31,000 that passed. Each of those timbers was still
  one piece with all its mortises and peg holes cut.
- The 24 given cases, the edges of `blind` and `drawbore`, 34 spellings of a length, and the largest
  and finest lengths.
- Keywords and other scripts as names, a byte-order mark, CR LF, CR, UTF-16, a 50 MB comment, the
  same frame twice, a link, a folder, a full disk, and its own sheets as input.
- One sill with 10,000 posts, joints and pegs (6 s), and 3,000 joints or pegs in one spot (7 s and
  1.7 GB at most).

### For the owner to decide
README.md or NOTES.md names each of these, so none is a bug, but each could spoil a timber or a
joint. All get sheets with no warning. P, B and J are from README.md's first four-line frame, and
`peg a …` is `peg a in J diameter 25 from shoulder 40 from top 50`.

1. **A blind hole's depth can be from a face that's been chopped away.** Change J to
   `from south 0 to 80`, and add `peg a … blind 150 from south`. The sheet says "150 deep from face
   A", but the mortise takes the first 80 there. Someone who chops first and then bores 150 into the
   120 that's left breaks out of the back. Only NOTES.md says how that depth is meant. Should the
   sheet?
2. **A blind peg can hold next to nothing.** `peg a … blind 40.001 from south` enters its tenon by
   0.001 mm. With the open mortise above, `blind 80.001 from south` enters the only cheek by as
   much. Should a peg have to go right through its tenon? NOTES.md asks this too.
3. **A blind peg can leave a twin tenon unpegged.** Add a twin of J at `from south 110 to 140`, and
   `peg a … blind 100 from south`. The twin gets no hole, so a slip in the depth goes unnoticed.
4. **A peg may have no way in.** Tenon a beam into P's south face at B's height, with
   `length 30 from west 20 to 60 from top 0 to 200`, and add `peg a … blind 120 from south`. That
   beam's shoulder covers the hole's only opening.
5. **Pegs in timbers that are side by side aren't compared.** Put two 100-thick posts face to face,
   and give one beam a tenon into each, so that the tenons touch and are one piece of wood. Pegs of
   25 at `from shoulder 40 from top 50` in one and `from shoulder 45 from top 55` in the other give
   that piece two holes that overlap. In one post, they'd be a collision.
6. **Any wood is enough around a peg.** One at `from shoulder 87.499 from top 12.501` has 0.001 mm
   between it and both the tenon's tip and its edge.

The limits that were settled earlier are as README.md and NOTES.md give them: a file that's cut
short, names that look alike, a frame that can't be raised, and a wall of 0.001 mm between mortises
all get sheets. A file that's cut off just before `blind` now gets a hole right through.
