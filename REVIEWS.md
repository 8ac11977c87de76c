# Reviews

## 2027-01-08, of 7f0e281

Four bugs: two are needless pieces and two are slow calls. In no case that was checked was a share
beyond its tolerance. Boxes are given by two corners, and the tolerance is the default unless it's
named.

### What was tried
All of it went through a caller that was built with `stet build`, and isn't committed.
- About 81,000 random divisions, against a separate model of each cut's place and each share's
  value. They had up to four parts, holes, slanted zones, every layout, pivots on corners and edges,
  steps, shares of 0, and shares built from a known cut, on turned, scaled and distant maps.
- Dividing 52,000 of the shares that it returned a second time. None was refused.
- Times for 62,500 zones, islands or ponds, for nested, stacked and identical zones, and for up to
  20,000 shares, changing only the layout.

### Bugs
**1. A cut moves to a gap that isn't there, and a step then leaves a scrap across the road.**
- Input: the boxes (0, 0) to (100, 50) and (150, 0) to (250, 50), shares [505, 495], parallel along
  (1, -1), at a tolerance of 0.01. Then the same with a step of 1.
- Right answer: the cut leaves one plot just as it meets the other, at x + y = 150, so there's no
  gap, and by README.md it's exact. That's x + y = 160, with areas of 5,050 and 4,950, and with the
  step it's the mark 113 from (0, 0). The program does stay exact for plots that are 40 high and 40
  apart, so it would be wrong there if such a meeting counted as a gap.
- What it did: it cut at x + y = 150, with areas of 5,000 each. With the step it went to the mark at
  106, seven steps from the right one. The second share was then disconnected, with 0.004 square
  meters of the first plot.

**2. With zones, a cut through a corner of worthless ground leaves a speck, so a share that's in one
piece is called disconnected.**
- Input: the boxes (0, 0) to (50, 200) and (70, 0) to (120, 200), a zone from (70, 0) to (80, 200)
  at a rate of 0, shares [29, 25], and a fan from (40, 200).
- Right answer: the ray through the corner (70, 0) leaves exactly 29/54 of the value, so the first
  share is one piece. NOTES.md says that a cut within rounding of a corner goes through it. With no
  zone, [29, 31] asks for the same ray, and does get one piece.
- What it did: the first share also got a triangle at (70, 0), across the road, with an area of
  4e-24. The cut got a second segment, 7e-12 long. This happened in 23 of 4,142 such whole-number
  cases. Parallel cuts did it too, on other shapes.

**3. With a zone, a fan of many shares may take minutes.**
- Input: the box (0, 0) to (1000, 1000), one zone from (0, 0) to (600, 600) at a rate of 2, 20,000
  equal shares, and a fan from (0, 0).
- Right answer: well under a second. There are some 20,000 crossings, and README.md allows a few
  seconds for a million. The same map turned half around, with the zone from (400, 400) to
  (1000, 1000) and the pivot at (1000, 1000), takes 0.08 seconds, and with no zone it takes 0.05.
- What it did: it took 145 seconds. 1,000 shares took 0.3, and 4,000 took 5.

**4. A few thousand zones that are stacked from one edge take minutes.**
- Input: the box (0, 0) to (5000, 5000), shares [1, 1], parallel along (1, 0). For each i from 0 to
  4,999 there's a zone from (0, 0) to (5000, 5000 - i), at a rate of 1 + i % 5, as when land is
  valued by its depth from a road.
- Right answer: about a second at most. README.md lets zones overlap and share edges, and none of
  these edges cross. The same rates, drawn as 5,000 rows that don't overlap, take 0.02 seconds.
- What it did: it took 105 seconds, and the cut was right. The first 1,000 zones alone took 0.5, and
  the first 2,000 took 9.

### For the owner to decide
README.md or NOTES.md allows each of these, but they could hurt a user. Cuts are along (0, -1). The
two plots are (0, 0) to (100, 100) and (110, 0) to (210, 100).
- **A step alone is refused.** The ticket's field, in seven strips with a step of 1, fails as "too
  coarse" unless the caller also loosens the tolerance.
- **Loosening the tolerance can make a step fail.** The two plots, with [96.1, 48.1, 55.8] and a
  step of 1, divide at a tolerance of 0.01 and of 0.03. At 0.02 the call fails and blames the step,
  though a move into the road used 390 of the 400 allowed.
- **With a step, a cut in a road may be off the marks, or off the middle.** The two plots, with
  [1, 1] and a step of 2 at 0.01, are cut at x = 105. With [101, 2, 97] and a step of 6 at 0.05, the
  first cut is at x = 108, though SPEC.md puts a cut in a gap in the middle.
- **Rings that touch may be refused once a map is turned or scaled.** Rounding can push a corner
  that was on an edge just across it, and the call fails with `:tangled`. That happened to 3,200
  other random cases.
