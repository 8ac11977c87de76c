# Reviews

## 2027-01-08, of 7f0e281

Four bugs: two are needless pieces and two are slow calls. In no case that was checked was a share
beyond its tolerance. Boxes are given by two corners, and the tolerance is the default unless it's
named.

### What was tried
All of it went through a caller that was built with `stet build`, and isn't committed.
- About 81,000 random divisions, against a separate model of each cut's place and each share's
  value. They had up to four parts, holes, slanted zones, every layout, pivots on corners and edges,
  steps, shares of 0, and shares built from a known cut, on turned, scaled and distant maps.
- Dividing 52,000 of the shares that it returned a second time. None was refused.
- Times for 62,500 zones, islands or ponds, for nested, stacked and identical zones, and for up to
  20,000 shares, changing only the layout.

### Bugs
**1. A cut moves to a gap that isn't there, and a step then leaves a scrap across the road.**
- Input: the boxes (0, 0) to (100, 50) and (150, 0) to (250, 50), shares [505, 495], parallel along
  (1, -1), at a tolerance of 0.01. Then the same with a step of 1.
- Right answer: the cut leaves one plot just as it meets the other, at x + y = 150, so there's no
  gap, and by README.md it's exact. That's x + y = 160, with areas of 5,050 and 4,950, and with the
  step it's the mark 113 from (0, 0). The program does stay exact for plots that are 40 high and 40
  apart, so it would be wrong there if such a meeting counted as a gap.
- What it did: it cut at x + y = 150, with areas of 5,000 each. With the step it went to the mark at
  106, seven steps from the right one. The second share was then disconnected, with 0.004 square
  meters of the first plot.

**2. With zones, a cut through a corner of worthless ground leaves a speck, so a share that's in one
piece is called disconnected.**
- Input: the boxes (0, 0) to (50, 200) and (70, 0) to (120, 200), a zone from (70, 0) to (80, 200)
  at a rate of 0, shares [29, 25], and a fan from (40, 200).
- Right answer: the ray through the corner (70, 0) leaves exactly 29/54 of the value, so the first
  share is one piece. NOTES.md says that a cut within rounding of a corner goes through it. With no
  zone, [29, 31] asks for the same ray, and does get one piece.
- What it did: the first share also got a triangle at (70, 0), across the road, with an area of
  4e-24. The cut got a second segment, 7e-12 long. This happened in 23 of 4,142 such whole-number
  cases. Parallel cuts did it too, on other shapes.

**3. With a zone, a fan of many shares may take minutes.**
- Input: the box (0, 0) to (1000, 1000), one zone from (0, 0) to (600, 600) at a rate of 2, 20,000
  equal shares, and a fan from (0, 0).
- Right answer: well under a second. There are some 20,000 crossings, and README.md allows a few
  seconds for a million. The same map turned half around, with the zone from (400, 400) to
  (1000, 1000) and the pivot at (1000, 1000), takes 0.08 seconds, and with no zone it takes 0.05.
- What it did: it took 145 seconds. 1,000 shares took 0.3, and 4,000 took 5.

**4. A few thousand zones that are stacked from one edge take minutes.**
- Input: the box (0, 0) to (5000, 5000), shares [1, 1], parallel along (1, 0). For each i from 0 to
  4,999 there's a zone from (0, 0) to (5000, 5000 - i), at a rate of 1 + i % 5, as when land is
  valued by its depth from a road.
- Right answer: about a second at most. README.md lets zones overlap and share edges, and none of
  these edges cross. The same rates, drawn as 5,000 rows that don't overlap, take 0.02 seconds.
- What it did: it took 105 seconds, and the cut was right. The first 1,000 zones alone took 0.5, and
  the first 2,000 took 9.

### For the owner to decide
README.md or NOTES.md allows each of these, but they could hurt a user. Cuts are along (0, -1). The
two plots are (0, 0) to (100, 100) and (110, 0) to (210, 100).
- **A step alone is refused.** The ticket's field, in seven strips with a step of 1, fails as "too
  coarse" unless the caller also loosens the tolerance.
- **Loosening the tolerance can make a step fail.** The two plots, with [96.1, 48.1, 55.8] and a
  step of 1, divide at a tolerance of 0.01 and of 0.03. At 0.02 the call fails and blames the step,
  though a move into the road used 390 of the 400 allowed.
- **With a step, a cut in a road may be off the marks, or off the middle.** The two plots, with
  [1, 1] and a step of 2 at 0.01, are cut at x = 105. With [101, 2, 97] and a step of 6 at 0.05, the
  first cut is at x = 108, though SPEC.md puts a cut in a gap in the middle.
- **Rings that touch may be refused once a map is turned or scaled.** Rounding can push a corner
  that was on an edge just across it, and the call fails with `:tangled`. That happened to 3,200
  other random cases.

## 2027-01-08, a second review, of 5b42468

Four more bugs: a misplaced cut, land outside the polygon, a needless piece and a slow call. The
code hasn't changed since the first review, so its four stand too. Boxes and tolerances are given as
above.

### What was tried
All of it went through a separate project that used `stet add`, and isn't committed. Nothing
panicked.
- About 900,000 divisions with shares built from known cuts, against a count of each share's pieces
  in exact fractions. Cells were 2 to 1,000 wide, in whole numbers, decimals, UTM and a chart's
  unequal units. About 5,000 differed or were refused, and some 25 of those were read. They were
  bugs 1 and 3, the first review's bug 2, or moves, rounding and refusals that README.md allows.
- About 257,000 divisions, some in longitude and latitude, with pivots, directions and zones on the
  boundary or missing it by 1e-14 to 0.01. One zone over everything never moved a cut.
- About 80,000 maps with sharp corners, worthless zones and steps, each turned four ways. The answer
  changed 122 times, always with a cut through a point where zones meet, as in bug 1.
- Holes that cross the outline, and tied empty angles.
- Times for pie-slice zones, rings, rows, columns, hidden zones, combs and finely sampled edges.

### Bugs
**1. Where valued ground narrows to a sharp point, a cut moves there as if to a gap, and ignores the
step.**
- Input: the box (0, 0) to (300, 100), shares [54, 46], parallel along (1, 0), at a tolerance of
  0.05. Two zones have a rate of 0: (0, 0), (140, 0), (150, 50), (140, 100), (0, 100), and
  (300, 0), (160, 0), (150, 50), (160, 100), (300, 100). Then the same with a step of 3.
- Right answer: a moving cut passes value all the way, so there's no stretch, and by README.md the
  cut is exact. That's y = 64.14, with values of 540 and 460, or y = 63 with the step. The program
  gives just those answers once the map is turned a quarter around.
- What it did: both times it cut at y = 50, which isn't a mark, with values of 500 each. With no
  step, the first share got 15,000 square meters in place of 19,243.
- It does harm at the default tolerance too. Take the triangle (0, 0), (20, 0), (10, 100) and the
  box (50, 100) to (250, 150), a zone from (230, 100) to (250, 150) at 0, and [1, 9] along (1, 0).
  Each share should be one whole plot, as it is when the map is turned a quarter. The cut went
  1.3e-9 below the triangle's tip, so the second share got the tip, and was disconnected. Unlike the
  first review's bug 1, this needs the zone: with none, [1, 10] cuts at y = 100 exactly.

**2. A hole that's twisted across the outline adds land outside the polygon.**
- Input: the box (0, 0) to (100, 100), with the hole (60, 30), (100, 50), (120, 60), (120, 40),
  (100, 50), (60, 70), and shares [1, 1] along (0, -1). The hole is a bow tie whose knot is on the
  outline.
- Right answer: a refusal, by rule 6 in NOTES.md. The same hole is refused as `:tangled` if its knot
  isn't listed as a corner, and so is its outer loop alone. NOTES.md lets rings pass through each
  other at a corner, but if that covers this, the ground inside the outline and outside the hole is
  9,200.
- What it did: it gave out 9,400. The second share got the triangle (100, 50), (120, 40), (120, 60),
  which is both outside the outline and inside the hole.

**3. On long, narrow plots with no zones, a cut misses the corner that it should go through, so a
share has the wrong number of pieces.**
- Input: the boxes (0, 0) to (800, 4) and (805, 0) to (1605, 4), shares [101, 99], and a fan from
  (755, -4).
- Right answer: the ray through the corner (805, 4) leaves exactly 3,232 and 3,168, so the second
  share is one piece. NOTES.md says that a cut within rounding of a corner goes through it. It does
  when every y is ten times as large.
- What it did: the second share also got a triangle 3e-11 long at that corner, across the road, and
  the cut got a second segment. [4799, 4801] along (-3, -4) did the same to the first share. The
  count was wrong in 78 of 10,800 such whole-number cases, all on plots at least 200 times as long
  as they're wide.

**4. Many plots in a line, under many rows of zones, take minutes.** It takes an unusually large
map.
- Input: for each i from 0 to 79,999, a plot from (i, 40000.25) to (i + 0.5, 40000.75), and a zone
  from (0, i) to (80000, i + 1) at a rate of 1 + i % 5. The shares are [1, 1], along (0, -1).
- Right answer: about a second. No edges cross, and all but one of the zones miss the polygon. The
  same map turned a quarter around takes 0.7 seconds.
- What it did: it took 97 seconds. With 20,000 of each it took 6, and with 40,000 it took 24.

### For the owner to decide
Nothing rules these out, but they could hurt a user.
- **A step can leave a share that's worth nothing.** Take the box (0, 0) to (300, 100), with x from
  100 to 160 at a rate of 0, and [100, 2, 138] along (0, -1), at 0.01 with a step of 5. The call
  succeeds, and the middle share is x from 130 to 160, all of it worthless. Only a share with no
  ground is refused.
- **When two empty angles tie, rounding decides who gets which plot.** Take two plots of 100 by 100,
  the first at (0, 0) and the second across a road to its right, with [1, 1] and a fan from the
  road's center. The first share is the left plot if the road is 10 or 14 wide, and the right one if
  it's 12 or 16. Moving the map can swap them too. Other ties go to the earlier.
- **With no start given, a fan's marks may not be round angles from anything on the ground.** The
  triangle (0, 0), (40, 0), (0, 30), halved from (40, 0) at 0.05 with a step of 1, is cut 20.43
  degrees from its base, since marks count from the middle of the empty angle.
