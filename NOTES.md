# Notes

## Open questions
None.

## Rules that must always hold
1. The value of the ground in each share's pieces is within the tolerance of its target, also when
   both of its cuts have moved, and is the value that the share reports. No ground is valued twice,
   however zones overlap. With no zones, value is area. A step that would break this fails the call.
2. Together the pieces make up the polygon, worthless ground included: no ground is lost or given
   out twice, and no piece has ground outside its part's outline or inside one of that part's holes.
   If rounding would lose or add more than the bound in README.md, the call fails, whatever the
   tolerance and the zones, and wherever the pivot is.
3. There is exactly one result per share, in the order given.
4. A cut goes to the middle of a gap whenever one will do, by the rule in README.md. A stretch with
   no value counts as one gap, and its widest empty gap is where the cut goes. A step doesn't move
   such a cut. A cut leaves its exact place only for a real gap, a real worthless stretch or a mark,
   however the map is turned or moved.
5. A share is called disconnected exactly when it's in more than one piece. A cut that should go
   through a corner leaves no speck that makes it so, unless going there would put rule 1 at risk.
6. A polygon or a zone with no well-defined inside is refused, and never cut into nonsense.
7. A cut that a step moves ends on a mark, to within rounding, and moves by no more than half a
   step. A step never leaves a share that isn't 0 without ground.

## Other rules
### Input
- Coordinates are between -1e100 and 1e100, and a polygon whose area or value is less than 1e-200
  has none, so that neither overflows nor underflows.
- Rings that pass through each other at a corner count as touching, if each is valid by itself and
  the inside is still well defined. Two edges that cross between their ends are always refused.
- A bad zone is refused even if it misses the polygon or is hidden. The first bad one is named.
- A pivot that's within rounding of the boundary is taken to be on it.

### Gaps and ends
- A cut that's within rounding of a gap's edge goes to the middle, even beside a tiny share.
- Gaps tie if only rounding tells them apart. Empty gaps in one stretch are compared by width. Two
  moves into gaps tie if they differ by no more than README.md's bound on lost area. With zones,
  each edge between two rates counts toward that bound, weighted by the rates.
- A hairline (see README.md) counts toward a share's value, but a polygon that's worthless apart
  from hairlines is worth nothing. The very end of a sharp tip may count as one, and so shift the
  middle of a real stretch by half of its length.
- A parallel cut with no area before it, or none after it, touches the polygon's first or last
  corner, since the space beyond has no middle. In a fan, such a cut goes in the middle of the gap
  that the start is in, or stays on the start if it would have to pass it.

### Steps
- Two marks are equally near if rounding, in the cut's position or in the value before it, could put
  the cut halfway between them. A fan's mark goes through a corner if rounding in the start could
  put it there. Neither allowance is ever more than a thousandth of a step.
- A fan's marks don't begin again at the end of its turn. With a step of 50, a cut at 358 degrees
  goes to 350, and not on to the start.

### Pieces
- A piece's outline winds counterclockwise and its holes clockwise. It may have corners that don't
  turn.
- A share as small as rounding may get no pieces, not even the worthless ground at the start or end,
  since both of its cuts may go through one corner. With a step, a share that's no wider or larger
  than rounding counts as having no ground, so the step is called too coarse even if the share would
  be as small without it.
