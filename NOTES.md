# Notes

## Open questions about the spec
- **What is a share?** It's taken to be a weight, so `[40, 60]` and `[0.4, 0.6]` are the same.
- **What is the tolerance?** It's taken to be a fraction of the whole area. The caller may set it.
- **Where do empty gaps come from?** Parallel cuts never meet one in a connected polygon, so the
  polygon may have several parts.
- **Where does a fan start, and which way does it turn?** It turns counterclockwise, from a ray
  that the caller may choose.
- **Does a fan's start outrank the middle of a gap?** It's taken to, for a first or last share of 0.
  So an empty half dial's needle rests on the start, and a full one's in the middle of the empty
  half.
- **Must a cut's line meet the tolerance, as its pieces do?** It's taken not to. With a pivot ten
  million widths away, the line can be off by six times the default. The call could fail instead.

## Rules that must always hold
1. Each share's area is within the tolerance of its target, also when both of its cuts have moved.
2. Together the pieces make up the polygon: no ground is lost, added or given out twice. If rounding
   would lose or add more than the bound in README.md, the call fails, whatever the tolerance and
   wherever the pivot is.
3. There is exactly one result per share, in the order given.
4. A cut goes to the middle of a gap whenever one will do, by the rule in README.md.
5. A share is called disconnected exactly when it's in more than one piece.
6. A polygon with no well-defined inside is refused, and never cut into nonsense.

## Other rules
- A cut that's within rounding of a gap's edge goes to the middle, even beside a tiny share.
- Two moves into gaps are a tie if they differ by no more than the rounding of the polygon's
  coordinates.
- A parallel cut with no area before it, or none after it, touches the polygon's first or last
  corner, since the space beyond has no middle.
- Such a cut in a fan goes in the middle of the gap that the start is in, or stays on the start if it
  would have to pass it.
- A cut that's within rounding of a corner goes through it, and a pivot that's within rounding of
  the boundary is taken to be on it. So a share as small as rounding may get no pieces.
- Rings that pass through each other at a corner count as touching, if the inside is still well
  defined. Two edges that cross between their ends are always refused.
- A piece's outline winds counterclockwise and its holes clockwise. It may have corners that don't
  turn.
- Coordinates are between -1e100 and 1e100, and the area is at least 1e-200, so that areas neither
  overflow nor underflow.
