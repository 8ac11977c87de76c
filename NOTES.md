# Notes

## Open questions about the spec
- **What is a share?** It's taken to be a weight, so `[40, 60]` and `[0.4, 0.6]` are the same.
- **What is the tolerance?** It's taken to be a fraction of the whole area. The caller may set it.
- **Where do empty gaps come from?** Parallel cuts never meet one in a connected polygon, so the
  polygon may have several parts.
- **Where does a fan start, and which way does it turn?** It turns counterclockwise, from a ray
  that the caller may choose.

## Rules that must always hold
1. Each share's area is within the tolerance of its target.
2. Together the pieces make up the polygon: no ground is lost, added or given out twice. If rounding
   would lose or add more than the tolerance, the call fails.
3. There is exactly one result per share, in the order given.
4. A cut that could lie anywhere in an empty gap goes in the middle.
5. A share is called disconnected exactly when it's in more than one piece.
6. A polygon with no well-defined inside is refused, and never cut into nonsense.

## Other rules
- A cut counts as able to lie in a gap if that's within a third of the tolerance, and would change
  neither share beside it by more than a third. So does one that's within rounding of the gap's
  edge. Other cuts are as exact as rounding allows.
- A parallel cut with no area before it, or none after it, touches the polygon's first or last
  corner, since the space beyond has no middle.
- Such a cut in a fan goes in the middle of the gap that the start is in, or stays on the start if it
  would have to pass it.
- A cut that's within rounding of a corner goes through it, and a pivot that's within rounding of
  the boundary is taken to be on it. So a share as small as rounding may get no pieces.
- A piece's outline winds counterclockwise and its holes clockwise. It may have corners that don't
  turn.
- Coordinates are between -1e100 and 1e100, and the area is at least 1e-200, so that areas neither
  overflow nor underflow.
