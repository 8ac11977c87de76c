# Notes

## Open questions about the spec
- **What is a share?** It's taken to be a weight, so `[40, 60]` and `[0.4, 0.6]` are the same.
- **What is the tolerance?** It's taken to be a fraction of the whole area. The caller may set it.
- **Where do empty gaps come from?** Parallel cuts never meet one in a connected polygon, so the
  polygon may have several parts.
- **Where does a fan start, and which way does it turn?** It turns counterclockwise, from a ray
  that the caller may choose.

## Rules that must always hold
1. Each share's area is within the tolerance of its target.
2. Together the pieces make up the polygon: no ground is lost, added or given out twice.
3. There is exactly one result per share, in the order given.
4. A cut that could lie anywhere in an empty gap goes in the middle.
5. A share is called disconnected exactly when it's in more than one piece.
6. A polygon with no well-defined inside is refused, and never cut into nonsense.
