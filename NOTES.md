# Notes

## Open questions
- **What if a locked direction is faster than the top speed?** SPEC.md asks for exactly the old
  output there, and for nothing above the top speed. Both can't hold, so the fit is refused, and
  the message gives the lowest top speed that would do. The whole direction counts, even the part
  beyond the user's reach, since a spasm can get there.
- **Who chooses the resting zone?** The user can give it. If they don't, it's drawn around the
  resting samples, and they choose it by approving the map.
- **What does approval do?** SPEC.md doesn't say. Here, a fit can't steer until it's approved.

## Rules that must always hold
1. While the stick is inside my resting zone, the pointer doesn't move.
2. Outside that zone, a direction that I've locked moves the pointer exactly as it used to.
3. The pointer never goes faster than my top speed, diagonals included.
4. When I let go of the stick the pointer stops, and a fitted direction never sends it backward.
5. The map shows every position that changes, and calls none unchanged that isn't.
6. Nothing steers my pointer but a fit whose map I approved.
