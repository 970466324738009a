# Notes

## Open questions
- **What if a locked direction is faster than the top speed?** SPEC.md asks for exactly the old
  output there, and for nothing above the top speed. Both can't hold, so the fit is refused, and
  the message gives the lowest top speed that would do. The whole direction counts, even the part
  beyond the user's reach, since a spasm can get there.
- **Who chooses the resting zone?** The user can give it. If they don't, it's drawn around the
  resting samples, and they choose it by approving the map.
- **What does approval do?** SPEC.md doesn't say. Here, a fit can't steer until it's approved.
  `old-curve` needs no approval, since it's the old module alone.
- **Once a fit is approved, what's "the old output"?** Today it's always the C module's, for locks
  and for the map, and both say so. So locking a direction that feels right in an approved fit takes
  it back to the old curve. The alternative is to lock and compare with the approved fit.
- **Should a change to the centering need a new approval?** Today it doesn't. The map and its code
  are about positions, and not about which readings lead to each. So if the C side's center were
  moved to 140, an approved fit would drift with the stick let go, and only the tests would object.
  Putting the centering in the code would have everyone approve once more.
- **Should a full push that veers still get the top speed?** Today only a straight one is sure to,
  since speeds ease toward the neighbor's. A user whose push left is 18 degrees toward a locked
  up-left gets 214 of their 600. Easing only near the border would help, but be more abrupt there.
- **Should every push outside the resting zone move the pointer?** Beside a lock, with a zone of
  under two steps, up to eight positions stay still, as they did with the old curve. Moving them
  would have those fits approved again.
- **Should directions start from where the hand rests?** Today they start from the center. From a
  rest 12 steps to the right, a push up goes up-right, and a short push left counts as a sample for
  the right, inside the zone. Starting from the rest would leave locks and tables with unlike wedges.
- **What should happen when the readings stop?** Today nothing is printed, so the last velocity
  stands. A last line needs no newline, so `128,128` that's cut off at `128,12` is a full push up,
  and a line that never ends is held in memory unanswered. `steer` could instead print `0,0` after a
  silence or at the end, and treat an unfinished or overlong line as garbled.

## Rules that must always hold
1. While the stick is inside my resting zone, the pointer doesn't move.
2. Outside that zone, a direction that I've locked moves the pointer exactly as it used to.
3. The pointer never goes faster than my top speed, diagonals included.
4. When I let go of the stick the pointer stops, and a fitted direction never sends it backward.
5. The map shows every position that changes, and calls none unchanged that isn't.
6. Nothing steers my pointer but a fit whose map I approved.

## Other rules that a user would notice
- Directions are measured from the stick's center, as in the old module, even if the hand rests
  off-center. The resting zone is a box that always holds the center, and its edge is inside it.
- A direction's reach is the median of its samples' distances beyond the resting zone, or the
  shorter of two middles. Its table gets to the top speed there, and stays at it.
- A direction with no reaching samples takes the mean of the nearest measured one on each side, and
  is marked as estimated.
- A reach, measured or estimated, stops at the rim along the middle of its direction.
- A fit is refused if half or more of a direction's reaching samples are inside the resting zone,
  even if it's locked. It's also refused with no resting samples, or no reaching ones off the center.
- Every resting sample counts toward the default zone, spasms included. If that zone would meet the
  rim, the fit is refused. A chosen zone that leaves samples out gets a warning.
- Away from the middle of an unlocked direction, its speed eases toward its neighbor's. So beside a
  slower neighbor, a full push is below the top speed. Beside a locked one, a push that's outside the
  resting zone but too small to move the old curve may still do nothing.
- The top speed is from 2 to 32,767, and limits the length of the velocity, not each axis.
- The approval code is only on the map, and may be typed in either case.
- `fit` writes proposal.json and map.html, and `approve` writes approved.json. A new fit leaves the
  approved one in use, and `steer` reads it once, as it starts.
- If approved.json or the old curve changes what any position does, `steer` refuses to start.
- A garbled line is answered with `0,0` and then reported. Steering goes on once standard error has
  taken the message.
