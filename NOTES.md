# Notes

## Open questions
None.

## Rules that must always hold
1. While the stick is inside my resting zone, the pointer doesn't move.
2. Outside that zone, whatever the map shows in a direction that I've locked moves the pointer
   exactly as it used to.
3. The pointer never goes faster than my top speed, diagonals included.
4. When I let go of the stick the pointer stops. Outside my zone and my locks, it goes the way that
   I push, but for rounding, and never against it. With `--from-rest`, that's from my rest point.
5. The map shows every position that changes, and calls none unchanged that isn't.
6. Nothing steers my pointer but a fit whose map I approved.
7. When my readings stop, or steering ends, the last velocity printed is `0,0`, if any was printed.
8. Only a whole, well-formed line ever moves my pointer.
9. Every line gets exactly one answer, in order. The only other thing ever printed is a `0,0` that
   stops a moving pointer.
10. The centering never changes. The approval doesn't cover it.
11. If my rest point is the center, `--from-rest` changes no velocity.
12. `--min-speed` never slows my pointer.
13. Where the same fit without `--min-speed` goes at least that fast, the option changes nothing.
14. No new fit is accepted where half or more of my pushes up, down, left or right don't get past
    that side of my zone.
15. After Ctrl-Z, the last velocity printed is `0,0`, if any was printed.
16. However many lines are garbled, they bring 51 messages at most, and each still gets its answer.

## Other rules that a user would notice
- Directions start from the stick's center, as in the old module, or with `--from-rest` from the
  rest point. They decide a sample's direction, what a lock keeps, the middles and the easing. A
  middle runs from that start until x or y meets the rim.
- The rest point is the median x and the median y of the resting samples. Of two middles it takes
  the smaller number, so -3 and not -2.
- A given zone that leaves out the rest point is refused before any reach is measured. A saved rest
  point outside its zone makes the file unusable.
- A position counts as turned if its old and new velocities both move the pointer, and are more than
  22.5 degrees apart. Only a fit with `--from-rest` shows that count, its rest point and its aim.
- A sample file's heading may have `x` and `y` in either order, among other columns, and after blank
  lines. A file that isn't UTF-8 is told that, and not that it needs a heading.
- The resting zone is drawn from the samples unless it's given. It's a box that always holds the
  center, and its edge is inside it.
- A lock that's faster than the top speed is refused, and the message gives the lowest top speed
  that would do. The whole direction counts, even the part beyond the user's reach.
- Locks and the map go by the old curve, and not by an earlier fit.
- A fit steers only once it's approved. `old-curve` needs no approval.
- A direction's reach is the median of its samples' distances beyond the resting zone, or the
  shorter of two middles. Its table gets to the top speed there, and stays at it.
- A direction with no reaching samples takes the mean of the nearest measured one on each side, and
  is marked as estimated.
- A reach, measured or estimated, stops at the rim along the middle of its direction.
- A fit is refused if half or more of a direction's reaching samples are inside the resting zone,
  even if it's locked. It's also refused with no resting samples, or no reaching ones away from
  where the directions start.
- After those, it's refused by rule 14, locked or not. On the zone's edge isn't past it. That rule
  leaves out the diagonals, a direction with no samples, and a fit that's already saved.
- Every resting sample counts toward the default zone, spasms included. If that zone would meet the
  rim, the fit is refused. A chosen zone that leaves samples out gets a warning.
- Only a straight push is sure of the top speed. Away from the middle of an unlocked direction, its
  speed eases toward its neighbor's.
- Beside a lock, a push too small to move the old curve may stay still, even outside the resting
  zone, unless the fit has a minimum speed.
- The top speed is from 2 to 32,767, and limits the length of the velocity, not each axis.
- The minimum speed is from 2 to the top speed. It's compared with the speed after easing, and
  before that's shared between x and y. So rounding can leave a velocity a little short of it.
- A minimum above the top speed is refused before any samples are read. In a fit that's already
  saved, it makes every unlocked push go at the top speed.
- The minimum changes no zone, reach or table. Only a fit that has one shows it, straight after the
  top speed.
- The approval code is only on the map, and may be typed in either case.
- `fit` writes proposal.json and map.html, and `approve` writes approved.json. A new fit leaves the
  approved one in use, and `steer` reads it once, as it starts.
- If approved.json or the old curve changes what any position does, `steer` refuses to start.
- A garbled line is answered with `0,0` and then reported. Steering goes on once standard error has
  taken the message. A run's 51 fit in a pipe, but one that's already full still holds it up.
- A carriage return counts toward a line's 100 bytes. So does a byte-order mark, which is allowed
  only at the start of the input.
- The half second of silence starts once the latest answer has been written.
- At a signal or a failed read, input that hasn't been answered yet is dropped, and isn't reported
  as garbled. A failed read exits with 2.
- SIGHUP and SIGQUIT stop the pointer as Ctrl-C and SIGTERM do. The program then ends by the signal.
  It waits as long as it takes for the last `0,0` to be written, unless a second Ctrl-C kills it.
- Ctrl-Z waits in the same way, and then exits with 148. Only in the moment that the program takes
  to start, before anything is printed, does it still suspend it.
- If the C side crashes on a reading, that line gets `0,0`, and steering ends with exit code 101.
- Nothing is printed after a failed write, since part of its line may have got through.
