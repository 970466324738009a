# Notes

## Rules that must always hold
1. While the stick is inside my resting zone, the pointer doesn't move.
2. Outside that zone, whatever the map shows in a direction that I've locked moves the pointer
   exactly as it used to.
3. The pointer never goes faster than my top speed, diagonals included.
4. When I let go of the stick the pointer stops. Outside my zone and my locks, it goes the way that
   I push, but for rounding, and never against it. With `--from-rest`, that's from my rest point.
5. The map shows every position that changes, and calls none unchanged that isn't.
6. Nothing steers my pointer but a fit whose map I approved.
7. When my readings stop, or steering ends, even by Ctrl-Z, the last velocity printed is `0,0`, if
   any was printed.
8. Only a whole, well-formed line ever moves my pointer.
9. Every line, garbled or not, gets exactly one answer, in order. The only other thing ever printed
   is a `0,0` that stops a moving pointer.
10. The centering never changes. The approval doesn't cover it.
11. If my rest point is the center, `--from-rest` changes no velocity.
12. `--min-speed` never slows my pointer, and changes nothing where the same fit without it goes at
    least that fast.
13. No new fit is accepted where half or more of my pushes up, down, left or right don't get past
    that side of my zone.
14. However many lines are garbled, they bring 51 messages at most.

## Other rules that a user would notice
**Samples**
- A sample file's heading may have `x` and `y` in either order, among other columns, and after blank
  lines. Its last row needs no newline. A file that isn't UTF-8 is told that, and not that it needs
  a heading.
- A median of two middles takes the smaller number: the shorter reach, or for a rest point -3 and
  not -2.
- A reach, measured or estimated, stops where a straight push's x or y meets the rim.
- The resting zone's edge is inside it. A chosen zone that leaves resting samples out gets a
  warning.
- A reaching sample at the very place where the directions start counts for none of them.

**Refusals,** in the order that they're tried
- A minimum above the top speed is refused before any samples are read.
- A fit is refused with no resting samples, if the default zone would meet the rim, or if a chosen
  one leaves out the rest point.
- It's refused with no reaching samples away from where the directions start.
- It's refused if half or more of a direction's reaching samples are inside the resting zone, locked
  or not.
- It's refused by rule 13, locked or not. That rule leaves out the diagonals, and a direction with
  no samples.
- A lock that's faster than the top speed is refused, and the message names it and gives the lowest
  top speed that would do. The whole direction counts, even the part beyond the user's reach.

**Speeds**
- The top speed is from 2 to 32,767. A straight push's speed never falls on the way to the reach,
  and stays at the top speed past it.
- Only a straight push is sure of the top speed. Away from the middle of an unlocked direction, its
  speed eases toward its neighbor's.
- The minimum is compared with the speed after easing, and before that's shared between x and y.

**The summary, the map and the saved files**
- Only a fit with a minimum shows one, straight after the top speed. Only a fit with `--from-rest`
  shows its rest point, its aim and its count of positions turned by more than 22.5 degrees.
- The approval code is only on the map, and may be typed in either case. `old-curve` needs no
  approval.
- `fit` writes proposal.json and map.html, and `approve` writes approved.json. A new fit leaves the
  approved one in use, and `steer` reads it once, as it starts.
- If approved.json or the old curve changes what any position does, `steer` refuses to start.
- A saved rest point outside its zone makes the file unusable.
- A saved fit still approves and steers though rule 13 would refuse it. So does one with a minimum
  above the top speed, where every unlocked push goes at the top speed.

**Steering**
- A garbled line is reported after its `0,0`, and steering goes on once standard error has taken the
  message. A run's 51 fit in a pipe, but one that's already full still holds it up.
- A carriage return counts toward a line's 100 bytes. So does a byte-order mark, which is allowed
  only at the start of the input.
- The half second of silence starts once the latest answer has been written.
- At a signal or a failed read, input that hasn't been answered yet is dropped, and isn't reported
  as garbled.
- SIGHUP and SIGQUIT stop the pointer as Ctrl-C and SIGTERM do. The program then ends by the signal.
  It waits as long as it takes for the last `0,0` to be written, unless a second Ctrl-C kills it.
- Ctrl-Z waits in the same way, and then exits with 148. Only in the moment that the program takes
  to start, before anything is printed, does it still suspend it.
- If the C side crashes on a reading, that line gets `0,0`, and steering ends with exit code 101.
- Nothing is printed after a failed write, since part of its line may have got through.
