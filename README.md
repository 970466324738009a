# A Joystick That Fits

`joyfit` fits a pointer joystick to someone who can push farther in some directions than in others.
It keeps the centering of the older C module in legacy/, and replaces that module's one speed curve
with a table for each of eight directions. It compares old and new at all 3,969 positions of the
stick, and draws a map of the changes for the user to approve.

## Try it
Build it with `stet release -o out/joyfit`, which needs a C compiler, and keep out/ together.
example/ has made-up samples from someone whose reach is short to the left.

    cp -r example sam
    out/joyfit fit sam --top-speed 600 --lock right --lock down-right

Open sam/map.html in a browser. If it looks right, approve it with the code at its foot, and steer:

    out/joyfit approve sam CODE
    printf '144,132\n80,128\n176,128\n' | out/joyfit steer sam

That prints `0,0` for a hand at rest, `-600,0` for a short push left, and `108,0` for the same push
to the right, as before. `out/joyfit old-curve` steers with the old module alone, for comparison.

## Your own samples
A folder needs two CSV files with the columns `x,y`. Readings are from 0 to 255, and 128 is the
center. As on a screen, y grows downward.

- **resting.csv** has readings taken while the hand rests on the stick.
- **reaching.csv** has readings taken while holding a comfortable full push, a few in each
  direction. Leave out the way there and back.

| Option of `fit` | What it chooses |
|-|-|
| `--top-speed N` | The fastest that the pointer may go, in pixels a second. It's required. |
| `--lock DIRECTION` | A direction to keep as it is, such as `up` or `down-left`. Repeat it for more. The old curve goes up to 600, so a lock needs a top speed of about that. |
| `--resting-zone LEFT RIGHT UP DOWN` | How far the resting zone extends, from 0 to 30 steps of four counts. By default it's one step beyond the resting samples. |

`steer` answers each line `X,Y` with a velocity in pixels a second. Reading the device and moving
the real pointer are left to the programs on either side of it. The exit code is 1 for a refusal or
a garbled reading, and 2 for a bad option or a file that can't be used.

## What's proved
For any tables, and whatever velocities the old curve gives:
- A position inside the resting zone doesn't move the pointer, and nor does the center.
- Outside that zone, a locked direction gives exactly the old velocity. A direction is the
  positions less than 22.5 degrees from its line.
- No position is faster than the top speed, diagonals included.
- Locks and a top speed are refused together exactly when they can't both be kept.
- An unlocked direction never sends the pointer against the stick, and no position panics.
- A fit keeps the top speed, locks and zone that were chosen, and a default zone holds every
  resting sample.
- The comparison covers every position, and calls one unchanged exactly when it is.

The claims have their own definitions of being in the zone, of a locked direction and of a position's
old velocity, and the code's lookups are proved to agree with them.

## What's only tested or checked
The C code isn't proved. It runs in a sandbox, and the range of its answers is checked on every call.
The approval code is checked each time `approve` or `steer` starts.

These are tested: collecting the old velocities from C, measuring reach, that a push in a fit with
no locks always moves the pointer, drawing the map, reading options and files, printing velocities,
and approving through crashes or beside another run. A script also checks the first three rules
on all 65,536 raw readings, through the built program.
