# A Joystick That Fits

`joyfit` fits a pointer joystick to someone who can push farther in some directions than in others.
It keeps the centering of the older C module in legacy/, and replaces that module's one speed curve
with a table for each of eight directions. It compares old and new at all 3,969 positions of the
stick, and draws a map of the changes for the user to approve.

## Try it
Build it with `stet release -o out/joyfit`, which needs a C compiler, and keep out/ together.
example/ has made-up samples from someone whose reach is short to the left.

    cp -r example sam
    out/joyfit fit sam --top-speed 600 --lock right --lock down-right

Open sam/map.html in a browser. If it looks right, approve it with the code at its foot, and steer:

    out/joyfit approve sam CODE
    printf '144,132\n80,128\n176,128\n' | out/joyfit steer sam

That prints `0,0` for a hand at rest, `-600,0` for a short push left, and `108,0` for the same push
to the right, as before. A last `0,0` stops the pointer, since the input has ended.
`out/joyfit old-curve` steers with the old module alone, for comparison.

## Your own samples
A folder needs two CSV files, each with the heading `x,y` as its first line. Readings are from 0 to
255, and 128 is the center. As on a screen, y grows downward.

- **resting.csv** has readings taken while the hand rests on the stick.
- **reaching.csv** has readings taken while holding a comfortable full push, a few in each
  direction. Leave out the way there and back.

**One stray sample can widen the zone or set a reach, so check both on the map.**

A fit is refused if half or more of your pushes up, down, left or right don't get past the resting
zone's edge on that side.

| Option of `fit` | What it chooses |
|-|-|
| `--top-speed N` | The fastest that the pointer may go, in pixels a second. It's required. |
| `--min-speed N` | The slowest that a push in an unlocked direction goes, from 2 pixels a second to the top speed. |
| `--lock DIRECTION` | A direction that keeps the old curve, such as `up` or `down-left`. Repeat it for more. The old curve goes up to 600, so a lock needs a top speed of about that. |
| `--resting-zone LEFT RIGHT UP DOWN` | How far the resting zone extends, from 0 to 30 steps of four counts. By default it's one step beyond the resting samples. |
| `--from-rest` | Aims the pointer from where the hand rests, and not from the stick's center. |

## If a small push crawls
With `--min-speed 60`, a push past the resting zone that would go slower than 60 pixels a second
goes at 60, the way that you push. Each axis is rounded toward zero, so a small push exactly
down-right gives `42,42`. Faster pushes stay as they are. The minimum is part of the fit, so the
summary, the map and the code go by it, and `steer` needs no option.

**A higher minimum makes small targets harder to hit.** A minimum also speeds up any drift outside a
chosen zone.

Your locks come first. A locked direction keeps the old curve, however slow, so unlock it to give it
the minimum. A minimum above the top speed is a bad option, but the two may be equal.

## If your hand rests off-center
Use `--from-rest` if the pointer veers toward the side where your hand rests, as when a push
straight up goes up and to the right. Your *rest point* is the median x and the median y of the
resting samples. The eight directions then start there, and in an unlocked one the pointer heads
along the line from there to the stick. A locked direction keeps its old heading as well as its
speed. A `--resting-zone` has to hold the rest point.

The map marks the rest point with a ring, and gains a picture, "Aim". That colors the positions
that are turned by more than 22.5 degrees, and has arrows for the old and new headings.

**The option has a limit.** The resting zone still holds the center, so that letting go stops the
pointer. A push back toward the center therefore moves nothing until it's past the zone. A hand that
can't get that far needs the stick remounted.

## Steering
`steer` and `old-curve` answer each line `X,Y` with a velocity in pixels a second. Reading the
device and moving the real pointer are left to the programs on either side.

**The sender must end each reading with a newline, and must keep repeating it while the stick is
held still,** well within every half second. A carriage return before the newline is fine.

**Part of a line can look like a whole reading, so start `steer` before the sender.**

- If the pointer is moving, one `0,0` stops it after half a second with no whole line. The next
  reading steers as usual.
- It's also stopped when the input ends or can't be read, and on Ctrl-C, Ctrl-Z or SIGTERM. Ctrl-Z
  ends steering, and doesn't suspend it.
- A garbled line gets `0,0` and a message, and steering goes on. A last line with no newline is
  garbled, and so is a line with more than 100 bytes before its newline, as soon as it's too long.
- Only a run's first 50 garbled lines are reported. The 51st brings a message that says so, and the
  rest just get their `0,0`.

**A killed program can't stop the pointer,** as after `kill -9` or a second Ctrl-C, and nor can one
whose output fails, or that's suspended by `kill -STOP`. So the program that moves the pointer
should stop it when its own input ends or goes quiet, and on Ctrl-Z if it's in the same pipeline.

The exit code is 1 for a refusal or a garbled reading, and 2 for a bad option, or a file or input
that can't be used.

## What's proved
The *origin* is the stick's center, or with `--from-rest` the rest point. A direction's *middle* is
the line from the origin straight that way, and the direction covers 22.5 degrees on each side. A
*position* is a reading after the C code has centered it. That centering is only tested.

**The pointer,** for any fit and any old curve:
- A position inside the resting zone doesn't move the pointer, and nor does the center.
- Outside that zone, a locked direction gives exactly the old velocity.
- No position is faster than the top speed, diagonals included.
- A lock is refused exactly when it would break the top speed. The refusal names a lock that's at
  fault, and the lowest top speed that would do.
- In an unlocked direction, the pointer goes the way that you push from the origin, and never
  against it. Each axis is rounded toward zero.
- Along an unlocked direction's middle, the speed comes from its table. Off the middle, it's
  somewhere between that and the neighboring direction's speed. Just where is only tested.
- With a minimum, a slower speed in an unlocked direction is raised to it before rounding, but never
  past the top speed. Every unlocked push past the zone then moves the pointer.
- A minimum never slows the pointer, along either axis. Where the same fit without it goes at least
  that fast, it changes nothing.
- Working out a position's velocity never crashes.
- Each position's old velocity is what the C code answered for that position. That the C code
  answers rightly is only tested.

**The fit,** for any samples and choices.
- The proposal that's saved has the top speed, minimum, locks and zone that were given as options.
- Its minimum is never above its top speed.
- A minimum changes no zone, rest point, reach or table.
- Every row of the two files is used as a sample.
- A default zone holds the center and every resting sample, with just one step to spare.
- There's a rest point exactly when `--from-rest` was given. It's the median of the resting samples
  on each axis, and is inside the zone. If it's the center, the option changes no velocity.
- A direction's reach is the median distance of its own reaching samples from the zone. With none,
  it's the mean of the nearest measured reach on each side. No reach goes past the rim.
- If up, down, left or right has samples, most of them are past the zone's edge on that side. So
  they'd still leave the zone if they were made straight.
- An unlocked direction's table never falls, and gets to the top speed at that reach. So a push
  that far along the direction's middle gives the top speed, less rounding, and a push to the rim
  there always does.
- Outside the zone, a push in an unlocked direction always moves the pointer. The exception is on
  the side next to a locked direction, where the old speed was a pixel a second or less.
- Once the files are read, the samples are refused only for the reasons in NOTES.md, and fitting
  tables to them never crashes. That a good file can be read is only tested.

**The map.** Drawing it is only tested, including its counts, colors, ring, borders and arrows.
These facts behind the drawing are proved:
- Every position is compared, and is called "exactly as before" just when it is. Whether a changed
  one is called faster or slower is only tested.
- A position counts as turned for "Aim" exactly when its old and new velocities both move the
  pointer, and are more than 22.5 degrees apart.
- The zone's box covers the squares of the resting zone, and no part of any other.
- The reach line has a corner on the middle of each direction, in the first square that's as far as
  its reach.
- A direction's name ends in "(locked)" exactly when it's locked.
- The map is drawn from the same fit as the proposal, and saving counts as done only if both are saved.

**The approval.** Codes are compared each time `approve` or `steer` starts, and what's proved is
that nothing gets around that check.
- Only `approve` saves approved.json. It saves just the proposal, and only if the code that was
  typed is that proposal's.
- `steer` runs only the fit in approved.json, and only if that fit still has the saved code. It
  answers a reading with that fit's velocity, or with `0,0` if the C side crashed.
- The code is a hash of every position's old and new velocity, with none left out.

The code is only 32 bits of SHA-256, so two fits share one about once in four billion. It guards
against mix-ups, and not against someone who can edit the folder and work out a code.

**Steering,** by `steer` or `old-curve`. The proofs are about what's printed, and not how soon. They
don't cover the program itself crashing or being killed or suspended, or a call to the C code that
never returns. Any of those can leave the pointer moving.
- When steering ends, the last velocity printed is `0,0`, if any was printed, unless a write failed.
  That Ctrl-Z, another signal or the end of the input ends it is only tested.
- Only a well-formed line moves the pointer. That's two whole numbers from 0 to 255, x and then y,
  with a comma between them and a newline after at most 100 bytes. Spaces around a number are fine.
- A line gets one answer, at its newline or its 101st byte, before any later input is looked at. No
  more of it than that is kept. That no input is skipped, and that a last line with no newline is
  answered, are only tested.
- The only other thing printed is a `0,0` that stops a moving pointer. That half a second of silence
  brings one, and no sooner, is only tested.
- `steer` stops the pointer before it reports a garbled line.
- However many lines are garbled, they bring 51 messages at most.

## What's only tested or checked
The C code isn't proved, and nor is its glue. It runs in a sandbox, and the range of its answers is
checked on every call. The limits on a saved fit are checked as it's read.

Besides what's named above, these are only tested: reading the options, the summary and the
messages, making a file's path from its name, that `approve` and `steer` go ahead once a code
matches, that `old-curve` prints the old velocities, and fitting or approving through crashes or
beside another run.

Tests read the map back from its HTML. They check its marks for generated zones, reaches, locks and
rest points, and compare squares and arrows with what `steer` and `old-curve` print. No test shows
the page in a browser. A script checks the spec's three rules, the heading and the minimum on all
65,536 raw readings, through the built program, with and without `--from-rest` and `--min-speed`. It
also works out the approval code from what that printed.

Steering's output and its timing are compared with a plain model, on generated lines, parts of lines
and pauses. Scripts send the built program a silence, a SIGTERM, a line of 200 MB, and 100,000
garbled lines whose messages nobody reads. They also send Ctrl-C and Ctrl-Z, both to it and to its
process group.
