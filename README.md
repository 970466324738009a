# A Joystick That Fits

`joyfit` is for someone who steers a computer's pointer with a joystick, and can push farther in
some directions than in others. The older C module in legacy/ has one speed curve for every
direction, so the pointer is slow wherever you can't push far. `joyfit` replaces that *old curve*
with speeds that are fitted to samples of your own hand. It draws a map of what would change, and
steers with the fit only once you've approved that map.

## Four terms
- A **step** is the unit of the stick's travel. The stick reports an x and a y from 0 to 255, where
  128 is the center and y grows downward. The C module centers that *reading*, at four counts to a
  step. The result is one of 3,969 *positions*, out to the rim at 31 steps on each side.
- The **resting zone** is a box of positions in which the pointer stays still. It holds the center,
  and by default it goes one step beyond wherever your hand rested.
- A **reach** is how many steps beyond that zone you can comfortably push. You have one for each of
  eight directions: up, down, left, right and the four diagonals. A fit gives you your top speed at
  your reach, and slower speeds on the way there.
- A **lock** keeps the old curve in a direction that already feels right.

## Try it
You'll need Stet and a C compiler. Run these commands from the top of this project. The first builds
the program into out/, whose files have to stay together.

    stet release -o out/joyfit

**1. Fit.** example/ has made-up samples from Sam, whose reach is short to the left. Copy them to a
folder of Sam's own, and fit them with a top speed of 600 pixels a second and two locks:

    cp -r example sam
    out/joyfit fit sam --top-speed 600 --lock right --lock down-right

That prints:

```text
Top speed: 600 pixels a second.
Resting zone, in steps: 2 left, 4 right, 1 up, 3 down.

Direction            Reach  Samples  Speed before  Speed now
up                      14        5           161        600
up-right                18        5           300        600
right (locked)          24        5           497        497
down-right (locked)     21        5           418        418
down                    19        5           320        600
down-left               12        5           172        600
left                    10        5           108        600
up-left                  8        5            77        600
Reach is in steps beyond the resting zone.
Speeds are for a straight push that far, in pixels a second.
Before is the old curve, and not a fit that was approved earlier. A lock keeps the old curve.

Of the stick's 3969 positions:
  1381  exactly as before
  2545  faster
    23  slower
    17  now still
     3  now moving

Open map.html to see the changes, and the code to approve.
```

Take the row for left. Going by five samples, Sam can push 10 steps beyond the resting zone that
way. That push used to move the pointer at 108 pixels a second, and now gives the full 600. The two
locked rows keep their speeds. The counts at the end compare old and new at every position, so
"17 now still" means that 17 positions which used to move the pointer no longer do.

**2. Approve.** Open sam/map.html in a browser. It has a square for each position, colored by how
that changes. If it looks right, approve it with the code at its foot. Your own fit will have
another code, but this is Sam's:

    out/joyfit approve sam 17c1fc4a

**3. Steer.** Send it three readings:

    printf '144,132\n80,128\n176,128\n' | out/joyfit steer sam

It answers each with the pointer's velocity, as an x and a y in pixels a second:

```text
0,0
-600,0
108,0
0,0
```

The first is for a hand at rest, and the second is for Sam's short push left. The third is the same
push to the right, which the lock keeps as it was. A last `0,0` stops the pointer, since the input
has ended. For comparison, `out/joyfit old-curve` steers with the old module alone.

## Your own samples
Your folder needs two CSV files of readings, each with the heading `x,y` as its first line.

- **resting.csv** has readings taken while your hand rests on the stick.
- **reaching.csv** has readings taken while you hold a comfortable full push, a few in each
  direction. Leave out the way there and back.

A direction covers 22.5 degrees on each side of a straight push that way. Its reach is the median
distance of its samples from the resting zone. If it has no samples, its reach is the mean of the
nearest measured one on each side, and is marked "estimated".

**One stray sample can widen the zone or set a reach, so check both on the map.**

A fit is refused if half or more of your pushes up, down, left or right don't get past the resting
zone's edge on that side.

| Option of `fit` | What it does |
|-|-|
| `--top-speed N` | It sets the fastest that the pointer may go, in pixels a second. It's required. |
| `--min-speed N` | It sets the slowest that a push in an unlocked direction goes, from 2 pixels a second to the top speed. |
| `--lock DIRECTION` | It locks a direction, such as `up` or `down-left`. Repeat it for more. The old curve goes up to 600, so a lock needs a top speed of about that. |
| `--resting-zone LEFT RIGHT UP DOWN` | It sets how far the resting zone extends from the center, from 0 to 30 steps on each side. |
| `--from-rest` | It aims the pointer from where your hand rests, and not from the stick's center. |

## If a small push crawls
With `--min-speed 60`, a push past the resting zone that would go slower than 60 pixels a second
goes at 60, the way that you push. Each axis is rounded toward zero, so a small push exactly
down-right gives `42,42`. Faster pushes stay as they are, and so do your zone and your reaches. The
minimum is part of the fit, so the summary, the map and the code go by it, and `steer` needs no
option.

**A higher minimum makes small targets harder to hit.** A minimum also speeds up any drift outside a
chosen zone.

Your locks come first. A locked direction keeps the old curve, however slow, so unlock it to give it
the minimum. A minimum above the top speed is a bad option, but the two may be equal.

## If your hand rests off-center
Use `--from-rest` if the pointer veers toward the side where your hand rests, as when a push
straight up goes up and to the right. Your *rest point* is the median x and the median y of the
resting samples. The eight directions then start there, and in an unlocked one the pointer heads
along the line from there to the stick. A `--resting-zone` has to hold the rest point.

The map marks the rest point with a ring, and gains a picture, "Aim". That colors the positions
where the old and new velocities both move the pointer, and are more than 22.5 degrees apart. It
also has arrows for the old and new headings.

**The heading can jump at a lock's border.** A locked direction keeps its old heading as well as its
speed, so it still aims from the stick's center, while its neighbor aims from your rest point. Say
that you rest at `176,128` and lock up. Then `160,88` goes up and to the right, but `156,88`, one
step away, goes up and to the left.

**The option has a limit.** The resting zone still holds the center, so that letting go stops the
pointer. A push back toward the center therefore moves nothing until it's past the zone. A hand that
can't get that far needs the stick remounted.

## Steering
`steer` and `old-curve` answer each line `X,Y` with a velocity. X and Y are whole numbers from 0 to
255, and may have spaces around them. Reading the device and moving the real pointer are left to the
programs on either side.

**The sender must end each reading with a newline, and must keep repeating it while the stick is
held still,** well within every half second. A carriage return before the newline is fine.

**Part of a line can look like a whole reading, so start `steer` before the sender.**

- If the pointer is moving, one `0,0` stops it after half a second with no whole line. The next
  reading steers as usual.
- It's also stopped when the input ends or can't be read, and on Ctrl-C, Ctrl-Z or SIGTERM. Ctrl-Z
  ends steering, and doesn't suspend it.
- A garbled line gets `0,0` and a message, and steering goes on. A last line with no newline is
  garbled, and so is a line with more than 100 bytes before its newline, as soon as it's too long.
- Only a run's first 50 garbled lines are reported. The 51st brings a message that says so, and the
  rest just get their `0,0`.

**A killed program can't stop the pointer,** as after `kill -9` or a second Ctrl-C. Nor can one that
crashes, whose output fails, that's suspended by `kill -STOP`, or whose call to the C code never
returns. So the program that moves the pointer should stop it when its own input ends or goes quiet,
and on Ctrl-Z if it's in the same pipeline.

The exit code is 1 for a refusal or a garbled reading, and 2 for a bad option, or a file or input
that can't be used.

## What's proved
`stet prove` proves the three rules of SPEC.md, for every position, every fit and any old curve:

1. **A position inside the resting zone never moves the pointer.**
2. **Outside that zone, a locked direction gives exactly the old velocity.**
3. **No position is faster than the top speed,** diagonals included.

It proves these too:

- **An unlocked push goes the way that you push,** but for rounding. A straight one gives the top
  speed at your reach, less rounding, and no reach is past the rim.
- **An unlocked push past the zone moves the pointer.** The one exception is beside a lock, in a fit
  with no minimum, where the old speed was a pixel a second or less.
- **A fit keeps your choices.** Its default zone, rest point and reaches come from your samples as
  this page says. Once they're read, samples are refused only for the reasons here and in NOTES.md.
- **A minimum raises the slower unlocked pushes to it,** before rounding, but never past the top
  speed. It never slows the pointer, and changes nothing that already went that fast.
- **The map is made from the fit that's saved with it.** The comparison behind it covers every
  position, and calls one "exactly as before" just when it is.
- **Nothing gets around the approval.** The code is checked each time `approve` or `steer` starts.
  `approve` saves a fit only if you typed its code, and `steer` uses only that fit, and only if it
  still has that code.
- **Only a whole, well-formed line moves the pointer.** A line gets one answer, at its newline or
  its 101st byte. The only other output is a `0,0` that stops a moving pointer, and garbled lines
  bring 51 messages at most.
- **When steering ends, the last velocity printed is `0,0`,** if any was printed. That leaves out
  the cases in the warning above about a killed program.

**The code guards against mix-ups, and not against someone who can edit the folder and work one
out.** It's only 32 bits of a SHA-256 hash of every position's old and new velocity, so two fits
share one about once in four billion.

`stet prove --list-claims` lists every claim exactly.

## What's only tested
- The C code and its glue aren't proved, and that includes the centering and the old curve. They run
  in a sandbox, and the range of their answers is checked on every call.
- Reading the options and the files is only tested, as are the files' paths, the summary and the
  messages. The limits on a saved fit are checked as it's read.
- Between two directions, the exact speed is only tested.
- So is drawing the map, with its counts, colors, ring, borders and arrows, and whether it calls a
  change faster or slower. Tests read it back from its HTML, and none shows it in a browser.
- It's only tested that `approve` and `steer` go ahead once a code matches, and that `old-curve`
  prints the old velocities. So is fitting or approving through a crash, or beside another run.
- All of steering's timing is only tested, including the stop after half a second. So is that a
  signal or the end of the input ends steering, that no input is skipped, and that a last line with
  no newline is answered.

`stet test --scripts` runs the tests. A module's own are beside it in src/, and src/end_to_end/ runs
the whole command, with a file for each subject. The scripts in test/ try the built program on all
65,536 readings, on real signals and on very large inputs.
