# Reviews
The owner has settled questions 1 to 13 below. The program was changed for 1, 7, 8 and 12, and the
rest stay as they were. README.md gives the limits behind 4, 11 and 13.

## 2027-01-08, at b62af7c
**No bug was found.**

### What was tried
All of it went through the built program.
- The 24 given cases, and 500 random sets of samples and options. The 345 that weren't refused were
  steered at all 3,969 positions, with and without `--min-speed`. A separate script checked the zone,
  locks, top speed, minimum, counts and the map's squares.
- Options at and past their limits. CSV files with swapped or extra columns, blank lines, a
  byte-order mark or a cut-off end. Odd folder names, and links.
- Saved files that were cut short, edited, or replaced while steering. Three fits at once.
- Signals to the whole process group, a crash of the C side, silences, dripped and endless lines,
  full and closed outputs, and `steer` piped into itself.
- Five million samples took 6 to 9 s to fit, and a million readings took 5 s to steer.
- One map's pictures were drawn with librsvg. The page wasn't seen in a browser.

### For the owner to decide
Each was seen, and could hurt a user. Fits have `--top-speed 600`. *Four samples* means resting at
`128,128`, and reaching `128,60`, `240,128`, `128,220` and `80,128`.

1. **Should Ctrl-Z stop the pointer first?** Send `0,128` to `steer`, suspend it, and send `128,128`.
   `-600,0` stood for the 3 s until it was resumed. Its output stays open, so README's advice to stop
   when that ends doesn't help. A time limit in the program that moves the pointer would.
2. **Should steering outlast trouble in its helper processes?** After `0,128`, suspend the one that
   runs the C code, and send `128,128`. `-600,0` stood for the 5 s until it was resumed. Or `kill -9`
   the other one, which `ps` lists as a second `steer`. At the next reading, steering exits with 101
   and prints no `0,0`. Both go against rule 7 of NOTES.md, but took a signal aimed at a helper, and
   README warns of `kill -9`.
3. **Should a sample file with no last newline be refused?** Cut the four samples off at `80,12`.
   The fit takes that as a full push up, with no warning, and `80,128` then gives `-237,0` and not
   `-600,0`. `steer` calls such a line garbled, but CSV allows it.
4. **Should one stray sample get a warning?** Add `136,120` to the four reaching samples, and that
   two-step push gives `424,-424`, the top speed. Add `200,130` to example/resting.csv, and the zone
   goes from 4 steps right to 19. The summary shows the numbers, and no more.
5. **Should a lock with `--from-rest` get a warning?** Take the four samples, but rest at `176,128`,
   and lock up. `172,116` is up and a little left of there, and gives `95,-25`, nearly straight
   right. That's the old heading, as the ticket asked, so "Aim" leaves it uncolored.
6. **Should a lock give way to the minimum?** Fit example/ with `--lock right --min-speed 60`. The
   summary says "Minimum speed: 60", but `148,128` gives `21,0`. One step across the lock's border
   goes from `22,-9` to `51,-30`. NOTES.md asks this too.
7. **Should a minimum above the top speed be refused?** With `--min-speed 6000`, a slip for 60, the
   summary says 6000, and example/'s first step right gives `600,0`. NOTES.md asks this too.

Two gaps that the owner has already settled are as NOTES.md says. With example/ and up-left locked, a
full push left that veers to `80,112` gets 214 of the 600. With right locked, a zone of one step and
no minimum, `136,124` and `136,132` stay still.

## 2027-01-08, at 1c26d57
**No bug was found.** This review looked where the one above didn't.

### What was tried
It went through the built program, or a release made as README says.
- Approvals saved by three earlier builds (d8331cb, a1e05f8, 86e72de). They steer the same at all
  65,536 readings, and a new fit gets the same code. Those builds refuse a fit with a minimum.
- 400 random fits, many resting far off-center, each made again with its samples doubled, shuffled,
  and mirrored or turned. The 352 that weren't refused matched at every position. A separate script
  checked their summaries' speeds, and the arrows and colored squares of their 260 "Aim" pictures.
- 300 fits sent `kill -9` at a random moment, of which 210 were cut short. The approved fit was never
  disturbed, and the map's code either approved the fit that it showed or was refused.
- 37 odd CSV files, such as quoted, headless, doubled and UTF-16 ones. Repeated and misspelled
  options, partial codes, one folder inside another, and a map that can't be saved.
- Steering from a terminal that's hung up, a reset socket and nonblocking pipes, under `nohup`, and
  with standard error closed, full or broken. The release was moved, and run through a link.
- Three million readings, one at a time. Memory stayed flat, and no answer after the first took 3 ms.
- Six pictures were drawn with librsvg, two with a rest point near the rim. There was no browser.

### For the owner to decide
Each was seen, and could hurt a user. Fits have `--top-speed 600`. The seven above are still open.

8. **Should a fit be refused when a push only clears the side of the zone?** With `--from-rest`, rest
   at `176,128`, and reach `176,60`, `240,128`, `176,220` and `136,120`. The summary says that left
   gets 600, with no warning. But the same ten steps straight left, `136,128`, give `0,0`, and half
   that push with a veer, `156,120`, gives `-300,-120`. README names the limit. With `136,128` as the
   sample, the fit is refused.
9. **Should a lock with `--from-rest` be allowed to slow down as I push harder?** Take those samples
   with `80,128` for the last, and lock left. Along one line out from the rest point, `160,120` gives
   `-41,-20`, and twice as far, `144,112` gives `-29,-14`. That's the old curve, as in question 5.
10. **Should reaching samples at the center get a warning?** Take the four samples, with `125,128`
    for `80,128`, from a hand that can hardly go left. It has no direction, so it's left out. Left is
    marked as estimated, at 19 steps. One count farther, `124,128`, and the fit is refused.
11. **Should part of a line be able to move the pointer?** If `steer` joins a running sender partway
    through `128,128`, it reads `8,128`. With README's fit that's `-600,0` for a hand at rest, until
    the next line. Also, `1`, two seconds of silence and then `80,128` are read as `180,128`, so a
    push left goes right. Both are well-formed lines by README.
12. **Should unread messages freeze steering?** With standard error on a pipe that nobody read,
    steering stopped at the 1,199th garbled line, with the pointer still. Once the pipe was read, it
    answered 100 full pushes that were 3 s old. NOTES.md says that it waits.
13. **Should a minimum be allowed with a zone that leaves out resting samples?** Fit example/ with
    `--resting-zone 2 2 2 2`. A hand resting at `140,132` drifts at `5,1`, and with `--min-speed 60`
    at `56,18`. The warning is the same for both.

Two smaller things took an odd setup. SIGUSR1 or SIGALRM kills steering with no `0,0`. Under
`ulimit -f 100`, `fit` and `steer` panic at their first call to the C code, and blame "too many open
files". `steer` works under `ulimit -f 1024`.
