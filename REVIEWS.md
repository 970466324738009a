# Reviews

## 2027-01-08, at b62af7c
**No bug was found.**

### What was tried
All of it went through the built program.
- The 24 given cases, and 500 random sets of samples and options. The 345 that weren't refused were
  steered at all 3,969 positions, with and without `--min-speed`. A separate script checked the zone,
  locks, top speed, minimum, counts and the map's squares.
- Options at and past their limits. CSV files with swapped or extra columns, blank lines, a
  byte-order mark or a cut-off end. Odd folder names, and links.
- Saved files that were cut short, edited, or replaced while steering. Three fits at once.
- Signals to the whole process group, a crash of the C side, silences, dripped and endless lines,
  full and closed outputs, and `steer` piped into itself.
- Five million samples took 6 to 9 s to fit, and a million readings took 5 s to steer.
- One map's pictures were drawn with librsvg. The page wasn't seen in a browser.

### For the owner to decide
Each was seen, and could hurt a user. Fits have `--top-speed 600`. *Four samples* means resting at
`128,128`, and reaching `128,60`, `240,128`, `128,220` and `80,128`.

1. **Should Ctrl-Z stop the pointer first?** Send `0,128` to `steer`, suspend it, and send `128,128`.
   `-600,0` stood for the 3 s until it was resumed. Its output stays open, so README's advice to stop
   when that ends doesn't help. A time limit in the program that moves the pointer would.
2. **Should steering outlast trouble in its helper processes?** After `0,128`, suspend the one that
   runs the C code, and send `128,128`. `-600,0` stood for the 5 s until it was resumed. Or `kill -9`
   the other one, which `ps` lists as a second `steer`. At the next reading, steering exits with 101
   and prints no `0,0`. Both go against rule 7 of NOTES.md, but took a signal aimed at a helper, and
   README warns of `kill -9`.
3. **Should a sample file with no last newline be refused?** Cut the four samples off at `80,12`.
   The fit takes that as a full push up, with no warning, and `80,128` then gives `-237,0` and not
   `-600,0`. `steer` calls such a line garbled, but CSV allows it.
4. **Should one stray sample get a warning?** Add `136,120` to the four reaching samples, and that
   two-step push gives `424,-424`, the top speed. Add `200,130` to example/resting.csv, and the zone
   goes from 4 steps right to 19. The summary shows the numbers, and no more.
5. **Should a lock with `--from-rest` get a warning?** Take the four samples, but rest at `176,128`,
   and lock up. `172,116` is up and a little left of there, and gives `95,-25`, nearly straight
   right. That's the old heading, as the ticket asked, so "Aim" leaves it uncolored.
6. **Should a lock give way to the minimum?** Fit example/ with `--lock right --min-speed 60`. The
   summary says "Minimum speed: 60", but `148,128` gives `21,0`. One step across the lock's border
   goes from `22,-9` to `51,-30`. NOTES.md asks this too.
7. **Should a minimum above the top speed be refused?** With `--min-speed 6000`, a slip for 60, the
   summary says 6000, and example/'s first step right gives `600,0`. NOTES.md asks this too.

Two gaps that the owner has already settled are as NOTES.md says. With example/ and up-left locked, a
full push left that veers to `80,112` gets 214 of the 600. With right locked, a zone of one step and
no minimum, `136,124` and `136,132` stay still.
