# Reviews

## 2027-01-07, at bfa0eac
There are four bugs, in saving, exporting, reopening and reading keys. I found no wrong flooding
level, low spot or leak. All of this was seen in the built program. ⏎ stands for Enter.

### Bugs, worst first
**1. A run whose folder was moved overwrites another run's sketch.**
- Input: open samples/harbor.asc with the folder `work`, press `s`, and suspend with Ctrl-Z. Set the
  folder aside with `mv work work.old`. Open `work` afresh, type `g11 22`⏎ `l` `g11 36`⏎ ⏎ `3.5`⏎,
  and quit. Go back to the first run with `fg`, and type `g0 3`⏎ `s` `q`. Two terminals do the same,
  with no Ctrl-Z.
- Right: the second run's levee is kept. NOTES.md says "My work isn't lost" and "One run at a time
  can use a folder".
- Seen: the first run saves over work/sketch.json, and the levee is in neither folder. There's no
  warning, and the exit code is 0.

**2. A failed export goes unreported if another key is waiting.**
- Input: on the sample, press `s` and `e`, draw the levee above, and let it be saved. Then make
  writes fail, as on a full disk (I set the run's file size limit to 0, with SIGXFSZ ignored). Send
  `eq` together, as keys are when they're typed during a flood. For a quicker case, make a folder
  called low-spots.csv in a new work folder, and send `seq`.
- Right: she's told that the export failed, as she is after `e` alone. Otherwise she takes the files
  to be for the present sketch (rule 6), and `e` `q` is how the tour ends.
- Seen: nothing is drawn or printed, and the exit code is 0. In the first case the earlier export is
  still there and looks whole, but edited.asc has no levee. In the second, edited.asc has just the
  line that says to export again. `e` and an arrow hide the failure too. With `q` typed 50 ms after
  `e`, on 2,000 by 2,000 cells, the message was on the screen for about 10 ms.

**3. A sketch is refused on the same map, if its header gives the place in the other form.**
- Input: mark the sea on a map with `xllcenter 4.1005`, `yllcenter 52.3005` and `cellsize 0.001`,
  or on the same heights with `xllcorner 4.1` and `yllcorner 52.3`. Open that folder with the other
  map. A GIS program may change the form when the heights are revised.
- Right: it opens. NOTES.md says "A saved sketch opens on any map with the same size, place and cell
  size".
- Seen: "it was drawn on a map of another size or place", and exit code 1. The first map's export
  has `xllcorner 4.1000000000000005`. The sketch is left alone.

**4. Esc, `[` and the key after them are dropped if they're typed during a flood.**
- Input: on 2,000 by 2,000 cells, press `+` on a levee. While that floods, type Esc, `[` and `e`,
  about 0.1 s apart.
- Right: the sea goes down by 0.1 m and the export is written, since keys that are typed ahead do
  what they'd do one at a time. They do with `]` in place of `[`.
- Seen: the sea stays at 0.00 m, and there's no export and no message. With `-` in place of `e`, the
  edit is lost. No arrow key sends those bytes.

### For the owner to decide
Most of these are named in README.md or NOTES.md, and each could hurt. The first two are on nine
rows of `-1 0 0 0 0`, with a levee from 2 0 to 2 8.
- **`p` can leave a levee lower than it was.** With crests of `2 10` and no sea yet, `p` takes 2.5
  at 2 1. Once the sea is marked at 0 4, the cell 2 2 floods at 3.571 m, against 4.00 m without the
  raise, and the five cells after it are lower too. The one warning names 2 2 alone, and goes at the
  next key. With the sea marked first, the same height is refused.
- **`p` refuses a true height even on a levee that was drawn level.** With a crest of 2, raise 2 4
  to 4. Then 2.4 at 2 1 is refused, though the crest there is 2. This is NOTES.md's open question.
  In generated sketches, about one raise in ten was refused in this way.
- **A diagonal creek carries no water, and nothing says so.** With a diagonal of -1 m across ground
  of 5 m, and the sea at one end, the other end floods at 5.00 m.
- **An export replaces files that it didn't write.** A culverts.csv of her own in the folder is
  overwritten without a question. The folder can be `.`, where she keeps her data.

### What I tried, and found right
- 2,000 generated sketches, typed into the program and compared with a separate model. They had
  rings, lines that double back, slants, crossings, culverts, missing data, two seas, about 5,000
  raises by `p`, undo, redo and restarts. I compared the edited map, the levels and the basins, and
  checked that closing the leaks keeps the neighborhood dry and that each one is needed.
- Maps that are cut short, doubled or empty, or have CRLF, tabs, decimal commas or odd markers for
  missing data. Sketches that are cut short. Links to the map, the folder and its files, an export
  as the next map, and a second run by way of a link.
- The tour, screens from 0 by 0 to 250 by 70, resizing, pasting, and a way through 16 culverts.
- Closing the terminal during an edit or an export: an edit that had been shown was always saved.
- 4,000 by 4,000 cells: about 6 s for an edit or an export, and 4 s for the leaks. With most of the
  map as the neighborhood, each key takes 0.2 s.
