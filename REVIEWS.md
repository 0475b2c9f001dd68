# Reviews

## 2027-01-07, at bfa0eac
There are four bugs, in saving, exporting, reopening and reading keys. I found no wrong flooding
level, low spot or leak. All of this was seen in the built program. ⏎ stands for Enter.

### Bugs, worst first
**1. A run whose folder was moved overwrites another run's sketch.**
- Input: open samples/harbor.asc with the folder `work`, press `s`, and suspend with Ctrl-Z. Set the
  folder aside with `mv work work.old`. Open `work` afresh, type `g11 22`⏎ `l` `g11 36`⏎ ⏎ `3.5`⏎,
  and quit. Go back to the first run with `fg`, and type `g0 3`⏎ `s` `q`. Two terminals do the same,
  with no Ctrl-Z.
- Right: the second run's levee is kept. NOTES.md says "My work isn't lost" and "One run at a time
  can use a folder".
- Seen: the first run saves over work/sketch.json, and the levee is in neither folder. There's no
  warning, and the exit code is 0.

**2. A failed export goes unreported if another key is waiting.**
- Input: on the sample, press `s` and `e`, draw the levee above, and let it be saved. Then make
  writes fail, as on a full disk (I set the run's file size limit to 0, with SIGXFSZ ignored). Send
  `eq` together, as keys are when they're typed during a flood. For a quicker case, make a folder
  called low-spots.csv in a new work folder, and send `seq`.
- Right: she's told that the export failed, as she is after `e` alone. Otherwise she takes the files
  to be for the present sketch (rule 6), and `e` `q` is how the tour ends.
- Seen: nothing is drawn or printed, and the exit code is 0. In the first case the earlier export is
  still there and looks whole, but edited.asc has no levee. In the second, edited.asc has just the
  line that says to export again. `e` and an arrow hide the failure too. With `q` typed 50 ms after
  `e`, on 2,000 by 2,000 cells, the message was on the screen for about 10 ms.

**3. A sketch is refused on the same map, if its header gives the place in the other form.**
- Input: mark the sea on a map with `xllcenter 4.1005`, `yllcenter 52.3005` and `cellsize 0.001`,
  or on the same heights with `xllcorner 4.1` and `yllcorner 52.3`. Open that folder with the other
  map. A GIS program may change the form when the heights are revised.
- Right: it opens. NOTES.md says "A saved sketch opens on any map with the same size, place and cell
  size".
- Seen: "it was drawn on a map of another size or place", and exit code 1. The first map's export
  has `xllcorner 4.1000000000000005`. The sketch is left alone.

**4. Esc, `[` and the key after them are dropped if they're typed during a flood.**
- Input: on 2,000 by 2,000 cells, press `+` on a levee. While that floods, type Esc, `[` and `e`,
  about 0.1 s apart.
- Right: the sea goes down by 0.1 m and the export is written, since keys that are typed ahead do
  what they'd do one at a time. They do with `]` in place of `[`.
- Seen: the sea stays at 0.00 m, and there's no export and no message. With `-` in place of `e`, the
  edit is lost. No arrow key sends those bytes.

### For the owner to decide
Most of these are named in README.md or NOTES.md, and each could hurt. The first two are on nine
rows of `-1 0 0 0 0`, with a levee from 2 0 to 2 8.
- **`p` can leave a levee lower than it was.** With crests of `2 10` and no sea yet, `p` takes 2.5
  at 2 1. Once the sea is marked at 0 4, the cell 2 2 floods at 3.571 m, against 4.00 m without the
  raise, and the five cells after it are lower too. The one warning names 2 2 alone, and goes at the
  next key. With the sea marked first, the same height is refused.
- **`p` refuses a true height even on a levee that was drawn level.** With a crest of 2, raise 2 4
  to 4. Then 2.4 at 2 1 is refused, though the crest there is 2. This is NOTES.md's open question.
  In generated sketches, about one raise in ten was refused in this way.
- **A diagonal creek carries no water, and nothing says so.** With a diagonal of -1 m across ground
  of 5 m, and the sea at one end, the other end floods at 5.00 m.
- **An export replaces files that it didn't write.** A culverts.csv of her own in the folder is
  overwritten without a question. The folder can be `.`, where she keeps her data.

### What I tried, and found right
- 2,000 generated sketches, typed into the program and compared with a separate model. They had
  rings, lines that double back, slants, crossings, culverts, missing data, two seas, about 5,000
  raises by `p`, undo, redo and restarts. I compared the edited map, the levels and the basins, and
  checked that closing the leaks keeps the neighborhood dry and that each one is needed.
- Maps that are cut short, doubled or empty, or have CRLF, tabs, decimal commas or odd markers for
  missing data. Sketches that are cut short. Links to the map, the folder and its files, an export
  as the next map, and a second run by way of a link.
- The tour, screens from 0 by 0 to 250 by 70, resizing, pasting, and a way through 16 culverts.
- Closing the terminal during an edit or an export: an edit that had been shown was always saved.
- 4,000 by 4,000 cells: about 6 s for an edit or an export, and 4 s for the leaks. With most of the
  map as the neighborhood, each key takes 0.2 s.

## 2027-01-07, second review, at 7fe3f5b
There are three more bugs: one in a flooding level, and two in what's named. The code is the same as
above, so those four still stand. All of this was seen in the built program.

### Bugs, worst first
**1. A levee's low end holds above its crest height, if it meets the edge at a shallow angle.**
- Input: three rows, each of -1 and then thirteen 0s. Mark the sea at 0 1, and draw a straight levee
  from 1 0 to 12 2 with crests of `2 5`. Trace 13 0, set the sea to 2.4, and press `k`.
- Right: it floods at 2.00 m, over the low end, and that's a leak. NOTES.md says that a sea as high
  as a crest gets over it, and that water can cross at a barrier's end. README.md's Limits give two
  exceptions, a sharp bend and a point between two higher ones, and this is neither.
- Seen: it floods at 2.692 m. The panel counts 0 leaks, and leaks.csv has no rows, with the sea
  0.4 m over the crest and no warning. The levels do fit edited.asc, whose first row begins
  `-1 2 2 2.461 2.692 0`. It's the same if the levee ends against high ground instead of the edge.
- Of 3,000 generated levees from edge to edge, with one low point and no sharp bend, 65 held too
  high. In each, the low point was an end, on a leg at a slant of 1 in 3 or less to the edge.

**2. A low spot is named for the wrong culvert, if two share their outer mouth.**
- Input: the rows `-1 1 5 0 0`, `-1 5 5 5 5` and `-1 5 5 0 0`, with the sea at 0 0. Draw a culvert
  from 1 0 to 3 2, and then one from 1 0 to 3 0, and give each a floor of 0. Trace 4 0, set the sea
  to 2, and export.
- Right: the low spot is culvert 2, the only one that leads there. NOTES.md says "If several share
  the mouth, it's the one that brings the water".
- Seen: the panel says "Through culvert 2", but gives the low spot as "culvert 1 at 1 0". In
  low-spots.csv both basins are put down to culvert 1, while leaks.csv has culvert 2. With culvert 1
  erased, the cell still floods at 1.00 m. With the suggested floors of 1, the names are right.

**3. Zoomed out, the panel gives another cell's feature and height as the cursor's.**
- Input: on the sample at 80 by 24, take the tour as far as its culvert. Draw a second one from 8 28
  to 13 28, with a floor of 2.5. Type `}` `}` `k` ⏎, which goes to the only leak, culvert 1.
- Right: the panel has culvert 1 and 1.10 m. NOTES.md says that, zoomed out, "The panel is always
  about the cursor's own cell".
- Seen: under "Cell 13 29" it has "culvert 2  2.50 m". Likewise at 11 29 it has "levee 1", while `p`
  says that there's no barrier there. The line shows what the editing keys would change, so it may
  be NOTES.md that's wrong.

### For the owner to decide
- **Going to a leak and pressing `x` can erase something else.** In bug 3, `x` erases the sound
  culvert 2, says so, and leaves the leak. `+` on a levee likewise raises a higher road in the same
  tile. That's NOTES.md's rule, but on a large map a tile is many cells wide.
- **A typed height is added to the suggested one.** Where a culvert's floor is offered as 1, typing
  `0.5`⏎ makes it 10.50 m, and its flooding is gone. `h` `3`⏎ on a levee of 2 m makes it 23 m. The
  line shows this before Enter, but nothing queries it.
- **The cursor can start on a blank cell inland,** since no data counts as the lowest. On the rows
  `-2 0 3 0 -1 -9999` and `-2 0 3 0 -1 4`, the tour's opening `s` marks 5 0 as the sea. The real sea
  is then exported as a basin that floods at 3 m, with no warning.
- **Files that change during a run aren't noticed.** If sketch.json is deleted, `e` `q` exits with 0
  and doesn't save it again. A backup that's copied over it is overwritten at the next edit. After
  the map is revised, `e` exports the old ground.
- **A culvert can be blamed for a dip that it has no part in.** On the rows `-1 1 0 0 0`,
  `-1 5 5 5 5` and `-1 5 5 0 5`, with the sea at 0 0, draw one from 1 0 to 3 2. The way to 4 0 is
  all over land, but its low spot is "culvert 1", even with the other mouth under a levee of 9 m.
- **Missing data can go unmentioned (rule 9).** A terminal of 16 rows shows a trace's level, and has
  only "…" for the warning. And with `NODATA_value -9999.9`, cells of -9999.900390625, which is that
  number as a 32-bit float, are taken for real ground.
- **Enter is dropped if it's typed while the map loads.** `g0 3`⏎ `s` then leaves the question open,
  with `0 3s` in it.

### What I tried, and found right
- 300 runs of 90 random keys, with the lists, the help and the keys that edit an answer, on screens
  from 20 by 4 up. Typed ahead or one at a time, they gave the same screen and files, and no panic.
- 200 headers in degrees and meters, by corner or center: the sketch reopens on the map and on a
  copy of its export, and the exported x and y are right.
- Odd numbers at a question, a map from a pipe, odd folder names, and closing the terminal with
  hangups ignored.
- On up to 4,000 by 4,000 cells, an edit was saved within 0.1 s of being shown, even with another
  edit or an export right behind it.
- Flat, noisy, checkered and falling maps of 2,000 by 2,000 cells, and a sketch of 200 long roads:
  an edit, a list or an export takes about 2 s at most. A maze with a way of 2 million cells works,
  at about half a second for each key.
