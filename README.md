# Levee Line Sketchpad

Draw levees, road embankments and culverts on a coastal height map, in the terminal. See the lowest
still sea level that reaches each cell, trace the water's way into a neighborhood, find every leak
into it, and export the edited map with its controlling low spots.

    stet build
    tmp/main samples/harbor.asc tmp/harbor

The first argument is the ground heights in meters, as an Esri ASCII grid (`gdal_translate -of
AAIGrid` makes one). The second is a folder for your work. The sketch is saved there as you draw,
and is there the next time. Press `?` for all the keys.

## A tour of the sample
The sample is a made-up coast, with a polder in the north and a town in the south. The arrows move
the cursor. This tour uses `g`, which goes to a column and row, and ⏎ stands for Enter.

| Type | To |
|-|-|
| `s` | Mark the sea. The cursor starts at the lowest cell on the map's edge |
| `g26 29`⏎ ⏎ | Trace the way into the town. It floods at 1.20 m, over a dip in the dunes, marked `!!` |
| `g11 22`⏎ `l` `g10 29`⏎ Space `g11 36`⏎ ⏎ `3.5 3 3.5`⏎ | Draw a levee with one bend, and a crest height for each point. The town now floods at 3.00 m |
| `g8 29`⏎ `c` `g13 29`⏎ ⏎ ⏎ | Put a culvert under the levee. It lets the water in at 1.10 m |
| `}` `}` `v` | Raise the sea to 2 m, and then see every cell's flooding level |
| `k` ⏎ | List the leaks into the town at 2 m, and go to the only one, which is the culvert |
| `}` | Raise the sea to 3 m. The levee now leaks at its bend too, marked `XX`, and the panel counts 2 leaks |
| `k` ↓ ⏎ `p` `3.5`⏎ | Go to the levee's leak, and raise its crest at that cell. Only the culvert leaks now |
| `o` | List the low spots. Enter goes to one |
| `e` `q` | Export, and quit |

Where a height is offered, as for a culvert's floor, it's highlighted. Enter accepts it, and typing
replaces it. To edit it instead, start with Backspace or an arrow.

## Raising one spot
`+` raises all of a levee or a road, and `h` retypes the heights of its points. `p` raises the crest
at the cursor's own cell, at any zoom. That cell becomes one of the points, and the crest slopes from
it to the points on either side. The barrier stays on the cells that it had.

On a sloping crest, a height that's lower than the next cell's can pull that slope down. If a
flooding level would fall, `p` refuses the height. Otherwise the status line says where the crest
is lower.

## Leaks
A trace shows one way in. `k` lists all that has to be closed to keep the neighborhood dry at the
sea level that's shown. Close a cell by raising it above that sea, and a culvert by erasing it.
Until Esc clears the trace, the leaks are marked `XX`, or `X!` in the low spot's tile, and they
follow each change.

The leaking cells are on the highest line between the neighborhood and the sea, whether that's a
levee, a dune or a slight rise in a field. A culvert leaks if it takes water past that line. Patches
can move the line, since it follows whatever is then highest.

- **The neighborhood's own cells leak** only where the sea can get to them over lower ground.
  Expect that if the ground rises all the way to the neighborhood, if you've selected a cell on a
  bump or a dike, or if a blank margin leads around its defenses. To see the line that shelters a
  polder, select some of its low ground.
- **A sea mark can leak** if a way from it to the neighborhood is all lower than it is. Move the
  mark to deeper water.

## A map with missing data
A cell with no data is a hole, so water can go around a dune by the blank margin of a clipped map.
When the traced way crosses such cells, the panel says how many, and where the last one is. To close
the margin, draw a levee from the high ground out to the map's edge. Here a dot has no data, and the
sea is marked at column 0, row 1:

     .  .  .  .  .  .
    -2  0  3  0 -1  4
     9  9  9  9  9  9

| Type | To |
|-|-|
| `g4 1`⏎ ⏎ | Trace the polder. It floods at -1.00 m, by 5 cells with no data, the last at 4 0 |
| `g2 1`⏎ `l` `g2 0`⏎ ⏎ `3`⏎ | Carry the dune out to the edge with a levee. The polder now floods at 3.00 m |

## What an export writes
| File | What it has |
|-|-|
| edited.asc | The ground with the levees and roads on it |
| culverts.csv | Each culvert's mouths and floor, since a grid can't hold a pipe |
| flood-levels.asc | The lowest sea level that reaches each cell. No data means any level |
| low-spots.csv | Each spot that holds water back from lower ground: what it is, its level, where it is, and the count of cells and the lowest ground in the basin behind it. The largest comes first |
| leaks.csv | Each leaking cell or culvert, for the neighborhood and sea level of that moment: the number and name of its leak, its own height, and where it is. If the leaks are unknown, it has one line that says why |

If an export fails, the status line says so until you export again. If your last export failed or was
refused, quitting prints the reason and exits with 1.

Twin pipes into one basin have a row each, here and on the screen, and each row counts the whole
basin. So the counts of such rows don't add up. Of equal dips in the ground or a crest, only one is
listed. That can also happen to twin pipes whose floors are level with the ground at a mouth.

## Limits
- Water moves between cells that share a side, and through culverts. There are no waves, rain or
  flow rates.
- Water crosses no corner of natural ground. So a diagonal creek that's one cell wide carries none,
  and flooding by it is missed unless a culvert stands in for it.
- A barrier's low point may hold above its typed height at a bend that's sharper than a right angle,
  where the two legs lie side by side, or between two higher points that are next to it. So may a
  low end that lies alongside high ground, or a low point from which the barrier follows the map's
  edge all the way to its next point. The level is then that of the cells that the water has to
  cross.
- A culvert whose mouths are side by side counts as on the way. So it can be named as the low spot,
  though closing it changes nothing.
- Mark each sea yourself. A second sea with no mark isn't noticed, and flooding from it is missed.
  While a mark's ground is above the sea level that's shown, the status line says so.
- A run won't save over a sketch that it didn't read or write, or export beside one. It says so, and
  if that's still true when you quit, it prints its own sketch. Move the other one away, and the run
  saves again. But it looks only just before each write, so a sketch that another program copies in
  at that instant can be lost, or get an exported file beside it. A copy of a version that the run
  did read or write, such as a backup from earlier in that run, is saved over at the next edit.
- An export replaces any file that has one of its names. A map that's revised or a sketch that's
  deleted during a run isn't noticed.
- A sketch can be refused on the same map if the header changes between corner and center.
- A blank cell has to match the header's marker. `NaN` for `nan` is refused, and -9999.900390625 for
  -9999.9 is taken as ground. A header with `dx` and `dy` is refused.
- The cursor can start on a blank cell inland, where `s` marks the wrong sea.
- Zoomed out, `x` and `+` can take another feature in the tile than the leak that you chose.
- Esc, `[` and the next key are dropped if you type them during a flood. So is Enter while the map
  loads.
- On a terminal of 16 rows, the warning of missing data doesn't fit.
- Each edit floods the whole map again, which takes about a second and 600 MB for 2,000 by 2,000
  cells, and five seconds and 2.4 GB for 4,000 by 4,000. It takes twice as long while a culvert
  lies within one basin, with its floor at exactly the level that floods it.
- Finding the leaks takes about as long as one or two edits. While they're shown, it's done again
  for each edit, new neighborhood and change of sea level.

## What's proved
These hold for every map and sketch, unless the program stops at a run-time check or runs out of
memory. They're about what each command does. Which command a key runs, which cells and feature it
picks, and reading the numbers that you type are only tested. So are the screen and the contents of
the files.

**Flooding** (src/flood.stet, src/survey.stet)
- A cell floods at a sea level exactly when there's a way to it from a sea mark with no ground,
  crest or culvert floor above that level.
- The search for the levels ends. Once the sea is marked, it gives every cell a level.
- The flooding levels are always those of the current sketch.

**Levees and roads** (src/line.stet, src/barrier.stet, src/sketch.stet, src/proofs/)
- A barrier runs straight from each point that was drawn to the next, with no gap. It never lowers
  the ground.
- Its crest slopes evenly from each point to the next, including those that `p` added. The slope goes
  by steps along the grid, and is rounded down to the millimeter. But where the barrier's cells turn
  or end at a point, the slope's first cell is held down to that point's height. So are its cells
  along the map's edge from a point, if the next point is off that edge. Which cells those are is
  only tested.
- A barrier that's closed, or has both ends on the map's edge, keeps its far side dry while the sea
  is below all its crest heights. That needs every sea mark on the near side, and no culvert between
  the sides with its floor at or below the sea. That a sea at the lowest crest height does get over
  is only tested.
- Those sides are the ones that you'd see, in three cases. A barrier from the north edge to the south
  parts what's west of all its points from what's east of them all. One from west to east does
  likewise. A convex ring parts its inside from what's outside the box around it.
- Water doesn't cross any ring of cells that are above the sea, even if they only touch at their
  corners, unless a culvert lets it under. A line from one edge of the map to another counts as a
  ring. If your defense is made of several barriers, or ends in high ground, it isn't proved to be
  such a ring.

**Editing** (src/drawing.stet, src/history.stet)
- No cell's flooding level falls when you press `+`, retype heights with none lower, or draw a new
  barrier.
- `+` and `-` move all of a feature's heights by the same step, or none if one would be out of range.
- A new barrier has the points and heights that it was given, and the other barriers stay as they
  were. A retyped feature has its new heights.
- `p` takes only a height that's above the crest on that cell. Each pass over the cell is then a
  point of exactly that height. A height that's refused changes nothing.
- `p` changes only that barrier's crest, between the points on either side, and is one step to undo.
- That `p` lowers no flooding level is checked on every call, for every cell, in the sketch as it is
  then. It can still lower the crest beside the spot. So if you mark a sea or erase a dike later,
  some cells may flood sooner than they would have without the raise.
- Undo and redo move by one version and lose none. A new edit drops only the versions that were
  undone. None of them changes the ground heights.
- Only tested: marking the sea, drawing a culvert, erasing, and that `p` refuses no other heights.

**Low spots** (src/flood.stet, src/low_spots.stet)
- The traced way is one that water can take, to the first cell of the neighborhood to flood. Its low
  spot is on it, and the ground, a crest or a culvert there is exactly as high as the flooding level.
- Every cell of that way with no data and no barrier is found as missing data, and no others are.
- Every cell that's lower than its flooding level has its low spot in the list, and there are no
  other spots. The row has that level, and a lowest ground that's no higher than the cell. Where ways
  tie, closing that spot may not keep the cell dry.
- The ground, barrier or culvert that a low spot is named for is there, and is exactly as high as
  its level. A culvert counts as the higher of its floor and its mouth.
- A culvert is named only if the way goes from one of its mouths to the other, and one of them is the
  low spot. That a row is named by the way that choosing it shows is only tested.
- Only tested: that a row's count and lowest ground are exactly its basin's, the order of the rows,
  which spot or name is chosen in a tie, the list of culverts on the way, and that a culvert with
  both mouths in one basin is never a low spot.

**Leaks** (src/divide.stet, src/leaks.stet, src/patching.stet)
- Closing all the cells and culverts that are found keeps the neighborhood dry at that sea level.
- Leaving any one of them open floods it. For a cell, a sea of its own height is enough, even with
  every culvert closed.
- The leaks have every cell that was found, and no other places but those given for the culverts.
  That each of those culverts has a row of its own, with the right number and mouth, is only tested.
- Listing the leaks, going to one and updating them change no sketch, flooding level, neighborhood
  or sea level.
- Only tested: the leaks' grouping, names, order and heights, which culvert of a row leaks, and the
  choice of line on level ground.

**An open sea** (src/app.stet, src/leaks.stet)
- The list of low spots, the leaks and an export are given only if the sea is marked, and no barrier
  keeps it from one of its marks. The other reasons for refusing the leaks, and that there are no
  more, are only tested.

**Files** (src/main.stet, src/folder.stet)
- The sketch is saved only after its folder was locked and any sketch there was read. An export is
  written only after that lock, and a check at the start that none of its files is the map. No other
  code writes a file.
- A save goes ahead only on the condition that sketch.json is still missing, or still has the hash of
  a sketch in the run's list. An export writes nothing until it has made that check too.
- Only tested: that the list has just the sketches that the run read or wrote, and that the locks and
  the checks do their jobs. The check that no export is the map is made once, at the start.
- That a failed export is reported, and that a run exits with 0 only if its last export is whole, are
  only tested too.

## What's checked at run time
Indexes, arithmetic, and that each feature is on the map are checked as the program runs, wherever
the compiler couldn't prove them. So is that no file is touched but the map and those in the folder.

## What's only tested
For the parts that are named above, generated maps with two sea marks, barriers, culverts and missing
data are compared with a slow model (src/scenes.tests). That covers the levels, the low spots, the
leaks, the exports, raised spots and the water on the screen. Saving and exporting are tested against
kills, power cuts and a full disk, and against a folder that's moved or gets another sketch during a
run. Saving is also tested against signals, a second run on the same folder, and its quarter of a
second on a simulated disk.
test/run.py takes the tour in the built program, and checks the levels and the leaks of a million
cells against a plain flood fill.
