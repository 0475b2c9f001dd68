# Levee Line Sketchpad

This terminal program helps a forecaster check a coastal height map before she runs a surge model
on it. She draws levees, road embankments and culverts, and it shows the lowest still sea level that
floods each cell, and the low spot that lets the water in. She can then find every leak into a
neighborhood, patch it, and export the edited map.

## Running it
    stet build
    tmp/main samples/harbor.asc tmp/harbor

The first argument is the ground heights in meters, as an Esri ASCII grid (`gdal_translate -of
AAIGrid` makes one). The second is a folder for your work. The sketch is saved there as you draw,
and is there the next time. The arrows move the cursor, and `?` lists all the keys.

The sample is a made-up coast with a town in the south. Type these keys in order to protect the
town. The key `g` goes to a column and row, and ⏎ stands for Enter.

| Type | What happens |
|-|-|
| `s` | This marks the sea at the cursor, which starts at the lowest cell on the map's edge. |
| `g26 29`⏎ ⏎ | The way into the town is traced. It floods at 1.20 m, over a dip in the dunes that's marked `!!`. |
| `g11 22`⏎ `l` `g10 29`⏎ Space `g11 36`⏎ ⏎ `3.5 3 3.5`⏎ | This draws a levee with one bend, and a crest height for each point. The town now floods at 3.00 m. |
| `g8 29`⏎ `c` `g13 29`⏎ ⏎ ⏎ | This puts a culvert under the levee, with the floor that's offered. It lets the water in at 1.10 m. |
| `}` `}` `}` `k` | The sea rises to 3 m, and two leaks are listed: the culvert, and the levee's bend. |
| ↓ ⏎ `p` `3.5`⏎ | This goes to the levee's leak, and raises the crest at that cell. Only the culvert leaks now. |
| `o` Esc | This lists the low spots, and closes the list. |
| `e` `q` | This exports to tmp/harbor, and quits. |

The leaks are all that you have to close to keep the neighborhood dry at the sea level that's shown.
Close a cell by raising it above that sea, and a culvert by erasing it. The leaking cells lie on the
highest line between the neighborhood and the sea, so a patch can move them. If the ground rises all
the way to the neighborhood, its own cells leak, so select a polder by its low ground. If a sea mark
leaks, move it to deeper water.

A cell with no data is a hole, so water can go around a dune by the blank margin of a clipped map.
The panel warns you when the traced way does that. To close the margin, draw a levee from the high
ground out to the map's edge.

## What an export writes
| File | What it has |
|-|-|
| edited.asc | The ground with the levees and roads on it. |
| culverts.csv | Each culvert's mouths and floor, since a grid can't hold a pipe. |
| flood-levels.asc | The lowest sea level that reaches each cell. No data means any level. |
| low-spots.csv | Each low spot, with the count of cells and the lowest ground in the basin behind it. The largest comes first. Twin pipes each count the whole basin, so the counts don't add up. |
| leaks.csv | Each leaking cell or culvert, for the neighborhood and the sea level of that moment. If the leaks are unknown, it has one line that says why. |

If your last export failed or was refused, quitting prints the reason and exits with 1.

## Limits
**The water**
- Water moves between cells that share a side, and through culverts. There are no waves, rain or
  flow rates. A diagonal creek that's one cell wide carries no water, unless you draw it as a culvert.
- Mark each sea yourself, since flooding from one with no mark is missed. The cursor can start on a
  blank cell inland, where `s` marks the wrong sea.
- A barrier's low point may hold above its typed height at a bend that's sharper than a right angle,
  between two higher points that are next to it, at an end that lies alongside high ground, or where
  the barrier follows the map's edge all the way to its next point.
- A culvert whose mouths are side by side counts as on the way. So it can be named as the low spot,
  though closing it changes nothing.

**The files**
- A blank cell has to match the header's marker. `NaN` for `nan` is refused, and -9999.900390625 for
  -9999.9 is taken as ground. A header with `dx` and `dy` is refused.
- A sketch can be refused on the same map if the header changes between corner and center.
- An export replaces any file that has one of its names. A map that's revised or a sketch that's
  deleted during a run isn't noticed.
- A run won't save over a sketch that it didn't read or write, or export beside one, until you move
  that sketch away. But it looks only just before each write, so a sketch that's copied in at that
  instant can be lost. A copy of one of the run's own earlier versions is saved over.

**The screen**
- Zoomed out, `x` and `+` can take another feature in the tile than the leak that you chose.
- Esc, `[` and the next key are dropped if you type them during a flood. So is Enter while the map
  loads.
- On a terminal of 16 rows, the warning of missing data doesn't fit.

**Speed**
- Each edit floods the whole map again. That takes about a second and 600 MB for 2,000 by 2,000
  cells, and five seconds and 2.4 GB for 4,000 by 4,000. It takes twice as long while a culvert lies
  within one basin, with its floor at exactly the level that floods it.
- Finding the leaks takes as long as one or two edits, and is done again for each change while
  they're shown.

## What's proved
These hold for every map and sketch, unless the program runs out of memory or stops at a run-time
check, such as that an index is in range. The first three are the rules in SPEC.md.

1. **Low ground floods only when it's connected to the sea.** A cell floods at a sea level exactly
   when there's a way to it from a sea mark with no ground, crest or culvert floor above that level.
2. **Water never slips between the diagonal cells of a continuous levee.** It crosses no ring of
   cells that are above the sea, even if they only touch at their corners, unless a culvert lets it
   under. A barrier that's closed, or has both ends on the map's edge, keeps its far side dry while
   the sea is below all its crest heights. That needs every sea mark on the near side, and no culvert
   between the sides with its floor at or below the sea.
3. **Raising a barrier never lowers the flooding level of any cell.** This is proved for `+`, for
   retyping heights with none lower, and for drawing a new barrier. For `p` it's checked on every
   call, and a height that would lower a level is refused. A `p` can still lower the crest beside its
   cell, which may show once you mark another sea or erase a dike.

These are proved too:
- **Levels.** The search for the levels ends, and they're always those of the current sketch. Once
  the sea is marked, every cell has one.
- **Barriers.** A barrier runs straight between the points that were drawn, with no gap, and never
  lowers the ground. Its crest slopes evenly from point to point, except where it's held down to a
  low point beside a corner or an end, or along the map's edge.
- **Editing.** A new barrier or a retyped feature has the heights that it was given. `+` and `-` move
  all of a feature's heights by one step, or none if one would be out of range. `p` sets the crest at
  its cell to exactly the given height, changes nothing beyond the points on either side, and is one
  step to undo. Undo and redo lose no version, and no edit changes the ground heights.
- **The trace.** The traced way is one that water can take, to the first cell of the neighborhood to
  flood, and all of its missing data is found. Its low spot is on it. What that's named for is exactly
  as high as the flooding level, and if it's a culvert, the way goes between its mouths.
- **The low spots.** The list has the low spot of every cell that's lower than its flooding level,
  and no others.
- **The leaks.** Closing all the cells and culverts that are found keeps the neighborhood dry at that
  sea level, and leaving any one of them open floods it. The listed leaks have exactly those places.
  Looking for them changes no sketch, level, neighborhood or sea level.
- **An open sea.** The list of low spots, the leaks and an export are given only if the sea is
  marked, and no barrier keeps it from one of its marks.
- **Files.** A save or an export comes only after the folder is locked, and nothing else writes a
  file. A save also comes after the folder's sketch was read, and is made on the condition that
  sketch.json is still missing, or is in the run's list of its own sketches. An export comes after
  that check too, and after a check at the start that none of its files is the map.

It's checked as the program runs that no file is touched but the map and those in the folder.

## What's only tested
- The proofs are about what each command does. Which command a key runs, which cell or feature it
  picks, reading the map and the numbers that you type, the screen and the files' contents are only
  tested.
- For barriers, it's only tested that a sea at the lowest crest height does get over, which cells are
  held down along the map's edge, and that a defense holds if it's made of several barriers or ends
  in high ground. A barrier's near and far sides are proved to be the ones that you'd see only for a
  convex ring or a line between opposite edges, and for cells that are inside the ring or clear of
  the box around the barrier.
- Marking the sea, drawing a culvert and erasing are only tested, and so is that `p` refuses no more
  heights than it should.
- For low spots, the tests alone cover each row's count and lowest ground, the order, the choice in a
  tie, the list of culverts on a way, that a row has the name that choosing it shows, and that a
  culvert within one basin is never a low spot.
- For leaks, they alone cover the grouping, names, order and heights, each culvert's row, which of
  several culverts in a row leaks, the choice of line on level ground, and the other reasons for
  refusing the list.
- For files, they alone cover that the lock and the checks do their jobs, that the run's list has just
  the sketches that it read or wrote, and that a failed export is reported.

The tests compare generated maps with a slow model (src/scenes.tests), and type into the screen
(src/view_tests/). They run the whole program against signals, kills, power cuts, a full disk and a
moved folder (src/main_tests/). The script test/run.py runs the example in the built
program, and checks a million cells against a plain flood fill. To run it all:

    stet prove --thorough
    stet test --thorough --scripts
