# Levee Line Sketchpad

Draw levees, road embankments and culverts on a coastal height map, in the terminal. See the lowest
still sea level that reaches each cell, trace the water's way into a neighborhood, and export the
edited map with its controlling low spots.

    stet build
    tmp/main samples/harbor.asc tmp/harbor

The first argument is the ground heights in meters, as an Esri ASCII grid (`gdal_translate -of
AAIGrid` makes one). The second is a folder for your work. The sketch is saved there as you draw,
and is there the next time. Press `?` for all the keys.

## A tour of the sample
The sample is a made-up coast, with a polder in the north and a town in the south. The arrows move
the cursor. This tour uses `g`, which goes to a column and row, and ⏎ stands for Enter.

| Type | To |
|-|-|
| `s` | Mark the sea. The cursor starts at the lowest cell on the map's edge |
| `g26 29`⏎ ⏎ | Trace the way into the town. It floods at 1.20 m, over a dip in the dunes, marked `!!` |
| `g11 22`⏎ `l` `g10 29`⏎ Space `g11 36`⏎ ⏎ `3.5 3 3.5`⏎ | Draw a levee with one bend, and a crest height for each point. The town now floods at 3.00 m |
| `g8 29`⏎ `c` `g13 29`⏎ ⏎ ⏎ | Put a culvert under the levee. It lets the water in at 1.10 m |
| `}` `}` `v` | Raise the sea to 2 m, and then see every cell's flooding level |
| `o` | List the low spots. Enter goes to one |
| `e` `q` | Export, and quit |

## What an export writes
| File | What it has |
|-|-|
| edited.asc | The ground with the levees and roads on it |
| culverts.csv | Each culvert's mouths and floor, since a grid can't hold a pipe |
| flood-levels.asc | The lowest sea level that reaches each cell. No data means any level |
| low-spots.csv | Each spot that holds water back from lower ground: what it is, its level, where it is, and how many cells are behind it. The largest comes first |

Water moves between cells that share a side, and through culverts. There are no waves, rain or flow
rates. Each edit floods the whole map again, which takes about a second and 600 MB for 2,000 by
2,000 cells, and five seconds and 2.4 GB for 4,000 by 4,000.

## What's proved
These hold for every map and sketch, whenever the computation finishes.

- A cell floods at a sea level exactly when there's a way to it from a sea mark with no ground,
  crest or culvert floor above that level (src/flood.stet).
- The traced way is such a way, to the first cell of the neighborhood to flood. Its low spot is on
  it, and the surface or a culvert there is exactly as high as the flooding level (src/flood.stet,
  src/low_spots.stet).
- Water doesn't cross a ring of cells that are above the sea, even if they only touch at their
  corners, unless a culvert lets it under. A line from one edge of the map to another counts as a
  ring (src/proofs/ring.stet).
- A drawn barrier has no gap from its first point to its last, is nowhere lower than the lowest crest
  height it was given, and never lowers the ground (src/line.stet, src/barrier.stet,
  src/sketch.stet).
- Raising any crest heights, or adding a barrier, lowers no cell's flooding level (src/survey.stet).
- The flooding levels are always those of the current sketch (src/survey.stet).

## What's only tested
That the computation finishes, that a barrier runs straight through its points with an even slope,
the list of low spots and their names, reading and writing files, undo, and all that's on the screen.
Saving is tested against kills, power cuts, a full disk and a second run on the same folder.
test/run.py takes the tour in the built program, and checks a million cells against a plain flood
fill.
