# Notes

## Rules that must always hold
README.md's limits give the few cases in which rules 5 to 7 fall short.

1. Low ground floods only when it's connected to the sea, and no flooding is missed: a cell's level
   is the lowest sea that can reach it by any way, including through a culvert.
2. Water never slips between the diagonal cells of a continuous levee.
3. Raising a barrier never lowers the flooding level of any cell.
4. The traced way in is one that water can really take. Its low spot is exactly as high as the
   flooding level, and is on that way, as is any culvert that it's named for.
5. A traced way that crosses missing data says so.
6. What I see, or export, is for the sketch as it is at that moment. If a run exits with 0, its last
   export, if it had one, was written whole.
7. My work isn't lost, and my ground heights are never overwritten. A run never replaces a sketch
   that it hasn't read or written.
8. Every basin is listed, and each of its rows counts all of its cells.
9. If I close every listed leak, the neighborhood stays dry at that sea level. If I leave just one
   of those cells or culverts open, it floods.
10. Looking for leaks changes no sketch, flooding level, trace or low spot.
11. `p` makes the crest at its cell exactly the height that I typed. It changes no other barrier, and
    nothing of this one beyond the points on either side. One `u` puts it all back.

## Other rules that a user would notice
### The map and the sea
- Heights are rounded to the millimeter, in the exported map too. One that's 20 km or more from the
  datum is refused, as a marker for missing data that the file didn't declare.
- Water doesn't come in over the map's edge, except at a sea mark.
- While the ground at a sea mark is higher than the sea level that's shown, the status line names
  the first such mark and gives that height. Every other message and warning comes before this one.
- While a barrier covers a sea mark, the status line says so.

### Barriers and culverts
- A road acts as a levee, and differs only in its name and its look. Both are one cell wide, and
  their heights are from the map's datum, not from the ground. Where they cross, the higher counts.
- A crest's slope goes by steps along the grid, and is rounded down to the millimeter.
- Where a barrier's cells turn a corner or end at one of its points, the cell on either side is held
  down to that point. So are its cells along the map's edge from a point, if the next point in that
  direction isn't on that edge. A cell that's itself a point keeps its own height.
- A culvert carries water both ways. The floor that's offered is the ground at its higher mouth.
  A barrier on a mouth blocks it up to the crest, and the status line says so.
- Features are numbered by kind in the order they were drawn, so erasing one renumbers the later ones.

### Editing
- The editing keys change what's on top in the cursor's tile: a sea mark, then a culvert's mouth,
  then the highest barrier. That's the feature in the panel, whose ground and level are those of the
  cursor's own cell.
- `p` goes by the cursor's own cell at any zoom, and ignores sea marks and culverts. It takes the
  barrier with the highest crest there, and the later of two that tie. Each of that barrier's passes
  over the cell becomes a point, and the height has to be above the highest of them. The barrier
  stays on its cells, even on a slant.
- If `p` lowers some of the crest but no flooding level, the status line names the first such cell.
- An offered answer is highlighted, and the first thing that's typed or pasted replaces it. Enter
  alone accepts it. After Backspace, any arrow or another key that edits the line, typing adds to it.
- Undo doesn't reach into an earlier run.
- Zoomed out, a tile has the color of its middle cell, and a gap in a levee can be too small to see.
  A barrier's tile is shown as overtopped if any of its cells is.

### The trace and the low spots
- A neighborhood is a box of cells, or one cell.
- The warning of missing data counts the way's cells that have no data and no barrier, including its
  first and last, and says where the last of them is.
- Where several places on a way tie for highest, the low spot is the last. Of equal dips in the
  ground or a crest, one is listed, at the cell that's the fewest steps from the sea. So where ways
  tie, closing a low spot may not keep its basin dry.
- A low spot is named for a barrier whose crest raises it to the flooding level. Otherwise it's named
  for the culvert that the traced way leaves there, or else the one that it enters there, or else for
  the ground. Of two barriers that tie on a cell, the later one names a low spot or a leak.
- A basin is a set of cells that are lower than the level that floods them, and are joined by their
  sides or by culverts with floors below that level. It may be one cell, or on the seabed.
- Twin pipes have a row each, unless they share their inner mouth, or count as equal dips because the
  ground at a mouth is as high as the floor. A spot that spills into two basins has a row for each.
- Choosing a row traces the way to the deepest of the basin's cells whose way comes in at that spot.

### Leaks
- With all culverts and the other leaking cells closed, each leaking cell floods the neighborhood
  once the sea reaches that cell's height. The sea level never moves the line that they're on.
- Where level ground leaves a choice of line, it avoids sea marks and the neighborhood's own cells,
  and runs where the higher ground on either side is nearest, as in a gap in a dike.
- Culverts leak when they let water past that line, and twin pipes are a leak each. Of culverts in a
  row, the first to cross the line is the leak. A culvert with a mouth on a leaking cell isn't one,
  since closing that cell blocks it.
- A leak is one culvert, or a stretch of leaking cells that touch by sides or corners and have one
  name: the highest barrier that raises the cell, or else "ground". A stretch opens at its lowest
  cell's height, and is at that cell, with ties going north, then west. A culvert opens at the
  highest of its floor and its mouths, is at its mouth on the neighborhood's side, and is one cell.
- Leaks are numbered lowest first. Ties go north, then west, then to the earlier culvert. Choosing
  one moves the cursor.
- From `k` until Esc clears the trace, the leaks are counted in the panel and marked `XX`, or `X!` in
  the low spot's tile. Zoomed out, a tile is marked if any of its cells is. Only the cursor and a
  line that's being drawn cover a mark. A `k` that's refused doesn't start or stop the marking.
- The leaks are also unknown, and `k` is refused, when there's no neighborhood, or it holds a sea
  mark, or it floods at any level.
- leaks.csv is written whether or not the leaks are shown. A culvert's height there is the one that
  it opens at.

### Saving and exporting
- The sketch is saved within a quarter of a second of an edit being shown, at Ctrl-Z, and at exit.
  If that last save fails, the sketch is printed and the exit code is 1. After a signal or a closed
  terminal, edits that haven't been shown are lost if they take over 5 s more to flood, counting the
  search for any leaks that are shown.
- A saved sketch opens on a map whose header gives the same size, place and cell size in the same
  form, even if the heights were revised. It's refused on a map of another size, place or cell size.
- One run at a time can use a folder, and the map can't be one of that folder's exports.
- A save or an export fails while another run has open a folder that took this one's name. An export
  also fails if its folder is moved partway through. A run knows its own sketches by their bytes.
- From a failed export until one is written, the status line says so, ahead of every hint and warning
  but a failed save. A key's own message takes its place until the next key. A refusal is such a
  message, and doesn't end the warning.
- After a last export that failed or was refused, Ctrl-C exits with 1 too.
- An export that fails or is stopped never leaves files from two exports. Some may instead have just
  a line that says to export again.
