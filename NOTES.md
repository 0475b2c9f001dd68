# Notes

## Open questions about the spec
There are none.

## Rules that must always hold
README.md's limits give the few cases in which rules 5 to 7 fall short.

1. Low ground floods only when it's connected to the sea, and no flooding is missed: a cell's level
   is the lowest sea that can reach it by any way, including through a culvert.
2. Water never slips between the diagonal cells of a continuous levee.
3. Raising a barrier never lowers the flooding level of any cell.
4. The traced way in is one that water can really take. Its low spot is exactly as high as the
   flooding level, and is on that way, as is any culvert that it's named for.
5. A traced way that crosses missing data says so.
6. What I see, or export, is for the sketch as it is at that moment. If a run exits with 0, its last
   export, if it had one, was written whole.
7. My sketch isn't lost, and my ground heights are never overwritten. A run never replaces a sketch
   that it hasn't read or written.
8. Every basin is listed, and each of its rows counts all of its cells.
9. If I close every listed leak, the neighborhood stays dry at that sea level. If I leave just one
   of those cells or culverts open, it floods.
10. Looking for leaks changes no sketch, flooding level, trace or low spot.
11. `p` makes the crest at its cell exactly the height that I typed. It changes no other barrier, and
    nothing of this one beyond the points on either side. One `u` puts it all back.

## Other rules that a user would notice
- The forecaster marks the sea, with one mark in each body of open water. Until then nothing floods.
- While the ground at a sea mark is higher than the sea level that's shown, the status line names
  the first such mark and gives that height. Every other message and warning comes before this one.
- A cell with no data is a hole with no bottom. If the traced way has such cells with no barrier on
  them, the panel says how many, and where the last is. The way's first and last cells count too.
- A neighborhood is a box of cells, or one cell. Its way in is that of the first of its cells to
  flood.
- A road acts as a levee, and differs only in its name and its look. Both are one cell wide, and
  their heights are from the map's datum, not from the ground.
- A sea that's exactly as high as a crest gets over it.
- Where a barrier's cells turn a corner or end at one of its points, the cells on either side are no
  higher than that point, so that water can cross there. A cell that's itself a point keeps its own
  height.
- Where a barrier runs along the map's edge from one of its points, and the next point in that
  direction isn't on that edge, its cells on the edge are no higher than the point that they run from.
- Heights are rounded to the millimeter, in the exported map too. One that's 20 km or more from the
  datum is refused, as a marker for missing data that the file didn't declare.
- Water doesn't come in over the map's edge, except at a sea mark.
- Where barriers cross, the higher crest counts. The editing keys change what's on top in the
  cursor's tile: a sea mark, then a culvert's mouth, then the highest barrier.
- `p` goes by the cursor's own cell at any zoom, and ignores sea marks and culverts. It takes the
  barrier with the highest crest there, and the later of two that tie. It raises each of that
  barrier's passes over the cell, and the height has to be above the highest of them.
- A point that `p` adds never moves a barrier off its cells, even on a slant.
- `p` refuses a height whose slope would lower a flooding level. If it lowers only some of the crest,
  as behind a higher dike or before the sea is marked, the raise is made, and the status line names
  the first such cell.
- An offered answer is highlighted, and the first thing that's typed or pasted replaces it. Enter
  alone accepts it. After Backspace, any arrow or another key that edits the line, typing adds to it.
- A culvert carries water both ways. The floor that's suggested is the ground at its higher mouth.
  A barrier on a mouth blocks it up to the crest, and the status line says so.
- Where several places on a way tie for highest, the low spot is the last. Of equal dips in the
  ground or a crest, one is listed, at the cell that's the fewest steps from the sea.
- A basin is a set of cells that are lower than the level that floods them, and are joined by their
  sides or by culverts with floors below that level. A culvert with both mouths in one basin is
  never a low spot, in a trace, the list or the export.
- A low spot is named for a barrier whose crest raises it to the flooding level. Otherwise it's named
  for the culvert that the traced way leaves there, or else the one that it enters there, or else for
  the ground. A row of the list or the export has the name that choosing it shows.
- Every basin is listed, even one of a single cell or on the seabed. Each of its rows gives the
  whole basin's count of cells and its lowest ground, and is sorted by that count. Twin pipes have a
  row each, unless they share their inner mouth, or count as equal dips because the ground at a
  mouth is as high as the floor. A spot that spills into two basins has a row for each.
- Choosing a row traces the way to the deepest of the basin's cells whose way comes in at that spot.
- Leaks are for the selected neighborhood and the shown sea level. To close a cell is to raise it
  above that sea, and to close a culvert is to remove it.
- The leaking cells lie along the highest line between the neighborhood and the sea: with all
  culverts and the other leaking cells closed, each one floods it once the sea reaches that cell's
  height. Any cell can leak. Culverts leak when they let water past that line, and twin pipes are a
  leak each.
- Of culverts in a row, the first to cross that line is the leak. A culvert with a mouth on a
  leaking cell isn't one, since closing that cell blocks it.
- Where level ground leaves a choice of line, it avoids sea marks and the neighborhood's own cells,
  and runs where the higher ground on either side is nearest, as in a gap in a dike. The sea level
  never moves it. Of two barriers that tie on a cell, the later one names it.
- A leak is one culvert, or a stretch of leaking cells that touch by sides or corners and have one
  name: the highest barrier that raises the cell, or else "ground". A stretch opens at its lowest
  cell's height, and is at that cell, with ties going north, then west. A culvert opens at the
  highest of its floor and its mouths, is at its mouth on the neighborhood's side, and is one cell.
- Leaks are numbered lowest first. Ties go north, then west, then to the earlier culvert. Choosing
  one moves the cursor, and keeps the neighborhood.
- From `k` until Esc clears the trace, the leaks are marked on the map and counted in the panel, and
  follow every change. Zoomed out, a tile is marked if any of its cells is. Only the cursor and a
  line that's being drawn cover a mark. A `k` that's refused doesn't start or stop the marking.
- The leaks are unknown, and `k` is refused, whenever `o` is, and when there's no neighborhood, or
  it holds a sea mark, or it floods at any level. leaks.csv then has just a line that says why.
- leaks.csv is for the neighborhood and sea level at the export, whether or not leaks are shown.
  A culvert's height there is the one that it opens at.
- Features are numbered by kind in the order they were drawn, so erasing one renumbers the later ones.
- Zoomed out, a tile has the color of its middle cell, and a gap in a levee can be too small to see.
  A barrier's tile is shown as overtopped if any of its cells is. The panel's feature is the one in
  the cursor's tile that the editing keys would change. Its ground and level are the cursor's own
  cell's.
- The sketch is saved within a quarter of a second of an edit being shown, at Ctrl-Z, and at exit.
  If that last save fails, the sketch is printed and the exit code is 1. After a signal or a closed
  terminal, edits that haven't been shown are lost if they take over 5 s more to flood, counting the
  search for any leaks that are shown.
- Undo doesn't reach into an earlier run.
- A saved sketch opens on a map whose header gives the same size, place and cell size in the same
  form, even if the heights were revised. It's refused on a map of another size, place or cell size.
- One run at a time can use a folder, and the map can't be one of that folder's exports.
- A save or an export fails while the folder has a sketch that this run hasn't read or written, or
  while another run has open a folder that took its name. Sketches count as the same if their bytes
  are. An export also fails if its folder is moved partway through.
- An export and the list of low spots need a sea mark, and are refused while a barrier covers any
  mark. The status line says so too, since that sea is then shown as walled in.
- From a failed export until one is written, the status line says so, ahead of every hint and warning
  but a failed save. A key's own message takes its place until the next key. A refusal is such a
  message, and doesn't end the warning.
- If a run's last export failed or was refused, the reason is printed at the end. The exit code is
  then 1, after Ctrl-C too.
- An export that fails or is stopped never leaves files from two exports. Some may instead have just
  a line that says to export again.
