# Notes

## Open questions about the spec
- **Where is the sea?** The spec doesn't say. A guess could put it in a polder at the map's edge, so
  the forecaster marks it, with one mark in each body of open water. Until then nothing floods.
- **What is a cell with no data?** It's taken as a hole with no bottom, since a wall there would
  hide flooding. So on a map that's clipped to a district, water can get around by the blank margin.
- **What is a neighborhood?** It's a box of cells, or one cell. Its way in is that of the first of
  its cells to flood.

## Rules that must always hold
1. Low ground floods only when it's connected to the sea.
2. No flooding is missed: a place's level is the lowest sea that can reach it by any way, including
   through a culvert.
3. Water never slips between the diagonal cells of a continuous levee.
4. Raising a barrier never lowers the flooding level of any cell.
5. The traced way in is one that water can really take, and the low spot on it is exactly as high as
   the flooding level.
6. What's shown and exported is for the sketch as it is now.
7. My work isn't lost, and my ground heights are never overwritten.
