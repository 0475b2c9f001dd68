// Water never slips between the diagonal cells of a continuous levee.
//
// This is stated for a ring of cells that need only touch at their corners. A ring may leave the
// map, so a levee that runs from one edge to another is a ring too, closed around the outside.
part of survey

spec fn touches(a: Cell, b: Cell) -> Bool {
  -1 <= a.column - b.column <= 1 and -1 <= a.row - b.row <= 1
}

spec fn is_continuous(wall: [Cell]) -> Bool {
  wall.size > 0 and every i in 1..wall.size { touches(wall[i - 1], wall[i]) }
}

// Looks west along the south side of `cell`, and counts 1 if the step from `a` to `b` crosses that
// line going south, or -1 going north.
spec fn crossing(a: Cell, b: Cell, cell: Cell) -> Int {
  if a.row == cell.row and b.row > cell.row and a.column < cell.column { return 1 }
  if b.row == cell.row and a.row > cell.row and b.column < cell.column { return -1 }
  0
}

// The winding number: how many times a ring goes around the cell. It's 0 outside the ring.
spec fn turns_around(wall: [Cell], cell: Cell) -> Int {
  if wall.size < 2 { return 0 }
  turns_around(wall[..wall.size - 1], cell)
    + crossing(wall[wall.size - 2], wall[wall.size - 1], cell)
}

// Whether the ring is higher than the sea all the way around, and no culvert that the sea could
// fill passes under it.
spec fn holds(ring: [Cell], terrain: Terrain, sea_level: Level) -> Bool {
  is_continuous(ring)
    and ring[0] == ring[ring.size - 1]
    and (every cell in ring { not terrain.is_under(cell, sea_level) })
    and every pipe in terrain.culverts {
      pipe.invert > sea_level or turns_around(ring, pipe.from) == turns_around(ring, pipe.to)
    }
}

// Whatever is on the other side of such a ring from the sea stays dry.
pub proof fn a_ring_keeps_the_sea_out(water: Flood, ring: [Cell], cell: Cell, sea_level: Level) {
  require holds(ring, water.terrain, sea_level)
  require every sea in water.terrain.sea { turns_around(ring, sea) != turns_around(ring, cell) }

  // `way_in` is proved to end, so this only supposes that the way fits in a list.
  require water.way_in(cell) returns _

  claim not water.is_wet(cell, sea_level)

  if water.is_wet(cell, sea_level) {
    way = water.way_in(cell)
    no_way_crosses(water.terrain, ring, way, sea_level)
  }
}

// The smallest ring with nothing but diagonals does have an inside and an outside.
pub proof fn a_diamond_surrounds_its_center(diamond: [Cell], cell: Cell) {
  require diamond.size == 5 and diamond[0] == diamond[4]
  require diamond[0] == Cell { column: 1, row: 0 }, diamond[1] == Cell { column: 0, row: 1 }
  require diamond[2] == Cell { column: 1, row: 2 }, diamond[3] == Cell { column: 2, row: 1 }
  require not diamond.has(cell)

  claim (turns_around(diamond, cell) != 0) == (cell == Cell { column: 1, row: 1 })
}

proof fn no_way_crosses(terrain: Terrain, ring: [Cell], way: [Cell], sea_level: Level) {
  require holds(ring, terrain, sea_level), terrain.is_open_way(way, sea_level)

  claim turns_around(ring, way[0]) == turns_around(ring, way[way.size - 1])

  if way.size == 1 { return }
  no_way_crosses(terrain, ring, way[..way.size - 1], sea_level)
  (a, b) = (way[way.size - 2], way[way.size - 1])
  if shares_side(a, b) {
    if a.row < b.row { same_in_a_column(ring, a, b) }
    if a.row > b.row { same_in_a_column(ring, b, a) }
  }
}

spec fn count_if_west(end: Cell, cell: Cell) -> Int {
  if end.row == cell.row and end.column < cell.column { 1 } else { 0 }
}

// The counts differ only by where the wall's two ends are, and a ring's ends cancel.
proof fn same_in_a_column(wall: [Cell], north: Cell, south: Cell) {
  require is_continuous(wall), not wall.has(north), not wall.has(south)
  require north.column == south.column, south.row == north.row + 1

  claim turns_around(wall, north) - turns_around(wall, south)
    == count_if_west(wall[wall.size - 1], south) - count_if_west(wall[0], south)

  if wall.size > 1 { same_in_a_column(wall[..wall.size - 1], north, south) }
}
