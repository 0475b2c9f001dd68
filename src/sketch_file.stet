// The sketch as it's saved, in JSON.
import json { Json }
import ./ascii_grid { HeightMap, Placement }
import ./barrier { Barrier, Kind }
import ./flood { Culvert }
import ./grid { Cell, Outline }
import ./heights { Height }
import ./sketch { Sketch }

data Saved { grid: Layout, sea: List<Cell>, barriers: List<SavedBarrier>, culverts: List<Culvert> }

Saved is Json { is_saved = true }

// A sketch fits any map with the same layout, so the ground heights can be revised under it.
data Layout { columns: Int, rows: Int, placement: Placement }

data SavedBarrier { kind: Kind, points: List<Point> } where points.size > 0, "needs a point"

// A point is saved by its cell, and not by its position. One that was added isn't part of the
// route.
data Point { cell: Cell, crest: Height, is_added: Bool = false }

Point is Json { omits_defaults = true }

pub type Misfit = another_grid | off_the_map(Cell) | off_the_line(Cell)

pub Misfit is Shown {
  fn text(self) -> LogLine {
    match self {
      :another_grid => "it was drawn on a map of another size or place"
      :off_the_map(cell) => "column {cell.column}, row {cell.row} is off the map"
      :off_the_line(cell) =>
        "column {cell.column}, row {cell.row} isn't between its barrier's points"
    }
  }
}

fn layout_of(map: HeightMap) -> Layout {
  Layout { columns: map.ground.columns, rows: map.ground.rows, placement: map.placement }
}

pub fn write(drawn: Sketch, map: HeightMap) -> Text {
  barriers = drawn.barriers.map(wall => SavedBarrier {
    kind: wall.kind,
    points: wall.points.map(point => {
      Point { cell: wall.cells[point.position], crest: point.crest, is_added: point.is_added }
    }),
  })

  saved = Saved { grid: layout_of(map), sea: drawn.sea, barriers, culverts: drawn.culverts }
  "{json.pretty(json.encode(saved))}\n"
}

// An unknown field is refused, since the next save would drop it.
pub fn read(bytes: [u8], map: HeightMap) -> Sketch {
  saved = json.decode_strict<Saved>(bytes)
  if saved.grid != layout_of(map) { fail Misfit.another_grid }

  cells = saved.sea
    + saved.barriers.flat_map(wall => wall.points.map(point => point.cell))
    + saved.culverts.flat_map(pipe => [pipe.from, pipe.to])
  if cells.first_where(cell => not map.ground.has(cell)) is some(stray) {
    fail Misfit.off_the_map(stray)
  }

  barriers = saved.barriers.map(wall => restore(wall, map.ground.outline()))
  Sketch { sea: saved.sea, barriers, culverts: saved.culverts }
}

fn restore(saved: SavedBarrier, outline: Outline) -> Barrier {
  for end in [saved.points[0], saved.points[saved.points.size - 1]] {
    if end.is_added { fail Misfit.off_the_line(end.cell) }
  }

  drawn = saved.points.filter(point => not point.is_added)
  var wall = Barrier.new(
    saved.kind,
    drawn.map(point => point.cell),
    drawn.map(point => point.crest),
    outline,
  )
  for i, point in saved.points {
    if not point.is_added { continue }

    // The wall has all the points before this one, so its point `i` is the next that was drawn.
    first = wall.points[i - 1].position + 1
    between = wall.cells[first..max(first, wall.points[i].position)]
    steps = between.find(point.cell) else fail Misfit.off_the_line(point.cell)
    wall.set_point(first + steps, point.crest)
  }

  wall
}
