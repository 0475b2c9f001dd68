// The sketch as it's saved, in JSON.
import json { Json }
import ./ascii_grid { HeightMap, Placement }
import ./barrier { Barrier, Kind }
import ./flood { Culvert }
import ./grid { Cell }
import ./heights { Height }
import ./sketch { Sketch }

data Saved { grid: Layout, sea: List<Cell>, barriers: List<SavedBarrier>, culverts: List<Culvert> }

Saved is Json { is_saved = true }

// A sketch fits any map with the same layout, so the ground heights can be revised under it.
data Layout { columns: Int, rows: Int, placement: Placement }

data SavedBarrier { kind: Kind, points: List<Point> } where points.size > 0, "needs a point"

data Point { cell: Cell, crest: Height }

pub type Misfit = another_grid | off_the_map(Cell)

pub Misfit is Shown {
  fn text(self) -> LogLine {
    match self {
      :another_grid => "it was drawn on a map of another size or place"
      :off_the_map(cell) => "column {cell.column}, row {cell.row} is off the map"
    }
  }
}

fn layout_of(map: HeightMap) -> Layout {
  Layout { columns: map.ground.columns, rows: map.ground.rows, placement: map.placement }
}

pub fn write(drawn: Sketch, map: HeightMap) -> Text {
  barriers = drawn.barriers.map(wall => SavedBarrier {
    kind: wall.kind,
    points: List.filled_by(wall.stops.size, i => Point {
      cell: wall.stations[wall.stops[i]].cell,
      crest: wall.crests[i],
    }),
  })

  saved = Saved { grid: layout_of(map), sea: drawn.sea, barriers, culverts: drawn.culverts }
  "{json.pretty(json.encode(saved))}\n"
}

// An unknown field is refused, since the next save would drop it.
pub fn read(bytes: [u8], map: HeightMap) -> Sketch {
  saved = json.decode_strict<Saved>(bytes)
  if saved.grid != layout_of(map) { fail Misfit.another_grid }

  cells = saved.sea
    + saved.barriers.flat_map(wall => wall.points.map(point => point.cell))
    + saved.culverts.flat_map(pipe => [pipe.from, pipe.to])
  if cells.first_where(cell => not map.ground.has(cell)) is some(stray) {
    fail Misfit.off_the_map(stray)
  }

  barriers = saved.barriers.map(wall => {
    Barrier.new(
      wall.kind,
      wall.points.map(point => point.cell),
      wall.points.map(point => point.crest),
    )
  })

  Sketch { sea: saved.sea, barriers, culverts: saved.culverts }
}
