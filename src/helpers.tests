// Small maps for the other tests.
import ./ascii_grid { HeightMap, Placement }
import ./barrier { Barrier, Kind }
import ./flood { Culvert }
import ./grid { Cell, Extent, Grid, Outline }
import ./heights { Height, Level }
import ./sketch { Sketch }
import ./survey { Survey }

pub fn cell(column: i32, row: i32) -> Cell { Cell { column, row } }

// Makes a grid from rows of heights in meters. A dot is a cell with no data.
pub fn ground_of(rows: [Str]) -> Grid<Level> {
  var ground = Grid<Level>.filled(Extent(rows[0].words().count()), Extent(rows.size), 0)
  for place in cells_of(ground) {
    word = rows[place.row].words().list()[place.column]
    ground.set(
      place,
      if word == "." { heights.bottomless } else { heights.parse(word) else panic("not a height") },
    )
  }

  ground
}

pub fn meters(whole: Int) -> Height { heights.Meters.units(whole * 1000) }

// Generated maps are 6 by 5 and have few heights, so that features meet and levels tie.
pub type Column = i32 where 0 <= it < 6
pub type Row = i32 where 0 <= it < 5
pub type Step = Int where -1 <= it <= 5

pub data Place { column: Column, row: Row }

pub fn Place.cell(self) -> Cell { cell(@column, @row) }

pub fn generated_ground(steps: [Step; 30]) -> Grid<Level> {
  var ground = Grid<Level>.filled(6, 5, 0)
  for index, place in cells_of(ground) {
    ground.set(place, if steps[index] < 0 { heights.bottomless } else { meters(steps[index] - 1) })
  }

  ground
}

pub fn cells_of(ground: Grid<Level>) -> List<Cell> {
  var cells = List<Cell>()
  for row in 0..ground.rows {
    for column in 0..ground.columns { cells.push(cell(column, row)) }
  }

  cells
}

pub fn map_of(take ground: Grid<Level>) -> Frozen<HeightMap> {
  placement = Placement { west: 1000.0, south: 2000.0, cell_size: 10.0 }
  Frozen.of(HeightMap { placement, ground })
}

// A barrier as a test gives it, before it's laid on a map.
pub data Wall { kind: Kind, route: List<Cell>, crests: List<Height> }

pub fn Wall.new(kind: Kind, route: [Cell], crests: [Height]) -> Wall {
  Wall { kind, route, crests }
}

pub fn Wall.on(self, outline: Outline) -> Barrier { Barrier.new(@kind, @route, @crests, outline) }

pub fn levee(route: [Cell], crest: Height) -> Wall { Wall(:levee, route, route.map(_ => crest)) }

// The rows are written as for `ground_of`. The sea is in the northwest corner unless it's given.
pub fn survey_of(
  rows: [Str],
  walls: [Wall] = [],
  take culverts: List<Culvert> = [],
  take sea: List<Cell> = [cell(0, 0)],
) -> Survey {
  ground = ground_of(rows)
  barriers = walls.map(wall => wall.on(ground.outline()))
  Survey.new(map_of(ground), Frozen.of(Sketch { sea, barriers, culverts }))
}

// Two pipes lead into a polder of 25 cells.
pub fn twin_pipes() -> Survey {
  pipes = [i32(2), 3].map(row => Culvert { from: cell(1, row), to: cell(3, row), invert: 1 })
  rows = List.filled(4, "-1 0 5 0 0 0 0 0") + ["-1 0 5 0 0 0 0 -0.5"]
  survey_of(rows, culverts: pipes, sea: [cell(0, 2)])
}

// A dike with dips of 2.5, 2 and 3 m stands between the sea and a town at 4 2.
pub fn dipped_dike() -> Survey {
  rows: [Str] = ["-1 0 2.5 0 0", "-1 0 2 0 0", "-1 0 4 0 0", "-1 0 3 0 0", "-1 0 4 0 0"]
  survey_of(rows, sea: [cell(0, 2)])
}

// Two pipes pass under a dike, and a third carries their water on toward a town at 7 2.
pub fn piped_dike() -> Survey {
  survey_of(
    List.filled(5, "-1 0 5 0.5 0 0 1 1"),
    culverts: [
      Culvert { from: cell(1, 1), to: cell(3, 1), invert: 0.5 },
      Culvert { from: cell(3, 3), to: cell(1, 3), invert: 0.5 },
      Culvert { from: cell(4, 2), to: cell(6, 2), invert: 0 },
    ],
    sea: [cell(0, 2)],
  )
}
