// Small maps for the other tests.
import ./ascii_grid { HeightMap, Placement }
import ./barrier { Barrier }
import ./flood { Culvert }
import ./grid { Cell, Extent, Grid }
import ./heights { Height, Level }
import ./sketch { Sketch }
import ./survey { Survey }

pub fn cell(column: i32, row: i32) -> Cell { Cell { column, row } }

// Makes a grid from a picture. A digit is a height in meters, and `~` is the seabed at -1.
pub fn ground_of(picture: [Str]) -> Grid<Level> {
  var ground = Grid<Level>.filled(Extent(picture[0].size), Extent(picture.size), -1)
  for row, line in picture {
    for column, byte in line.bytes {
      if byte.to_digit(10) is some(digit) { ground.set(cell(i32(column), i32(row)), meters(digit)) }
    }
  }

  ground
}

// Makes a grid from rows of heights in meters. A dot is a cell with no data.
pub fn ground_from(rows: [Str]) -> Grid<Level> {
  var ground = Grid<Level>.filled(Extent(rows[0].words().count()), Extent(rows.size), 0)
  for place in cells_of(ground) {
    word = rows[place.row].words().list()[place.column]
    ground.set(
      place,
      if word == "." { heights.bottomless } else { heights.parse(word) else panic("not a height") },
    )
  }

  ground
}

pub fn survey_from(rows: [Str], take drawn: Sketch) -> Survey {
  Survey.new(map_of(ground_from(rows)), Frozen.of(drawn))
}

pub fn meters(whole: Int) -> Height { heights.Meters.units(whole * 1000) }

// Generated maps are 6 by 5 and have few heights, so that features meet and levels tie.
pub type Column = i32 where 0 <= it < 6
pub type Row = i32 where 0 <= it < 5
pub type Step = Int where -1 <= it <= 5

pub data Place { column: Column, row: Row }

pub fn Place.cell(self) -> Cell { cell(@column, @row) }

pub fn generated_ground(steps: [Step; 30]) -> Grid<Level> {
  var ground = Grid<Level>.filled(6, 5, 0)
  for index, place in cells_of(ground) {
    ground.set(place, if steps[index] < 0 { heights.bottomless } else { meters(steps[index] - 1) })
  }

  ground
}

pub fn cells_of(ground: Grid<Level>) -> List<Cell> {
  var cells = List<Cell>()
  for row in 0..ground.rows {
    for column in 0..ground.columns { cells.push(cell(column, row)) }
  }

  cells
}

pub fn map_of(take ground: Grid<Level>) -> Frozen<HeightMap> {
  placement = Placement { west: 1000.0, south: 2000.0, cell_size: 10.0 }
  Frozen.of(HeightMap { placement, ground })
}

pub fn levee(points: [Cell], crest: Height) -> Barrier {
  Barrier.new(:levee, points, points.map(_ => crest))
}

// The sea is marked in the northwest corner.
pub fn survey_of(
  picture: [Str],
  take barriers: List<Barrier>,
  take culverts: List<Culvert> = [],
) -> Survey {
  Survey.new(
    map_of(ground_of(picture)),
    Frozen.of(Sketch { sea: [cell(0, 0)], barriers, culverts }),
  )
}

// Two pipes lead into a polder of 25 cells.
pub fn twin_pipes() -> Survey {
  pipes = [i32(2), 3].map(row => Culvert { from: cell(1, row), to: cell(3, row), invert: 1 })
  survey_from(List.filled(4, "-1 0 5 0 0 0 0 0") + ["-1 0 5 0 0 0 0 -0.5"], Sketch {
    sea: [cell(0, 2)],
    culverts: pipes,
  })
}

// A dike with dips of 2.5, 2 and 3 m stands between the sea and a town at 4 2.
pub fn dipped_dike() -> Survey {
  rows: [Str] = ["-1 0 2.5 0 0", "-1 0 2 0 0", "-1 0 4 0 0", "-1 0 3 0 0", "-1 0 4 0 0"]
  survey_from(rows, Sketch { sea: [cell(0, 2)] })
}

// Two pipes pass under a dike, and a third carries their water on toward a town at 7 2.
pub fn piped_dike() -> Survey {
  survey_from(List.filled(5, "-1 0 5 0.5 0 0 1 1"), Sketch {
    sea: [cell(0, 2)],
    culverts: [
      Culvert { from: cell(1, 1), to: cell(3, 1), invert: 0.5 },
      Culvert { from: cell(3, 3), to: cell(1, 3), invert: 0.5 },
      Culvert { from: cell(4, 2), to: cell(6, 2), invert: 0 },
    ],
  })
}
