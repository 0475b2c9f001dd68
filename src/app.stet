// The state of the interface, and what the user can do to it. There are no ports here.
import ./ascii_grid { HeightMap }
import ./grid { Cell, Grid }
import ./heights { Height, Level, Meters }
import ./sketch { Sketch }
import ./survey { Survey }
import ./viewport { Zoom }

pub table Layer | title: Str     | next: Layer {
  water         | "Water"        | :levels
  levels        | "Flood levels" | :ground
  ground        | "Ground"       | :water
}

// The event loop copies this for every key, so whatever is large is Frozen.
pub data App {
  survey: Frozen<Survey>,
  cursor: Cell,
  zoom: Zoom = :whole_map,
  layer: Layer = :water,
  sea_level: Height = 0,
}

pub fn App.new(take map: HeightMap, take drawn: Sketch) -> App {
  cursor = lowest_edge_cell(map.ground)
  App { survey: Frozen.of(Survey.new(Frozen.of(map), Frozen.of(drawn))), cursor }
}

// This is usually in the sea, so the cursor starts there.
fn lowest_edge_cell(ground: Grid<Level>) -> Cell {
  var edge = List<Cell>()
  for row in 0..ground.rows {
    edge.extend([Cell { column: 0, row }, Cell { column: ground.columns - 1, row }])
  }

  for column in 0..ground.columns {
    edge.extend([Cell { column, row: 0 }, Cell { column, row: ground.rows - 1 }])
  }

  edge.min_by(cell => ground.at(cell)) else panic("a grid has at least one cell")
}

pub fn App.mark_sea(edit self) {
  var drawn = copy @survey.sketch.value
  drawn.sea.push_unique(@cursor)
  @survey = Frozen.of(Survey.new(@survey.map, Frozen.of(drawn)))
}

pub fn App.raise_sea(edit self, amount: Meters) {
  if Height.of(@sea_level + amount) is some(level) { @sea_level = level }
}
