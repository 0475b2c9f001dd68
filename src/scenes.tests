// Generated maps with sketches on them, and a slow model of how they flood.
import ./barrier { Barrier, Kind }
import ./flood { Culvert }
import ./grid { Cell }
import ./heights { Height, Level }
import ./helpers { Place, Step, cells_of, generated_ground, map_of, meters }
import ./sketch { Sketch }
import ./survey { Survey }

// A generated map with something of every kind on it.
pub data Scene {
  steps: [Step; 30],
  sea: (Place, Place?),
  walls: [(Kind, (Place, Step), [(Place, Step)?; 2])?; 3],
  pipes: [(Place, Place, Step)?; 4],
}

pub fn Scene.survey(self) -> Survey {
  var drawn = Sketch { sea: [@sea.0.cell()] }
  if @sea.1 is some(other) { drawn.sea.push_unique(other.cell()) }
  for (kind, first, others) in @walls.filter_map(wall => wall) {
    points = [first] + others.filter_map(point => point)
    crests = points.map(point => meters(point.1))
    drawn.barriers.push(Barrier.new(kind, points.map(point => point.0.cell()), crests))
  }

  for (from, to, step) in @pipes.filter_map(pipe => pipe) {
    drawn.culverts.push(Culvert { from: from.cell(), to: to.cell(), invert: meters(step - 1) })
  }

  Survey.new(map_of(generated_ground(@steps)), Frozen.of(drawn))
}

pub fn are_side_by_side(a: Cell, b: Cell) -> Bool {
  (a.column - b.column).abs() + (a.row - b.row).abs() == 1
}

pub fn has_mouths(pipe: Culvert, a: Cell, b: Cell) -> Bool {
  [(a, b), (b, a)].has((pipe.from, pipe.to))
}

// Returns the crest heights that a barrier has in one cell.
pub fn crests_in(wall: Barrier, place: Cell) -> List<Height> {
  var crests = List<Height>()
  for i, station in wall.stations {
    if station.cell == place { crests.push(wall.crest_at(i)) }
  }

  crests
}

// A slow model of a survey, which uses only its map and its sketch.
pub data Model { cells: List<Cell>, surface: Map<Cell, Level>, levels: Map<Cell, Level> }

pub fn Model.of(survey: Survey) -> Model {
  (ground, drawn) = (survey.map.ground, survey.sketch.value)
  cells = cells_of(ground)
  var surface = Map.of(cells, place => (place, ground.at(place)))
  for place in cells {
    for crest in drawn.barriers.flat_map(wall => crests_in(wall, place)) {
      surface[place] = max(surface[place], crest)
    }
  }

  // Each link lets water from one cell into another, once it's over a sill.
  var links = List<(Cell, Cell, Level)>()
  for a in cells {
    for b in cells.filter(b => are_side_by_side(a, b)) { links.push((a, b, surface[b])) }
  }

  for pipe in drawn.culverts {
    links.push((pipe.from, pipe.to, max(pipe.invert, surface[pipe.to])))
    links.push((pipe.to, pipe.from, max(pipe.invert, surface[pipe.from])))
  }

  var levels = Map.of(drawn.sea, place => (place, surface[place]))
  for _ in cells {
    for (from, to, sill) in links {
      level = max(levels.get(from) else continue, sill)
      levels[to] = min(level, levels.get(to) else level)
    }
  }

  Model { cells, surface, levels }
}

// Whether the cell is lower than the level that floods it.
pub fn Model.is_hollow(self, place: Cell) -> Bool { @surface[place] < @levels[place] }
