// Generated maps with sketches on them, and a slow model of how they flood.
import ./barrier { Barrier, Kind }
import ./flood { Culvert }
import ./grid { Area, Cell, Outline }
import ./heights { Height, Level, Meters }
import ./helpers { Place, Step, cells_of, generated_ground, map_of, meters }
import ./sketch { Sketch }
import ./survey { Survey }

// A generated map with something of every kind on it.
pub data Scene {
  steps: [Step; 30],
  sea: (Place, Place?),
  walls: [(Kind, (Place, Step), [(Place, Step)?; 2])?; 3],
  // Points that are added to the walls afterward, each by its choice of a wall and of a cell.
  added: [(u8, u8, Step)?; 2],
  pipes: [(Place, Place, Step)?; 4],
  // More culverts, each from a place to one of the hollow cells, with its floor at exactly the
  // level that floods that cell. Chance alone seldom makes those.
  ties: [(Place, u8)?; 3],
}

pub fn Scene.survey(self) -> Survey {
  map = map_of(generated_ground(@steps))
  var drawn = Sketch { sea: [@sea.0.cell()] }
  if @sea.1 is some(other) { drawn.sea.push_unique(other.cell()) }
  for (kind, first, others) in @walls.filter_map(wall => wall) {
    points = [first] + others.filter_map(point => point)
    crests = points.map(point => meters(point.1))
    route = points.map(point => point.0.cell())
    drawn.barriers.push(Barrier.new(kind, route, crests, map.ground.outline()))
  }

  for (which, choice, step) in @added.filter_map(point => point) {
    if drawn.barriers.is_empty() { break }
    edit wall = drawn.barriers[which % drawn.barriers.size]
    wall.set_point(choice % wall.cells.size, meters(step))
  }

  for (from, to, step) in @pipes.filter_map(pipe => pipe) {
    drawn.culverts.push(Culvert { from: from.cell(), to: to.cell(), invert: meters(step - 1) })
  }

  untied = Survey.new(map, Frozen.of(drawn)).flood
  hollows = cells_of(map.ground).filter_map(place => {
    level = try Height.of(try untied.at(place)?.level)
    if untied.terrain.surface.at(place) < level { (place, level) } else { none }
  })

  for (from, choice) in @ties.filter_map(tie => tie) {
    if hollows.is_empty() { break }
    (to, invert) = hollows[choice % hollows.size]
    drawn.culverts.push(Culvert { from: from.cell(), to, invert })
  }

  Survey.new(map, Frozen.of(drawn))
}

pub fn are_side_by_side(a: Cell, b: Cell) -> Bool {
  (a.column - b.column).abs() + (a.row - b.row).abs() == 1
}

pub fn has_mouths(pipe: Culvert, a: Cell, b: Cell) -> Bool {
  [(a, b), (b, a)].has((pipe.from, pipe.to))
}

// Whether a line of cells ends at `index`, or leaves it by another step than the one that it came
// by.
fn bends_at(cells: [Cell], index: Int) -> Bool {
  if index == 0 or index == cells.size - 1 { return true }

  (before, here, after) = (cells[index - 1], cells[index], cells[index + 1])
  (here.column - before.column, here.row - before.row)
    != (after.column - here.column, after.row - here.row)
}

// Lists the edges of the map that a cell is on.
fn edges_at(place: Cell, outline: Outline) -> List<Text> {
  var edges = List<Text>()
  if place.row == 0 { edges.push("north") }
  if place.row == outline.rows - 1 { edges.push("south") }
  if place.column == 0 { edges.push("west") }
  if place.column == outline.columns - 1 { edges.push("east") }
  edges
}

// Counts the steps that the cells take along an edge from the first, if they go on to leave it.
fn steps_along_edge(cells: [Cell], outline: Outline) -> Size {
  runs = edges_at(cells[0], outline)
    .filter_map(edge => cells[1..].find_where(place => not edges_at(place, outline).has(edge)))
  runs.max() else 0
}

// Works out the crest height at each of a barrier's cells, from the heights that were typed.
pub fn crests_of(wall: Barrier) -> List<Height> {
  (cells, points) = (wall.cells.value, wall.point_cells())
  var crests: List<Height> = [wall.points[0].crest]
  for leg in 1..points.size {
    (a, b) = (points[leg - 1], points[leg])
    (start, end) = (wall.points[leg - 1].crest, wall.points[leg].crest)
    length = Int((a.column - b.column).abs() + (a.row - b.row).abs())
    first = crests.size - 1
    for step in 1..=length {
      crests.push(Meters.units(start.units + ((end.units - start.units) * step).floor_div(length)))
    }

    if length < 2 { continue }  // It has no cell between its points.
    last = first + length
    if bends_at(cells, first) { crests[first + 1] = min(crests[first + 1], start) }
    if bends_at(cells, last) { crests[last - 1] = min(crests[last - 1], end) }

    for step in 1..=steps_along_edge(cells[first..=last], wall.outline) {
      crests[first + step] = min(crests[first + step], start)
    }

    for step in 1..=steps_along_edge(cells[first..=last].reversed(), wall.outline) {
      crests[last - step] = min(crests[last - step], end)
    }
  }

  crests
}

// Returns the crest heights that a barrier has in one cell.
pub fn crests_in(wall: Barrier, place: Cell) -> List<Height> {
  var crests = List<Height>()
  for i, crest in crests_of(wall) {
    if wall.cells[i] == place { crests.push(crest) }
  }

  crests
}

// A slow model of a survey, which uses only its map and its sketch.
pub data Model {
  cells: List<Cell>,
  sea: List<Cell>,
  culverts: List<Culvert>,
  surface: Map<Cell, Level>,
  levels: Map<Cell, Level>,
}

pub fn Model.of(survey: Survey) -> Model {
  (ground, drawn) = (survey.map.ground, survey.sketch.value)
  cells = cells_of(ground)
  var surface = Map.of(cells, place => (place, ground.at(place)))
  for place in cells {
    for crest in drawn.barriers.flat_map(wall => crests_in(wall, place)) {
      surface[place] = max(surface[place], crest)
    }
  }

  // Each link lets water from one cell into another, once it's over a sill.
  var links = List<(Cell, Cell, Level)>()
  for a in cells {
    for b in cells.filter(b => are_side_by_side(a, b)) { links.push((a, b, surface[b])) }
  }

  for pipe in drawn.culverts {
    links.push((pipe.from, pipe.to, max(pipe.invert, surface[pipe.to])))
    links.push((pipe.to, pipe.from, max(pipe.invert, surface[pipe.from])))
  }

  var levels = Map.of(drawn.sea, place => (place, surface[place]))
  for _ in cells {
    for (from, to, sill) in links {
      level = max(levels.get(from) else continue, sill)
      levels[to] = min(level, levels.get(to) else level)
    }
  }

  Model { cells, sea: drawn.sea, culverts: drawn.culverts, surface, levels }
}

// Whether the cell is lower than the level that floods it.
pub fn Model.is_hollow(self, place: Cell) -> Bool { @surface[place] < @levels[place] }

// Whether water that's just below `level` could run from one cell to the other.
pub fn Model.links(self, a: Cell, b: Cell, level: Level) -> Bool {
  are_side_by_side(a, b) or @culverts.any(pipe => has_mouths(pipe, a, b) and pipe.invert < level)
}

// Returns the basin that has this cell, or no cells if it isn't hollow.
pub fn Model.basin_of(self, start: Cell) -> List<Cell> {
  if not @is_hollow(start) { return [] }

  var basin: List<Cell> = [start], done = 0
  while done < basin.size {
    for place in @cells {
      if @links(basin[done], place, @levels[start]) and @is_hollow(place) {
        basin.push_unique(place)
      }
    }

    done += 1
  }

  basin
}

// Returns the cells that the sea gets to, if those that are `closed` are raised above it.
pub fn Model.reached(self, sea_level: Level, closed: [Cell]) -> List<Cell> {
  open = @cells.filter(place => @surface[place] <= sea_level and not closed.has(place))
  pipes = @culverts.filter(pipe => pipe.invert <= sea_level)
  var wet = open.filter(place => @sea.has(place)), done = 0
  while done < wet.size {
    from = wet[done]
    for to in open {
      if are_side_by_side(from, to) or pipes.any(pipe => has_mouths(pipe, from, to)) {
        wet.push_unique(to)
      }
    }

    done += 1
  }

  wet
}

pub fn Model.floods(self, neighborhood: Area, sea_level: Level, closed: [Cell]) -> Bool {
  @reached(sea_level, closed).any(place => neighborhood.has(place))
}
