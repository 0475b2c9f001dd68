import ./grid { Outline }
import ./flood { Culvert }
import ./heights { Height }
import ./helpers {
  Place, Step, Wall, cell, cells_of, generated_ground, ground_of, levee, map_of, meters, survey_of,
}
import ./scenes { Model, Scene, crests_of }

const flat: [Str] = ["-1 0 0 0 0", "0 0 0 0 0", "0 0 0 0 0", "0 0 0 0 0", "0 0 0 0 0"]

fn Survey.level_at(self, place: Cell) -> Level { @flood.at(place)?.level else panic("it floods") }

test "a diagonal levee holds until it's overtopped" {
  survey = survey_of(flat, [levee([cell(4, 0), cell(0, 4)], 2.5)])
  expect survey.level_at(cell(1, 1)) == 0 and survey.level_at(cell(4, 4)) == 2.5
}

test "two levees that only touch at a corner hold too" {
  walls = [levee([cell(0, 2), cell(1, 2)], 2), levee([cell(2, 1), cell(2, 0)], 3)]
  expect survey_of(flat, walls).level_at(cell(2, 2)) == 2
}

test "water goes around a levee that stops short" {
  expect survey_of(flat, [levee([cell(2, 0), cell(2, 3)], 2)]).level_at(cell(4, 0)) == 0
}

test "a low road doesn't cut through a levee or a hill" {
  road = Wall(:road, [cell(1, 0), cell(4, 0)], [1, 1])
  survey = survey_of(["-1 0 0 0 5"], [levee([cell(2, 0)], 3), road])
  expect cells_of(survey.map.ground).map(place => survey.flood.terrain.surface.at(place))
    == [-1, 1, 3, 1, 5]
}

test "a culvert passes beneath a levee, unless its mouth is buried" {
  wall = levee([cell(2, 0), cell(2, 4)], 3)
  (mouth, level) = each((cell(3, 2), Level(0.5)), (cell(2, 2), Level(3)))
  pipe = Culvert { from: cell(1, 2), to: mouth, invert: 0.5 }
  expect survey_of(flat, [wall], [pipe]).level_at(cell(4, 4)) == level
}

test "raising crests lowers no level" (
  steps: [Step; 30],
  walls: [[(Place, Step, Step); 3]; 2],
  pipe: (Place, Place),
) {
  map = map_of(generated_ground(steps))
  culverts: List<Culvert> = [Culvert { from: pipe.0.cell(), to: pipe.1.cell(), invert: 1 }]
  var low = Sketch { sea: [cell(0, 0)], culverts }, high = copy low
  for points in walls {
    wall = Wall(:levee, points.map(point => point.0.cell()), points.map(point => meters(point.1)))
      .on(map.ground.outline())
    low.barriers.push(wall)
    high.barriers.push(wall.with_crests(points.map(point => meters(max(point.1, point.2)))))
  }

  before = Survey.new(map, Frozen.of(low))
  after = Survey.new(map, Frozen.of(high))
  expect cells_of(map.ground).all(place => before.level_at(place) <= after.level_at(place))
}

test "the surface and the levels of a whole sketch match a slow model" (scene: Scene) {
  survey = scene.survey()
  model = Model.of(survey)
  for place in model.cells {
    expect survey.flood.terrain.surface.at(place) == model.surface[place]
    expect survey.level_at(place) == model.levels[place]
  }
}

test "a closed levee keeps its inside dry, up to its lowest crest" {
  diamond = [cell(2, 0), cell(4, 2), cell(2, 4), cell(0, 2), cell(2, 0)]
  survey = survey_of(flat, [Wall(:levee, diamond, [2, 2, 2, 2, 2])])
  expect survey.level_at(cell(2, 2)) == 2
}

test "a culvert is blocked if a barrier at either mouth is above the ground and the floor" {
  (mouth, crest, invert, blocked): (Cell, Height, Height, Text?) = each(
    (cell(1, 0), 1.001, 1, "culvert 1"),
    (cell(3, 0), 2.001, 1, "culvert 1"),
    (cell(1, 0), 1, 1, none),
    (cell(3, 0), 2, 1, none),
  )
  pipe = Culvert { from: cell(1, 0), to: cell(3, 0), invert }
  expect survey_of(["-1 0 9 2"], [levee([mouth], crest)], [pipe]).blocked_culvert() == blocked
}

test "a levee slopes evenly through a point that it runs straight through" {
  (rows, points): (List<Str>, [Cell; 3]) = each(
    (List.filled(7, "0 0 0"), [cell(1, 0), cell(1, 3), cell(1, 6)]),
    (List.filled(3, "0 0 0 0 0 0 0"), [cell(0, 1), cell(3, 1), cell(6, 1)]),
  )
  wall = Wall(:levee, each(copy points, points.reversed()), [5, 2, 5])
  survey = survey_of(rows, [wall])
  expect survey.sketch.barriers[0].cells.map(passed => survey.flood.terrain.surface.at(passed))
    == [5, 4, 3, 2, 3, 4, 5]
}

type Stride = i32 where -3 <= it <= 3
type Side = Size where 2 <= it <= 14

// Most legs run along a row or a column, so that a line often goes straight on, or doubles back.
test "every cell's crest matches the slow model" (
  first: Height,
  legs: [(Stride, Stride?, Bool, Height); 5],
  columns: Side,
  rows: Side,
) {
  var points: List<Cell> = [cell(0, 0)]
  for i, (along, aside, is_north_to_south, _) in legs {
    (east, south) = if is_north_to_south { (aside else 0, along) } else { (along, aside else 0) }
    points.push(cell(points[i].column + east, points[i].row + south))
  }

  outline = Outline { columns: i32(columns), rows: i32(rows) }
  wall = Barrier.new(:levee, points, [first] + legs.map(leg => leg.3), outline)
  expect List.filled_by(wall.cells.size, index => wall.crest_at(index)) == crests_of(wall)
}

test "water gets over a low point at a levee's corner" {
  wall = Wall(:levee, [cell(2, 0), cell(2, 2), cell(4, 2)], [5, 2, 5])
  expect survey_of(flat, [wall]).level_at(cell(4, 0)) == 2
}

test "water gets through a notch in a diagonal levee" {
  points = [cell(4, 0), cell(3, 1), cell(2, 2), cell(1, 3), cell(0, 4)]
  wall = Wall(:levee, points, [5, 5, 2, 5, 5])
  expect survey_of(flat, [wall]).level_at(cell(4, 4)) == 2
}

fn level_on_a_plain(walls: [Wall], place: Cell) -> Level {
  survey_of(List.filled(21, "0 ".repeat(21)), walls).level_at(place)
}

// Draws one barrier through the points, or two that meet at the point at `joint`.
fn defense(points: [Cell], crests: [Height], joint: Size?) -> List<Wall> {
  at = joint else return [Wall(:levee, points, crests)]
  [Wall(:levee, points[..=at], crests[..=at]), Wall(:road, points[at..], crests[at..])]
}

type Crest = Int where 1 <= it <= 9
type Joint = Size where it <= 4
type Drift = i32 where -2 <= it <= 2
type Reach = i32 where -4 <= it <= 4

// No bend is sharper than a right angle. At one that is, the two legs lie side by side.
test "a defense from edge to edge floods at exactly its lowest crest height" (
  drifts: [Drift; 4],
  steps: [Crest; 5],
  joint: Joint?,
  is_west_to_east: Bool,
  is_reversed: Bool,
) {
  var points: List<Cell> = [cell(10, 0)]
  for i, row in [i32(2), 9, 11, 20] { points.push(cell(points[i].column + drifts[i], row)) }
  if is_west_to_east { points = points.map(point => cell(point.row, point.column)) }
  if is_reversed { points.reverse() }

  crests = steps.map(step => meters(step))
  expect level_on_a_plain(defense(points, crests, joint), cell(20, 20)) == crests.min()
}

test "a square ring at any angle floods at exactly its lowest crest height" (
  east: Reach,
  south: Reach,
  steps: [Crest; 4],
  joint: Joint?,
) {
  if east.abs() + south.abs() < 3 { return }  // It has no inside to speak of.
  corners = [(east, south), (-south, east), (-east, -south), (south, -east), (east, south)]
  points = corners.map(((x, y)) => cell(10 + x, 10 + y))

  // The ring ends at the height that it began with.
  crests = List.filled_by(5, i => meters(steps[i % 4]))
  expect level_on_a_plain(defense(points, crests, joint), cell(10, 10)) == crests.min()
}

fn share_an_edge(a: Cell, b: Cell, columns: Side, rows: Side) -> Bool {
  (a.column == b.column and (a.column == 0 or a.column == columns - 1))
    or (a.row == b.row and (a.row == 0 or a.row == rows - 1))
}

test "a straight levee between any two edges holds back no sea that's as high as its low end" (
  columns: Side,
  rows: Side,
  choices: [u8; 3],
  steps: [Crest; 2],
) {
  ground = ground_of(List.filled(rows, "0 ".repeat(columns)))
  cells = cells_of(ground)
  rim = cells.filter(place => share_an_edge(place, place, columns, rows))
  start = rim[choices[0] % rim.size]
  ends = rim.filter(place => not share_an_edge(start, place, columns, rows))
  wall = Wall(:levee, [start, ends[choices[1] % ends.size]], steps.map(step => meters(step)))
    .on(ground.outline())
  land = cells.filter(place => not wall.cells.has(place))
  drawn = Sketch { sea: [land[choices[2] % land.size]], barriers: [wall] }
  survey = Survey.new(map_of(ground), Frozen.of(drawn))
  for place in land {
    expect survey.level_at(place) == 0 or survey.level_at(place) == wall.crests().min()
  }
}
