// Raising the crest at one cell, with p.
import ../barrier { Barrier, Point }
import ../grid { Cell }
import ../heights { Height, Level, Meters }
import ../helpers { cell, meters }
import ../scenes { Model, Scene, crests_in, crests_of }
import ../side_panel
import ../survey { Survey }
import ../view { Run, on_a_plain, on_the_coast, straight_levee }

const piped_levee = "{straight_levee}g1 1\rcg3 1\r\r\r"

type Rise = Int where 1 <= it <= 2500

// Returns the heights that h offers.
fn Run.offered(edit self) -> Text {
  @press("h")
  offer = @state.prompt?.offer else panic("h offers the heights")
  @press("\x1b")
  offer
}

// Lists the points that a barrier should have after p.
fn points_after_raise(wall: Barrier, place: Cell, height: Height) -> List<Point> {
  var points = List<Point>()
  for position, passed in wall.cells {
    here = wall.points.filter(point => point.position == position)
    if passed != place {
      points.extend(here)
    } else if here.is_empty() {
      points.push(Point { position, crest: height, is_added: true })
    } else {
      points.extend(here.map(point => Point { ..point, crest: height }))
    }
  }

  points
}

test "p adds a point to a levee, and one u takes it back" {
  var run = on_a_plain("{straight_levee}g2 4\rp")
  expect run.prompt() == "Raise levee 1 here from 2.00 m to:"
  run.press("4\r")
  expect run.offered() == "2 4 2" and run.column(2) == [2, 2, 3, 3.5, 4, 3.5, 3, 2, 2]
  expect run.panel().contains("Neighborhood Floods at 2.00 m")
  run.press("u")
  expect run.state.survey().sketch == on_a_plain(straight_levee).state.survey().sketch
  expect run.column(2) == List.filled(9, Level(2))
  run.press("U")
  expect run.column(2) == [2, 2, 3, 3.5, 4, 3.5, 3, 2, 2]
}

test "p closes the leak that the list goes to" {
  var run = on_a_plain("g2 0\rlg2 4\r g2 8\r\r3.5 2.5 3.5\rw3\rk")
  expect run.listed() == ["1 levee 1 2.50 m 5 2 4"]
  run.press("\rp")
  expect run.prompt() == "Raise levee 1 here from 2.50 m to:"
  run.press("3.5\r")
  expect run.panel().contains("marks 0 leaks")
  expect run.panel().contains("Neighborhood Floods at 3.50 m")
  expect run.column(2) == List.filled(9, Level(3.5))
}

test "p asks nothing at a culvert's mouth, a sea mark or bare ground" {
  place = each("3 1", "0 4", "4 4")
  run = on_a_plain("{piped_levee}g{place}\rp")
  expect run.status_line() == "There's no barrier on cell {place}" and run.state.prompt is none
}

test "p refuses anything but one height that's above the crest" {
  (answer, reason) = each(
    ("2", "The crest here is already 2.00 m. Type a greater height"),
    ("2.0004", "The crest here is already 2.00 m. Type a greater height"),
    ("1.5", "The crest here is already 2.00 m. Type a greater height"),
    ("abc", "abc isn't a height, such as 2.5"),
    ("3 4", "Type one height in meters"),
    ("", "Type one height in meters"),
  )
  var run = on_a_plain("{piped_levee}g2 4\rp{answer}\r")
  expect run.status_line() == reason and run.prompt().starts_with("Raise levee 1")
  run.press("\x1b")
  expect run.state.survey().sketch == on_a_plain(piped_levee).state.survey().sketch
  run.press("u")
  expect run.state.survey().sketch == on_a_plain(straight_levee).state.survey().sketch
}

test "where barriers cross, p raises the highest, or the later of two that tie" {
  var run = on_a_plain("{straight_levee}g1 4\rrg3 4\r\r2.5\rg2 4\rp2.2\r")
  expect run.prompt().starts_with("Raise road 1 here from 2.50 m")
  expect run.status_line().starts_with("The crest here is already 2.50 m")
  run.press("\x153\r")
  expect List.filled_by(5, column => run.column(i32(column))[4]) == [-1, 2.5, 3, 2.5, 0]
  expect run.column(2) == [2, 2, 2, 2, 3, 2, 2, 2, 2]

  (crest, name) = each(("2", "road 1"), ("1.999", "levee 1"))
  expect on_a_plain("{straight_levee}g1 4\rrg3 4\r\r{crest}\rg2 4\rp").prompt()
    == "Raise {name} here from 2.00 m to:"
}

test "p raises each pass over the cell, above the highest of them" {
  var run = on_a_plain("g2 2\rlg4 2\r g4 6\r g2 6\r g2 2\r\r2\rp3\r")
  expect run.offered() == "3 2 2 2 3"

  run = on_a_plain("g2 0\rlg2 8\r g2 0\r\r1 1 3\rg2 4\rp")
  expect run.prompt() == "Raise levee 1 here from 2.00 m to:"
  run.press("4\r")
  expect run.offered() == "1 4 1 4 3"
}

test "zoomed out, p goes by the cursor's own cell, and ignores what's on top of a barrier" {
  var run = on_the_coast((side_panel.width + 8, 24))
  run.press("sg4 0\rlg4 3\r\r3\rg5 0\rlg5 3\r\r6\rg4 1\r{each("", "s", "cg1 1\r\r\r")}g4 1\rp4\r")
  expect run.screen.contains("1 tile = 2x2")
  expect run.state.survey().sketch.barriers.map(wall => wall.crests()) == [[3, 4, 3], [6, 6]]
  run.press("g5 3\rxp")
  expect run.screen.contains("There's no barrier on cell 5 3") and run.state.prompt is none
}

test "p is refused if its slope would lower a flooding level, and a greater height is taken" {
  // The cell is next to a low end in the first, and is a turn of a slanted line in the second.
  (keys, low, place, high) = each(
    ("g2 0\rlg2 8\r\r2 10\rg2 1\r", "2.5", "2 2", "3"),
    ("g1 0\rlg3 8\r\r2 12\rg2 2\r", "5.5", "2 3", "6"),
  )
  var run = on_a_plain("{keys}p{low}\r")
  expect run.status_line()
    == "That slope would lower the flooding level at {place}. Type a greater height"
  expect run.state.survey().sketch == on_a_plain(keys).state.survey().sketch
  run.press("\x15{high}\r")
  expect run.state.prompt is none and run.offered().words().get(1) == high
}

test "a slope that lowers the crest and no flooding level is taken, and pointed out" {
  shelter = each("g0 4\rx", "g1 0\rlg1 8\r\r12\r")
  keys = "{shelter}g2 0\rlg2 8\r\r2 10\rg2 1\r"
  var run = on_a_plain("{keys}p2.5\r")
  expect run.status_line() == "The new slope lowers the crest at 2 2"
  expect run.offered() == "2 2.5 10" and not on_a_plain("{keys}p3\r").screen.contains("lowers")
}

test "p raises the point as a slow model does, unless that lowers a level" (
  scene: Scene,
  choice: u8,
  millimeters: Rise,
) {
  before = scene.survey()
  walls = before.sketch.barriers
  built = walls.flat_map(wall => wall.cells.value)
  if built.is_empty() { return }

  place = built[choice % built.size]
  top = walls.flat_map(wall => crests_in(wall, place)).max() else panic("a barrier is there")
  index = walls.find_last_where(wall => crests_in(wall, place).has(top)) else panic("one has it")
  height = top + Meters.units(millimeters)
  points = points_after_raise(walls[index], place, height)
  var expected = copy before.sketch.value
  for point in points.filter(point => point.is_added) {
    expected.barriers[index].set_point(point.position, 0)
  }

  expected.set_heights(:barrier(index), points.map(point => point.crest))

  (low, high) = (Model.of(before), Model.of(Survey.new(before.map, Frozen.of(expected))))
  var run = Run.of(before)
  run.press("g{place.column} {place.row}\rp{height}\r")
  if low.cells.any(other => high.levels[other] < low.levels[other]) {
    expect run.status_line().starts_with("That slope would lower the flooding level")
    expect run.state.survey().sketch == before.sketch
    return
  }

  raised = run.state.survey().sketch.barriers[index]
  expect raised.points == points
  expect raised.cells == walls[index].cells and run.state.survey().sketch.value == expected
  expect crests_in(raised, place).all(crest => crest == height)
  expect low.cells.all(other => run.state.survey().flood.at(other)?.level == high.levels[other])

  (was, now) = (crests_of(walls[index]), crests_of(raised))
  expect run.screen.contains("lowers the crest") == any i in 0..was.size { now[i] < was[i] }
  run.press("u")
  expect run.state.survey().sketch == before.sketch
}
