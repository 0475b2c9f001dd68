import ./helpers { Place, cell, ground_of, levee, map_of }

const outline = Outline { columns: 6, rows: 5 }

fn small_map() -> HeightMap {
  map_of(ground_of(List.filled(5, "0 0 0 0 0 0"))).into_owned()
}

test "a sketch reads back as it was" (
  sea: List<Place>,
  walls: [(Kind, [(Place, Height); 3]); 2],
  pipes: List<(Place, Place, Height)>,
) {
  drawn = Sketch {
    sea: sea.map(place => place.cell()),
    barriers: walls.map(
      ((kind, points)) => Barrier.new(
        kind,
        points.map(point => point.0.cell()),
        points.map(point => point.1),
        outline,
      )
    ),
    culverts: pipes.map(((from, to, invert)) => Culvert {
      from: from.cell(),
      to: to.cell(),
      invert,
    }),
  }

  expect read(write(drawn, small_map()), small_map()) == drawn
}

test "a sketch for another map is refused" {
  text = write(Sketch {}, small_map())
  moved = HeightMap {
    ..small_map(),
    placement: Placement { west: 0.1, south: 2000.0, cell_size: 10.0 },
  }

  expect read(text, moved) fails :another_grid
  expect read(text, map_of(ground_of(["0 0"])).value) fails :another_grid
}

test "anything that's off the map is refused" {
  stray = each(cell(6, 0), cell(0, -1))
  drawn = each(
    Sketch { sea: [stray] },
    Sketch { barriers: [levee([cell(0, 0), stray], 1).on(outline)] },
    Sketch { culverts: [Culvert { from: cell(0, 0), to: stray, invert: 0 }] },
  )
  expect read(write(drawn, small_map()), small_map()) fails :off_the_map(_)
}

test "a file that was edited wrongly is refused" {
  text = write(Sketch { barriers: [levee([cell(0, 0)], 7).on(outline)] }, small_map())
  (before, after) = each(("7.000", "70000"), ("levee", "dam"), (`"sea"`, `"notes": 1, "sea"`))
  expect read(text.replace(before, after), small_map()) fails json.Error { .. }
}

test "added points read back, each on its own pass" (
  route: [(Place, Height); 4],
  added: List<(u8, Height)>,
) {
  var wall =
    Barrier.new(:road, route.map(point => point.0.cell()), route.map(point => point.1), outline)
  for (choice, crest) in added { wall.set_point(choice % wall.cells.size, crest) }

  drawn = Sketch { barriers: [wall] }
  expect read(write(drawn, small_map()), small_map()) == drawn
}

test "a sketch with no added points is saved as it always was" {
  saved = """
    \{"grid":\{"columns":6,"rows":5,"placement":\{"west":1000,"south":2000,"cell_size":10}},
    "sea":[],"barriers":[\{"kind":"levee","points":[
    \{"cell":\{"column":1,"row":0},"crest":2.000},\{"cell":\{"column":3,"row":4},"crest":2.000}
    ]}],"culverts":[]}
    """
  drawn = Sketch { barriers: [levee([cell(1, 0), cell(3, 4)], 2).on(outline)] }
  expect read(saved, small_map()) == drawn
  expect write(drawn, small_map()) == "{json.pretty(saved)}\n"
}

test "an added point that isn't between two others on its barrier is refused" {
  (first, last) = (Point { cell: cell(0, 0), crest: 1 }, Point { cell: cell(4, 0), crest: 1 })
  added = Point { cell: cell(2, 0), crest: 2, is_added: true }
  points: List<Point> = each(
    [added],
    [added, last],
    [first, added],
    [first, added, first],
    [first, added, added, last],
    [first, added, Point { ..added, cell: cell(1, 0) }, last],
    [first, Point { ..added, cell: each(cell(0, 0), cell(4, 0), cell(2, 1)) }, last],
  )
  barriers: List<SavedBarrier> = [SavedBarrier { kind: :levee, points }]
  saved = Saved { grid: layout_of(small_map()), sea: [], barriers, culverts: [] }
  expect read(json.encode(saved), small_map()) fails :off_the_line(_)
}
