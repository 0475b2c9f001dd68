import ./helpers { Place, cell, ground_of, levee, map_of }

fn small_map() -> HeightMap { map_of(ground_of(List.filled(5, "000000"))).into_owned() }

test "a sketch reads back as it was" (
  sea: List<Place>,
  walls: [(Kind, [(Place, Height); 3]); 2],
  pipes: List<(Place, Place, Height)>,
) {
  drawn = Sketch {
    sea: sea.map(place => place.cell()),
    barriers: walls.map(
      ((kind, points)) => Barrier.new(
        kind,
        points.map(point => point.0.cell()),
        points.map(point => point.1),
      )
    ),
    culverts: pipes.map(((from, to, invert)) => Culvert {
      from: from.cell(),
      to: to.cell(),
      invert,
    }),
  }

  expect read(write(drawn, small_map()), small_map()) == drawn
}

test "a sketch for another map is refused" {
  text = write(Sketch {}, small_map())
  moved = HeightMap {
    ..small_map(),
    placement: Placement { west: 0.1, south: 2000.0, cell_size: 10.0 },
  }

  expect read(text, moved) fails :another_grid
  expect read(text, map_of(ground_of(["00"])).value) fails :another_grid
}

test "anything that's off the map is refused" {
  stray = each(cell(6, 0), cell(0, -1))
  drawn = each(
    Sketch { sea: [stray] },
    Sketch { barriers: [levee([cell(0, 0), stray], 1)] },
    Sketch { culverts: [Culvert { from: cell(0, 0), to: stray, invert: 0 }] },
  )
  expect read(write(drawn, small_map()), small_map()) fails :off_the_map(_)
}

test "a file that was edited wrongly is refused" {
  text = write(Sketch { barriers: [levee([cell(0, 0)], 7)] }, small_map())
  (before, after) = each(("7.000", "70000"), ("levee", "dam"), (`"sea"`, `"notes": 1, "sea"`))
  expect read(text.replace(before, after), small_map()) fails json.Error { .. }
}
