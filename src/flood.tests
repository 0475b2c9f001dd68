import ./helpers { Place, Step, cell, cells_of, generated_ground, ground_of, meters }

// The sea starts in the northwest corner.
fn flood_of(rows: [Str], take culverts: List<Culvert> = []) -> Flood {
  Flood.of(Terrain { surface: ground_of(rows), sea: [cell(0, 0)], culverts })
}

test "low ground stays dry until the sea tops the dip in the dune" {
  flood = flood_of(["-1 5 -1 -1", "-1 3 -1 -1", "-1 4 -1 7"])
  expect flood.at(cell(3, 0)) is some(polder)
    and polder.level == 3
    and polder.low_spot == cell(1, 1)
  expect flood.at(cell(3, 2)) is some(hill) and hill.level == 7 and hill.low_spot == cell(3, 2)
  expect flood.way_in(cell(2, 0)) == [cell(0, 0), cell(0, 1), cell(1, 1), cell(2, 1), cell(2, 0)]
}

test "water doesn't cross a diagonal ridge" {
  expect flood_of(["-1 -1 5", "-1 5 0", "5 0 0"]).at(cell(2, 2))?.level == 5
}

test "a culvert carries water either way, once it's over the invert" {
  (from, to) = each((cell(0, 0), cell(2, 0)), (cell(2, 0), cell(0, 0)))
  flood = flood_of(["-1 9 0 0"], [Culvert { from, to, invert: 1.25 }])
  expect flood.at(cell(3, 0)) is some(polder) and polder.level == 1.25
  expect flood.at(cell(3, 0))?.low_spot == cell(2, 0) and flood.at(cell(1, 0))?.level == 9
  expect flood.way_in(cell(3, 0)) == [cell(0, 0), cell(2, 0), cell(3, 0)]
}

test "a basin behind a level crest has one low spot" {
  flood = flood_of(["-1 3 0 0 0", "-1 3 0 0 0", "-1 3 0 0 0", "-1 3 0 0 0"])
  expect flood.at(cell(each(i32(2), 3, 4), each(i32(0), 1, 2, 3)))?.low_spot == cell(1, 0)
}

test "with no sea, nothing floods" {
  flood = Flood.of(Terrain { surface: ground_of(["-1 -1"]), sea: [], culverts: [] })
  expect flood.at(cell(0, 0)) is none and flood.way_in(cell(0, 0)).is_empty()
}

// The slow model holds the sea at one level, and lets water run until nothing more gets wet.
fn wet_cells(terrain: Terrain, sea_level: Level) -> Set<Cell> {
  low = cells_of(terrain.surface).filter(place => terrain.surface.at(place) <= sea_level)
  var wet = Set.of(low.filter(place => terrain.sea.has(place)))
  loop {
    next = low.first_where(place => {
      not wet.has(place) and wet.any(source => runs_between(terrain, source, place, sea_level))
    })

    wet.add(next else return wet)
  }
}

fn runs_between(terrain: Terrain, a: Cell, b: Cell, sea_level: Level) -> Bool {
  (a.column - b.column).abs() + (a.row - b.row).abs() == 1 or terrain.culverts.any(pipe => {
    pipe.invert <= sea_level and [(a, b), (b, a)].has((pipe.from, pipe.to))
  })
}

test "the levels and the ways in match a slow model" (
  steps: [Step; 30],
  sea: (Place, Place),
  pipes: [(Place, Place, Step)?; 4],
) {
  culverts = pipes.filter_map(pipe => pipe.map(((from, to, step)) => {
    Culvert { from: from.cell(), to: to.cell(), invert: meters(step - 1) }
  }))

  terrain = Terrain {
    surface: generated_ground(steps),
    sea: [sea.0.cell(), sea.1.cell()],
    culverts,
  }

  flood = Flood.of(terrain)

  for whole in -3..=4 {
    wet = wet_cells(terrain, meters(whole))
    for place in cells_of(terrain.surface) {
      expect flood.at(place) is some(arrival) and (arrival.level <= meters(whole)) == wet.has(place)
    }
  }

  for place in cells_of(terrain.surface) {
    arrival = flood.at(place) else panic("a high enough sea reaches every cell")
    way = flood.way_in(place)
    expect terrain.sea.has(way[0]) and way.last() == place and way.has(arrival.low_spot)
    expect way.all(passed => terrain.surface.at(passed) <= arrival.level)
    for i in 1..way.size {
      expect runs_between(terrain, way[i - 1], way[i], arrival.level)
    }
  }
}
