// Levees and road embankments. Water treats the two alike.
import ./grid { Cell, Grid }
import ./heights { Height, Level, Meters }
import ./line { Station }

pub type Kind = levee | road

// Each point has a crest height, and the crest slopes evenly from one point to the next.
pub type Barrier {
  pub readonly kind: Kind,
  pub readonly points: List<Cell>,
  pub readonly crests: List<Height>,
  // Every version that undo keeps shares these, or each edit would copy every cell of every
  // barrier.
  pub readonly stations: Frozen<List<Station>>,
}
  claim @crests.size == @points.size
  claim line.joins(@stations, @points) and line.is_straight(@stations, @points)

pub fn Barrier.new(kind: Kind, take points: List<Cell>, take crests: List<Height>) -> Barrier {
  require points.size > 0, crests.size == points.size

  claim result.kind == kind and result.points == points and result.crests == crests

  Barrier { kind, stations: Frozen.of(line.through(points)), points, crests }
}

pub fn Barrier.with_crests(self, take crests: List<Height>) -> Barrier {
  require crests.size == @crests.size

  claim result.kind == @kind and result.points == @points and result.stations == @stations
  claim result.crests == crests

  Barrier { ..self, crests }
}

// Returns the height of the crest at a position in `stations`.
pub fn Barrier.crest_at(self, index: Size) -> Height {
  require index < @stations.size

  // The crest doesn't sag or bulge between two points.
  claim min(@crests[@stations[index].from], @crests[@stations[index].to]) <= result
  claim result <= max(@crests[@stations[index].from], @crests[@stations[index].to])

  // It's the even slope between them, rounded down to the millimeter. But a cell that's next to a
  // corner or an end, and isn't itself a point, is no higher than that corner or end.
  spec here = @stations[index]
  spec first = @crests[here.from].units
  spec last = @crests[here.to].units
  spec even = first + ((last - first) * here.done).floor_div(here.length)
  spec is_after_corner =
    here.done == 1 and here.length > 1 and line.turns_or_ends(@stations, index - 1)
  spec is_before_corner = here.done == here.length - 1 and line.turns_or_ends(@stations, index + 1)
  claim result.units
    == if is_after_corner and first < last {
      first
    } else if is_before_corner and last < first {
      last
    } else {
      even
    }

  station = @stations[index]
  (start, end) = (@crests[station.from], @crests[station.to])
  if station.done == station.length { return end }

  // Water can't cross the line by a corner's cell alone, since both its free sides face the same
  // way. So the cells next to a corner are no higher than it is, or they'd hide a low point there.
  // An end counts too, since it may make a corner with another barrier or the map's edge.
  var crest = between(start, end, station)
  prove crest.units == even
  if station.done == 1 and not line.runs_straight(@stations, index - 1) {
    crest = min(crest, start)
  }

  if station.done == station.length - 1 and not line.runs_straight(@stations, index + 1) {
    crest = min(crest, end)
  }

  crest
}

// Whether any of the crest is higher than the ground under it.
pub fn Barrier.rises_above(self, ground: Grid<Level>) -> Bool {
  for i, station in @stations {
    if @crest_at(i) > ground.at(station.cell) { return true }
  }

  false
}

// This rounds down, so that it never adds to a barrier's height.
fn between(start: Height, end: Height, station: Station) -> Height {
  weighted = start.units * (station.length - station.done) + end.units * station.done
  Meters.units(weighted.floor_div(station.length))
}

// Whether `high` follows the same line as `low`, with no crest height that's lower.
pub spec fn is_raised(low: Barrier, high: Barrier) -> Bool {
  high.stations == low.stations
    and high.crests.size == low.crests.size
    and every i in 0..low.crests.size { low.crests[i] <= high.crests[i] }
}

// Raising some of the points doesn't lower the crest anywhere between them.
pub proof fn raising_lowers_no_crest(low: Barrier, high: Barrier, index: Size) {
  require is_raised(low, high), index < low.stations.size

  claim low.crest_at(index) <= high.crest_at(index)

  station = low.stations[index]
  between_rises(
    low.crests[station.from],
    low.crests[station.to],
    high.crests[station.from],
    high.crests[station.to],
    station,
  )
}

proof fn between_rises(
  start: Height,
  end: Height,
  new_start: Height,
  new_end: Height,
  station: Station,
) {
  require start <= new_start, end <= new_end

  claim between(start, end, station) <= between(new_start, new_end, station)

  left = station.length - station.done
  prove start.units * left <= new_start.units * left
  prove end.units * station.done <= new_end.units * station.done
}

test "the crest slopes from each point to the next" {
  points = [Cell { column: 0, row: 0 }, Cell { column: 3, row: 0 }, Cell { column: 5, row: 0 }]
  barrier = Barrier.new(:levee, points, [0, -1, 3])
  expect List.filled_by(6, index => barrier.crest_at(index)) == [0, -0.334, -0.667, -1, 1, 3]
}

test "the cells next to a corner or an end are no higher than it" {
  points = [Cell { column: 0, row: 0 }, Cell { column: 3, row: 0 }, Cell { column: 3, row: 2 }]
  barrier = Barrier.new(:levee, points, [-1, 0, 3])
  expect List.filled_by(6, index => barrier.crest_at(index)) == [-1, -1, -0.334, 0, 0, 3]
}
