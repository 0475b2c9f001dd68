// The low spots that control the flooding, and the basins behind them.
import ./basins { Basins }
import ./flood { Flood }
import ./grid { Cell }
import ./heights { Level }
import ./survey { Survey }

// A low spot, and a basin that it spills into. All of that floods when the sea gets to `level`.
pub data LowSpot {
  cell: Cell,
  level: Level,
  // These two are of the whole basin, even if other spots spill into it too.
  cells_behind: Size,
  lowest_ground: Level,
  // The deepest of the basin's cells whose traced way comes in at this spot.
  deepest: Cell,
}

// Whether the cell is lower than the spot, and gets its water from there.
pub spec fn LowSpot.holds_back(self, water: Flood, cell: Cell) -> Bool {
  water.at(cell) is some(arrival)
    and arrival.low_spot == @cell
    and arrival.level == @level
    and water.terrain.surface.has(cell)
    and water.terrain.surface.at(cell) < @level
}

// Whether the cell is lower than the level that floods it.
pub spec fn is_hollow(water: Flood, cell: Cell) -> Bool {
  water.terrain.surface.has(cell)
    and water.at(cell) is some(arrival)
    and water.terrain.surface.at(cell) < arrival.level
}

// Whether the spot holds water back from the cell, and its deepest cell and its lowest ground are
// at least as low.
pub spec fn LowSpot.covers(self, water: Flood, cell: Cell) -> Bool {
  @holds_back(water, cell)
    and water.terrain.surface.has(@deepest)
    and water.terrain.surface.at(@deepest) <= water.terrain.surface.at(cell)
    and @lowest_ground <= water.terrain.surface.at(cell)
}

spec fn is_listed(shares: Map<Spill, LowSpot>, water: Flood, cell: Cell) -> Bool {
  any _, share in shares { share.covers(water, cell) }
}

// Lists every low spot that holds water back, once for each basin that it spills into. Those with
// the most cells behind them come first.
pub fn list(survey: Survey) -> List<LowSpot> {
  claim every spot in result { spot.holds_back(survey.flood, spot.deepest) }
  claim every cell: Cell {
    if is_hollow(survey.flood, cell) {
      any spot in result { spot.covers(survey.flood, cell) }
    }
  }

  shares = shares_of(survey.flood)
  var wholes = Map<Size, (Size, Level)>()
  for spill, share in shares {
    invariant every done, other in shares {
      _rest.has(done)
        or (wholes.get(done.basin) is some((_, lowest)) and lowest <= other.lowest_ground)
    }

    (count, lowest) = wholes.get(spill.basin) else (0, share.lowest_ground)
    wholes[spill.basin] = (count + share.cells_behind, min(lowest, share.lowest_ground))
  }

  var spots = List<LowSpot>()
  for spill, share in shares {
    invariant every spot in spots { spot.holds_back(survey.flood, spot.deepest) }
    invariant every done, other in shares {
      _rest.has(done) or any spot in spots {
        spot.cell == other.cell
          and spot.level == other.level
          and spot.deepest == other.deepest
          and spot.lowest_ground <= other.lowest_ground
      }
    }

    (cells_behind, lowest_ground) = wholes[spill.basin]
    spots.push(LowSpot { ..share, cells_behind, lowest_ground })
  }

  spots.sort_by(spot => (-spot.cells_behind, spot.level))
  spots
}

data Spill { low_spot: Cell, basin: Size }

// Divides each basin among its low spots. A share has just the cells whose way comes in there.
fn shares_of(water: Flood) -> Map<Spill, LowSpot> {
  claim every _, share in result { share.holds_back(water, share.deepest) }
  claim every cell: Cell {
    if is_hollow(water, cell) { is_listed(result, water, cell) }
  }

  surface = water.terrain.surface
  basins = Basins.of(water)
  var shares = Map<Spill, LowSpot>()
  for row in 0..surface.rows {
    invariant every spill, share in shares {
      share.cell == spill.low_spot and share.covers(water, share.deepest)
    }

    invariant every cell: Cell {
      if is_hollow(water, cell) and cell.row < row { is_listed(shares, water, cell) }
    }

    for column in 0..surface.columns {
      invariant every spill, share in shares {
        share.cell == spill.low_spot and share.covers(water, share.deepest)
      }

      invariant every cell: Cell {
        if is_hollow(water, cell)
            and (cell.row < row or (cell.row == row and cell.column < column)) {
          is_listed(shares, water, cell)
        }
      }

      cell = Cell { column, row }
      arrival = water.at(cell) else continue
      ground = surface.at(cell)
      if ground == arrival.level { continue }

      spill = Spill { low_spot: arrival.low_spot, basin: basins.number(cell) }
      proof flood.a_low_spot_has_its_level(water, cell)
      proof if shares.get(spill) is some(known) {
        flood.a_low_spot_has_its_level(water, known.deepest)
      }

      edit share = shares.get_or_insert(spill, LowSpot {
        cell: arrival.low_spot,
        level: arrival.level,
        cells_behind: 0,
        lowest_ground: ground,
        deepest: cell,
      })

      share.cells_behind += 1
      share.lowest_ground = min(share.lowest_ground, ground)
      if ground < surface.at(share.deepest) { share.deepest = cell }
    }
  }

  shares
}
