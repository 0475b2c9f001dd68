// Paints the map.
import extra/tui { Frame }
import ./app { App }
import ./grid { Area, Cell }
import ./heights { Level, bottomless }
import ./line
import ./palette { Look }
import ./tracing { Trace }
import ./viewport { Viewport }

// Marks are painted by their own cells, over the land, so a thin one shows at every zoom.
pub fn paint(edit frame: Frame, state: App, view: Viewport, traced: Trace?) {
  paint_land(edit frame, state, view)
  if state.neighborhood is some(area) { paint_box(edit frame, view, area, palette.neighborhood) }
  if traced is some(found) { paint_way(edit frame, view, found.way) }
  paint_sketch(edit frame, state, view)
  paint_leaks(edit frame, state, view)
  if traced is some(found) {
    paint_mark(edit frame, view, found.arrival.low_spot, low_spot_look(state, view, found))
  }

  if state.draft is some(draft) {
    if draft.tool is :neighborhood {
      paint_box(edit frame, view, Area.between(draft.route[0], state.cursor), palette.draft)
    } else {
      paint_line(edit frame, view, draft.route_to(state.cursor), palette.draft)
    }
  }

  paint_mark(edit frame, view, state.cursor, palette.cursor)
}

// The low spot is often a leak too, and neither mark is to hide the other.
pub fn low_spot_look(state: App, view: Viewport, traced: Trace) -> Look {
  tile = view.tile_around(traced.arrival.low_spot)
  is_leaking = state.leaks().any(leak => leak.openings.any(opening => tile.has(opening.cell)))
  if is_leaking { palette.leaking_low_spot } else { palette.low_spot }
}

fn paint_land(edit frame: Frame, state: App, view: Viewport) {
  blank = " ".repeat(view.tile_width)
  for y in 0..view.down {
    for x in 0..view.across {
      cell = middle_of(view.tile(x, y))
      land = land_look(state, cell)
      (column, row) = (x * view.tile_width, y * view.tile_height)
      if view.zoom is :numbers {
        frame.put(
          column,
          row,
          number_in(state, cell).pad_start(view.tile_width),
          palette.readable(land),
        )
        frame.put(column, row + 1, blank, land.style)
      } else {
        frame.put(column, row, land.glyph, land.style)
      }
    }
  }
}

fn paint_sketch(edit frame: Frame, state: App, view: Viewport) {
  drawn = state.survey().sketch.value
  for pipe in drawn.culverts {
    paint_line(edit frame, view, [pipe.from, pipe.to], palette.culvert_pipe)
  }

  // Overtopped cells go last, so that a dry one in the same tile can't hide them.
  for is_overtopped in [false, true] {
    for wall in drawn.barriers {
      for cell in wall.cells {
        is_wet = state.layer is :water and state.survey().flood.is_wet(cell, state.sea_level)
        if is_wet == is_overtopped {
          paint_mark(edit frame, view, cell, palette.wall(wall.kind, is_overtopped))
        }
      }
    }
  }

  for pipe in drawn.culverts {
    for mouth in [pipe.from, pipe.to] { paint_mark(edit frame, view, mouth, palette.culvert_mouth) }
  }

  for cell in drawn.sea { paint_mark(edit frame, view, cell, palette.sea_mark) }
}

// Zoomed out, many leaking cells in a row share a tile, and painting each would slow the cursor.
fn paint_leaks(edit frame: Frame, state: App, view: Viewport) {
  var painted: Area? = none
  for leak in state.leaks() {
    for opening in leak.openings {
      if painted is some(tile) and tile.has(opening.cell) { continue }
      paint_mark(edit frame, view, opening.cell, palette.leak)
      painted = view.tile_around(opening.cell)
    }
  }
}

fn paint_way(edit frame: Frame, view: Viewport, way: [Cell]) {
  for i in 1..way.size {
    paint_mark(edit frame, view, way[i - 1], palette.way(way[i - 1], way[i]))
  }
}

fn paint_box(edit frame: Frame, view: Viewport, area: Area, mark: Look) {
  northeast = Cell { ..area.northwest, column: area.southeast.column }
  southwest = Cell { ..area.southeast, column: area.northwest.column }
  paint_line(
    edit frame,
    view,
    [area.northwest, northeast, area.southeast, southwest, area.northwest],
    mark,
  )
}

fn paint_line(edit frame: Frame, view: Viewport, route: [Cell], mark: Look) {
  for cell in line.through(route) { paint_mark(edit frame, view, cell, mark) }
}

fn middle_of(tile: Area) -> Cell {
  Cell {
    column: tile.northwest.column + (tile.southeast.column - tile.northwest.column) / 2,
    row: tile.northwest.row + (tile.southeast.row - tile.northwest.row) / 2,
  }
}

fn land_look(state: App, cell: Cell) -> Look {
  water = state.survey().flood
  surface = water.terrain.surface.at(cell)
  match state.layer {
    :water if water.is_wet(cell, state.sea_level) => palette.water(state.sea_level - surface)
    :levels if water.at(cell) is some(arrival) => palette.flood_level(arrival.level)
    _ if surface == bottomless => palette.no_data
    :water if surface <= state.sea_level => palette.sheltered
    :ground => palette.ground(surface)
    :water | :levels => palette.dry(surface - state.sea_level)
  }
}

// Returns the cell's flooding level, or its height on the ground layer, in five characters at most.
fn number_in(state: App, cell: Cell) -> Text {
  water = state.survey().flood
  shown: Level? = if state.layer is :ground {
    water.terrain.surface.at(cell)
  } else {
    water.at(cell)?.level
  }

  level = shown else return "-"
  if level == bottomless { return "-" }

  places = if -9.995 < level < 99.995 { 2 } else { 0 }
  (F64(level.units) / 1000.0).to_fixed(places)
}

// On a large tile, the mark goes below the number.
fn paint_mark(edit frame: Frame, view: Viewport, cell: Cell, mark: Look) {
  (x, y) = view.position_of(cell) else return
  frame.put(
    x * view.tile_width,
    (y + 1) * view.tile_height - 1,
    mark.glyph.repeat(view.tile_width / 2),
    mark.style,
  )
}
