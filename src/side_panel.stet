// The panel beside the map: the legend, and the facts about the cursor's cell.
import extra/term_ui as ui
import extra/tui { Run, Style }
import ./app { App }
import ./grid { Cell }
import ./heights { Meters, bottomless }
import ./low_spot_names
import ./map_view
import ./palette { Look }
import ./tracing { Trace }
import ./viewport { Viewport }

pub const width = 30

const warning = Style { color: :yellow, bold: true }

pub fn show(state: App, view: Viewport, traced: Trace?) {
  ui.column(width: :fixed(width), padding: (1, 0), () => {
    ui.label("Sea level {heights.text(state.sea_level)}", style: Style { bold: true })
    ui.label("{state.layer.title}, 1 tile = {view.scale}x{view.scale}", style: Style { dim: true })
    legend(state)
    ui.separator()
    cell_facts(state)
    feature_facts(state, view)
    ui.separator()
    leak_facts(state)
    trace_facts(state, view, traced)
  })
}

fn legend(state: App) {
  if state.layer is :water {
    legend_line([(palette.water(1), "flooded"), (palette.dry(1), "dry")])
    legend_line([(palette.sheltered, "below the sea, cut off")])
    return
  }

  var bands = List<Run>()
  for whole in 0..=palette.last_band {
    height = Meters.units(whole * 1000)
    look = if state.layer is :levels { palette.flood_level(height) } else { palette.ground(height) }
    bands.push(Run { text: look.glyph, style: look.style })
  }

  ui.styled_text(bands + [Run { text: "+" }], wraps: false)
  ui.label("meters, rounded up")
}

fn legend_line(entries: [(Look, Str)]) {
  var runs = List<Run>()
  for (look, meaning) in entries {
    runs.extend([Run { text: look.glyph, style: look.style }, Run { text: " {meaning}  " }])
  }

  ui.styled_text(runs, wraps: false)
}

fn cell_facts(state: App) {
  cell = state.cursor
  (x, y) = state.survey().map.value.center_of(cell)
  ui.label("Cell {cell.column} {cell.row}", style: Style { bold: true })
  ui.label("x {coordinate(x)} y {coordinate(y)}", style: Style { dim: true })

  ground = state.survey().map.ground.at(cell)
  fact("Ground", if ground == bottomless { "no data" } else { heights.text(ground) })
  fact(
    "Floods at",
    if state.survey().flood.at(cell) is some(arrival) {
      heights.text(arrival.level)
    } else {
      "no sea yet"
    },
  )
}

// This is the feature that the editing keys would change.
fn feature_facts(state: App, view: Viewport) {
  drawn = state.survey().sketch.value
  feature = drawn.feature_in(view.tile_around(state.cursor)) else return ui.label("")
  values = drawn.heights_of(feature)
  (some(low), some(high)) = (values.min(), values.max()) else return ui.label(drawn.name(feature))
  range = if low == high {
    heights.text(low)
  } else {
    "{heights.text(low).trim_suffix(" m")} to {heights.text(high)}"
  }

  fact(drawn.name(feature), range)
}

fn leak_facts(state: App) {
  search = state.shown_leaks else return
  match search.finding.value {
    :known(leaks) => legend_line([(palette.leak, "marks {leaks.size.with_noun("leak")}")])
    :unknown(_) => ui.label("The leaks are unknown", style: warning)
  }
}

fn trace_facts(state: App, view: Viewport, traced: Trace?) {
  found = traced
    else return ui.text(
      "Press Enter on a cell, or n to box a neighborhood, to trace the water's way in.",
      style: Style { dim: true },
    )

  (level, spot) = (found.arrival.level, found.arrival.low_spot)
  legend_line([(palette.neighborhood, "Neighborhood")])
  fact("Floods at", heights.text(level))
  fact("First at", "{found.entry.column} {found.entry.row}")
  missing_data(tracing.missing_data_on(state.survey(), found))
  culverts = tracing.culverts_on(state.survey(), found)
  if not culverts.is_empty() { ui.text("Through {culverts.join(", ")}") }

  legend_line([(map_view.low_spot_look(state, view, found), "Low spot")])
  fact(low_spot_names.name_on_way_to(state.survey(), found.entry), "at {spot.column} {spot.row}")
}

// The water may have gone around a defense, by the blank margin of a clipped map.
fn missing_data(cells: [Cell]) {
  last = cells.last() else return

  // A paragraph could be cut short to make room for a long list of culverts, but a label can't.
  ui.label("Crosses {cells.size.with_noun("cell")} with", style: warning)
  ui.label("no data, last at {last.column} {last.row}", style: warning)
}

fn coordinate(value: F64) -> Text { value.to_fixed(5).without_trailing_zeros() }

fn fact(name: Str, value: Str) { ui.label("{name.pad_end(10)} {value}") }
