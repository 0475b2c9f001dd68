// The lists of low spots and of leaks, and the help.
import extra/term_ui as ui
import extra/tui { Run, Style }
import ./app { App, Listing }
import ./heights
import ./leaks { Leak }
import ./low_spot_names
import ./low_spots { LowSpot }
import ./survey { Survey }

pub fn show(edit state: App) {
  if state.listing is some(listing) { list_dialog(edit state, listing) }
  if state.is_helping { help(edit state) }
}

const low_spot_columns = [
  ui.TableColumn { title: "Cells behind", width: :fixed(12), align: :right },
  ui.TableColumn { title: "Opens at", width: :fixed(11), align: :right },
  ui.TableColumn { title: "Low spot" },
  ui.TableColumn { title: "Cell", width: :fixed(11) },
]

const leak_columns = [
  ui.TableColumn { title: "Leak", width: :fixed(7), align: :right },
  ui.TableColumn { title: "What" },
  ui.TableColumn { title: "Opens at", width: :fixed(12), align: :right },
  ui.TableColumn { title: "Cells", width: :fixed(9), align: :right },
  // A place is two numbers, so it's indented to set it apart from the count before it.
  ui.TableColumn { title: "   Place", width: :fixed(14) },
]

fn list_dialog(edit state: App, listing: Listing) {
  (title, width, columns, count): (Text, Size, [ui.TableColumn], Size) = match listing.rows {
    :low_spots(spots) => ("Controlling low spots", 60, low_spot_columns, spots.size)
    :leaks => ("Leaks at {heights.text(state.sea_level)}", 64, leak_columns, state.leaks().size)
  }

  ui.dialog(title, title, width: :fixed(width), () => {
    selected = ui.table_list(
      "rows",
      columns,
      count,
      listing.selected,
      height: :fixed(min(count, 12) + 1),
      (row, column) => {
        text = match listing.rows {
          :low_spots(spots) => low_spot_text(state.survey(), spots.value[row], column)
          :leaks => leak_text(row + 1, state.leaks()[row], column)
        }

        ui.label(text, align: columns[column].align)
      },
    )

    if selected != listing.selected { state.listing = Listing { ..listing, selected } }
    if ui.is_pressed(:enter, help: "go there") { state.visit(selected) }
    if ui.is_pressed(:escape, help: "close") { state.listing = none }
  })
}

fn low_spot_text(survey: Survey, spot: LowSpot, column: Size) -> Text {
  match column {
    0 => spot.cells_behind.with_commas()
    1 => heights.text(spot.level)
    2 => low_spot_names.name_on_way_to(survey, spot.deepest)
    else => "{spot.cell.column} {spot.cell.row}"
  }
}

fn leak_text(number: Size, leak: Leak, column: Size) -> Text {
  match column {
    0 => "{number}"
    1 => leak.name
    2 => heights.text(leak.lowest.height)
    3 => leak.openings.size.with_commas()
    else => "   {leak.lowest.cell.column} {leak.lowest.cell.row}"
  }
}

const key_list: List<(Text, Text)> = [
  ("arrows", "move, or with Shift move 8 times as far"),
  ("g", "go to a column and row"),
  ("z Z", "zoom in, as far as each cell's number, and out"),
  ("v", "view the water, the flood levels or the ground"),
  ("[ ] \{ } w", "move the sea by 0.1 m or by 1 m, or type its level"),
  ("s", "mark the sea (SS), once in each body of open water"),
  ("l r", "draw a levee (##) or a road embankment (==)"),
  ("c", "draw a culvert, from mouth () to mouth ()"),
  ("+ - h", "raise, lower or retype what's under the cursor"),
  ("p", "raise a levee or a road at the cursor's own cell"),
  ("x", "erase what's under the cursor"),
  ("u U", "undo and redo"),
  ("Enter n", "trace the way into a cell, or into a neighborhood"),
  ("Esc", "clear the trace and the leaks"),
  ("o", "list the controlling low spots"),
  ("k", "list the leaks into the neighborhood, and mark them"),
  ("e", "export the edited map, levels, low spots and leaks"),
  ("q", "quit (the sketch is saved as you go)"),
]

fn help(edit state: App) {
  ui.dialog("help", "Keys (any key closes this)", width: :fixed(68), () => {
    for (keys, meaning) in key_list {
      ui.styled_text([
        Run { text: keys.pad_end(11), style: Style { bold: true } },
        Run { text: meaning },
      ])
    }

    ui.on_event(event => {
      if event is not :key(_, :plain) { return false }
      state.is_helping = false
      true
    })
  })
}
