// What the screen shows, and what each key does.
import extra/term_ui as ui
import ./ascii_grid { HeightMap }

pub fn show(map: HeightMap) {
  ui.label("{map.ground.columns} by {map.ground.rows} cells")
  if ui.is_pressed(:char('q'), help: "quit") { ui.quit() }
  ui.key_help()
}
