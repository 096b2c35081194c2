// What the screen shows, and what each key does.
import extra/term_ui as ui
import ./mountain { Mountain }

pub fn show(mountain: Mountain) {
  terrain = mountain.terrain
  ui.label("The summit is {terrain.height_at(terrain.summit.place()) / 100} m high.")
  if ui.is_pressed(:char('q'), help: "quit") { ui.quit() }
  ui.key_help()
}
