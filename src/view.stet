// What the screen shows, and what each key does.
import extra/term_ui as ui
import ./chart { Chart }
import ./mountain { Mountain }

pub fn show(mountain: Mountain) {
  ui.canvas((edit frame) => {
    if frame.columns > 0 and frame.rows > 0 {
      Chart(mountain, frame.columns, frame.rows).paint(edit frame)
    }
  })

  if ui.is_pressed(:char('q'), help: "quit") { ui.quit() }
  ui.key_help()
}
