// Lays out the screen, and passes keys on to the App.
import colors { ColorSupport }
import extra/term_ui as ui
import extra/tui { Event, Frame, Style }
import ./app { App, Ending, Key, key_for }
import ./briefing
import ./chart { Chart }
import ./compass { Bearing, bearing_between, nearest_point }
import ./geometry { Place, rounded }
import ./notebook { Notebook, stride }
import ./page { Page }
import ./panel
import ./projection
import ./review_page
import ./walk { Walk }

const least_columns = 80
const least_rows = 24

// Help isn't part of the App, since reading it is no part of a walk.
pub fn show(edit state: App, edit is_help_open: Bool, palette: ColorSupport = :true_color) {
  ui.with_size((columns, rows) => {
    if ui.is_pressed(:char('q')) { ui.quit() }

    // She mustn't take a step whose view she can't be shown.
    if columns < least_columns or rows < least_rows {
      ui.text("Make the terminal at least {least_columns} by {least_rows}, or press q to quit.")
    } else if is_help_open {
      ui.intercept_keys(event => {
        // The ways to quit, suspend and redraw still work.
        if event is not :key(_, :plain | :shift) or event is :key(:char('q'), _) { return false }
        is_help_open = false
        true
      })

      ui.canvas((edit frame) => briefing.draw(edit frame, state.walk.route))
    } else {
      if ui.is_pressed(:char('h')) or ui.is_pressed(:char('?')) { is_help_open = true }
      ui.intercept_keys(event => {
        state.press(key_of(event) else return false)
        true
      })

      ui.canvas((edit frame) => draw(edit frame, state, palette))
    }
  })
}

fn key_of(event: Event) -> Key? {
  match event {
    :key(:char(' '), :plain) | :key(:enter, _) => :mark
    :key(:escape, _) => :cancel
    :key(:up, mods) => if mods.has_shift { :far_up } else { :up }
    :key(:down, mods) => if mods.has_shift { :far_down } else { :down }
    :key(:left, mods) => if mods.has_shift { :far_left } else { :left }
    :key(:right, mods) => if mods.has_shift { :far_right } else { :right }
    :key(:char(letter), :plain) => key_for(letter)
    else => none
  }
}

fn draw(edit frame: Frame, state: App, palette: ColorSupport) {
  // The canvas can be a frame behind when the terminal has just shrunk.
  if frame.columns < least_columns or frame.rows < least_rows { return }

  rows = frame.rows - 3
  columns = min(frame.columns - panel.width - 1, projection.columns_for(rows))
  shown = match state.mode {
    :walking => walking_page(state, columns, rows)
    :marking(pencil) => marking_page(state, pencil, columns, rows)
    :confirming(ending) => confirming_page(state, ending, columns, rows)
    :reviewing(browser) => review_page.of(state.walk, browser, state.is_zoomed, columns, rows)
  }

  frame.put_frame(0, 1, shown.chart.paint(palette))
  frame.put_frame(columns + 1, 1, shown.side)
  draw_title(edit frame, state.walk.seed, shown.chart)
  style = if shown.is_urgent { Style { color: :yellow, bold: true } } else { Style {} }
  frame.put(0, rows + 1, shown.message, style)
  draw_keys(edit frame, rows + 2, shown.keys)
}

fn draw_title(edit frame: Frame, seed: u64, map: Chart) {
  frame.put(0, 0, "Not the Top Yet", Style { bold: true })

  // The bar is measured between the middles of its two end cells.
  bar = "├{"─".repeat(4)}┤ {rounded(5.0 * map.projection.metres_per_column())} m"
  frame.append("  seed {seed}  N↑  {bar}  contours {map.interval} m", Style { dim: true })
}

fn draw_keys(edit frame: Frame, row: Int, keys: [(Text, Text)]) {
  frame.put(0, row, "", Style {})
  for (key, action) in keys {
    frame.append(key, Style { bold: true })
    frame.append(" {action}  ", Style { dim: true })
  }
}

fn walking_page(state: App, columns: Size, rows: Size) -> Page {
  book = state.walk.notebook
  var shown = Page {
    chart: marked_chart(state, columns, rows),
    side: instruments(state.walk, state.heading, rows),
    message: progress(state.walk),
    keys: [
      ("↑", "step"),
      ("←→", "turn"),
      ("m", "mark"),
      ("t", "the top!"),
      ("g", "give up"),
      ("z", "zoom"),
      ("h", "help"),
      ("q", "quit"),
    ],
  }

  if state.walk.route is :descent { shown.keys.retain(((key, _)) => key != "t") }
  if book.is_mark_due() {
    shown.message = "Time to stop. Press m, and mark where you think you are."
    shown.is_urgent = true
  } else if state.is_at_fence {
    shown.message = "The fence at the edge of the map is in the way."
    shown.is_urgent = true
  }

  shown
}

fn marking_page(state: App, pencil: Place, columns: Size, rows: Size) -> Page {
  book = state.walk.notebook
  measured = course(book.last_mark().place, pencil)
  Page {
    chart: marked_chart(state, columns, rows, pencil),
    side: instruments(state.walk, state.heading, rows),
    message: "From {last_mark_name(book)}, the pencil is {measured}. {paced(book)}",
    keys: [
      ("arrows", "pencil"),
      ("Shift", "further"),
      ("Enter", "I'm here"),
      ("Esc", "cancel"),
      ("z", "zoom"),
    ],
  }
}

fn confirming_page(state: App, ending: Ending, columns: Size, rows: Size) -> Page {
  Page {
    ..walking_page(state, columns, rows),
    message: match ending {
      :on_top => "Is this the summit? Saying so ends the walk."
      :giving_up => "End the walk here, and see the review?"
    },
    is_urgent: true,
    keys: [("y", "yes"), ("Esc", "no, walk on")],
  }
}

// Returns the map with her marks numbered on it. If it's zoomed, it shows the part around the
// pencil, or else around her last mark.
fn marked_chart(state: App, columns: Size, rows: Size, pencil: Place? = none) -> Chart {
  walk = state.walk
  focus = pencil else walk.notebook.last_mark().place
  var map =
    Chart(walk.mountain, columns, rows, if state.is_zoomed { focus } else { none }, walk.route)
  if pencil is some(place) { map.cross(place, :pencil) }
  map.number_marks(walk.notebook.marks)
  map
}

fn instruments(walk: Walk, heading: Bearing, rows: Size) -> Frame {
  book = walk.notebook
  var side = Frame.new((panel.width, rows))
  panel.draw_mist(
    edit side,
    book.entries[book.steps()].sighting,
    walk.route,
    :figure(nearest_point(heading)),
    walk.are_figures_hidden,
  )
  panel.draw_compass(edit side, panel.mist_rows, heading)
  panel.draw_notebook(edit side, panel.mist_rows + 3, book)
  side
}

fn progress(walk: Walk) -> Text {
  book = walk.notebook
  to_goal = course(book.last_mark().place, walk.route.goal(walk.mountain))
  "From {last_mark_name(book)}, {walk.route.goal_name} is {to_goal}. {paced(book)}"
}

fn last_mark_name(book: Notebook) -> Text {
  if book.marks.is_empty() { "the start" } else { "mark {book.marks.size}" }
}

fn paced(book: Notebook) -> Text { "You've paced {stride * book.steps_since_mark()} m since." }

// What she would measure on the map with the edge of her compass.
fn course(from: Place, to: Place) -> Text {
  if from == to {
    "0 m away"
  } else {
    "{from.distance_to(to)} m on {panel.degrees(bearing_between(from, to))}"
  }
}
