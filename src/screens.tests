// Draws a screen with no terminal, and reads it back cell by cell and with its colours, as the
// walker would see it.
import extra/term_ui as ui
import extra/tui { Color, Frame, Style }
import ./app { App }
import ./geometry { Place }
import ./route { Route }
import ./view

pub data Cell { char: Char = ' ', style: Style = Style {} }

pub data Screen { rows: List<List<Cell>> }

pub fn Screen.new(frame: Frame) -> Screen {
  var rows = List.filled(frame.rows, List<Cell>())
  for row, runs in frame.runs() {
    for run in runs {
      for char in run.text.chars { rows[row].push(Cell { char, style: run.style }) }
    }
  }

  for edit cells in rows { cells.grow_to(frame.columns, Cell {}) }
  Screen { rows }
}

// The whole screen, on a terminal of this many columns and rows.
pub fn of(take state: App, size: (Int, Int) = (80, 24)) -> Screen {
  var session = ui.Session.new(size), is_help_open = false
  render(edit session, edit state, edit is_help_open)
}

// The whole screen at 80 by 24, as `--seed` and `--keys` would open it.
pub fn after(seed: u64, keys: Str, route: Route = :ascent) -> Screen {
  of(app.replay(seed, keys, route))
}

// Sends text as a terminal would, so it may have escape sequences and the keys for the help.
pub fn type_into(edit state: App, text: Str, size: (Int, Int) = (80, 24)) -> Screen {
  var session = ui.Session.new(size), is_help_open = false
  _ = render(edit session, edit state, edit is_help_open)
  session.send_keys(text, uses_alt: false)
  render(edit session, edit state, edit is_help_open)
}

// A Session runs the view with no terminal.
fn render(edit session: ui.Session, edit state: App, edit is_help_open: Bool) -> Screen {
  Screen(session.render((edit provider) => with ui.View = edit provider {
    view.show(edit state, edit is_help_open)
  }))
}

// These are the parts of a screen of 80 by 24.
pub fn Screen.map(self) -> Screen { @part(0, 1, 50, 21) }
pub fn Screen.side(self) -> Screen { @part(51, 1, 29, 21) }
pub fn Screen.mist(self) -> Screen { @part(51, 1, 29, 9) }
pub fn Screen.below_mist(self) -> Screen { @part(51, 10, 29, 12) }

// The line under the map, and the line of keys under that.
pub fn Screen.message(self) -> Text { @line(22).trim_end() }
pub fn Screen.keys(self) -> Text { @line(23).trim_end() }

// The words of a mark's page, or of the crag's.
pub fn Screen.verdict(self) -> Text { @below_mist().words() }

// The words of the summary, and just its headline and first sentence.
pub fn Screen.summary(self) -> Text { @side().words() }
pub fn Screen.ending(self) -> Text { @summary().cut('.').0 }

fn Screen.part(self, left: Int, top: Int, columns: Int, rows: Int) -> Screen {
  Screen { rows: @rows[top..top + rows].map(cells => copy cells[left..left + columns]) }
}

pub fn Screen.at(self, column: Int, row: Int) -> Cell { @rows[row][column] }

pub fn Screen.line(self, row: Int) -> Text { @rows[row].map(cell => "{cell.char}").join("") }

// These have no spaces at their ends.
pub fn Screen.lines(self) -> List<Text> {
  List.filled_by(@rows.size, row => copy @line(row).trim_end())
}

pub fn Screen.chars(self) -> List<List<Char>> { @rows.map(cells => cells.map(cell => cell.char)) }

pub fn Screen.has(self, text: Str) -> Bool { not @find_all(text).is_empty() }

// All the words, with the lines joined up.
pub fn Screen.words(self) -> Text {
  List.filled_by(@rows.size, row => @line(row)).join(" ").words().list().join(" ")
}

// Returns the column and row of each place where this text starts.
pub fn Screen.find_all(self, text: Str) -> List<(Int, Int)> {
  wanted = text.char_list()
  var found = List<(Int, Int)>()
  for row, chars in @chars() {
    for column in 0..chars.size {
      if chars[column..].first_items(wanted.size) == wanted { found.push((column, row)) }
    }
  }

  found
}

// Like `find_all`, for text that has to be there just once.
pub fn Screen.find(self, text: Str) -> (Int, Int) {
  found = @find_all(text)
  [only] = found[..] else panic("{text} is on the screen {found.size} times")
  only
}

// The style of text that's there just once, and is all in one style.
pub fn Screen.style_of(self, text: Str) -> Style {
  (column, row) = @find(text)
  cells = @rows[row][column..column + text.char_count()]
  expect cells.all(cell => cell.style == cells[0].style)
  cells[0].style
}

// Returns the column and row of each cell that has a grey background.
pub fn Screen.greys(self) -> List<(Int, Int)> {
  var found = List<(Int, Int)>()
  for row, cells in @rows {
    for column, cell in cells {
      if cell.style.background is :rgb(red, green, blue) and red == green == blue {
        found.push((column, row))
      }
    }
  }

  found
}

pub fn rgb(color: Color) -> (Int, Int, Int) {
  :rgb(red, green, blue) = color else panic("this colour depends on the terminal")
  (red, green, blue)
}

// What a colour means on the review's map.
pub type Hue = red | blue | purple | other

pub fn hue_at(map: Screen, cell: (Int, Int)) -> Hue {
  (red, green, blue) = rgb(map.at(cell.0, cell.1).style.color)
  match (red > green + 100, blue > green + 100) {
    (true, true) => :purple
    (true, false) => :red
    (false, true) => :blue
    (false, false) => :other
  }
}

// On the whole map at 80 by 24, a cell is 40 m wide and 80 m high, and there's 40 m to spare above.
pub fn cell_of(place: Place) -> (Int, Int) { (min(place.east / 40, 49), (1640 - place.north) / 80) }

pub fn expect_symbol(map: Screen, symbol: Char, place: Place, hue: Hue) {
  (column, row) = cell_of(place)
  expect map.at(column, row).char == symbol and hue_at(map, (column, row)) == hue
}
