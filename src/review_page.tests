// The map that all of the review's pages share: both tracks, the tops under them, and the zoom.
import ./app { App }
import ./screens { Screen, after, cell_of, hue_at }
import ./walks {
  Paces, astray, by_false_top_1, marked_false_top, open_verdict, rightward, track_of,
}

fn is_beside(cells: [(Int, Int)], column: Int, row: Int) -> Bool {
  cells.any(cell => (cell.0 - column).abs() <= 1 and (cell.1 - row).abs() <= 1)
}

test "where she walked is red, and where she thought she did is blue, on every page" {
  state = app.replay(1, astray + each("", "d"))
  map = screens.of(state).map()
  walked = track_of(state.walk).map(place => cell_of(place))
  believed = List.filled_by(15, step => {
    cell_of(Place { east: 140 + 30 * step, north: 600 + 100 * min(step, 8) })
  })

  // They set out together from under the S.
  for step in 2..15 {
    expect hue_at(map, walked[step]) == :red and hue_at(map, believed[step]) == :blue
  }

  for row in 0..21 {
    for column in 0..50 {
      hue = hue_at(map, (column, row))
      if hue is :red | :purple { expect is_beside(walked, column, row) }
      if hue is :blue | :purple and map.at(column, row).char != '?' {
        expect is_beside(believed, column, row)
      }
    }
  }
}

test "where the tracks agree they're purple, and the legend says which colour is which" {
  screen = after(1, "Dwwwwgy")
  expect hue_at(screen.map(), cell_of(Place { east: 170, north: 600 })) == :purple
  expect screen.message()
    == "Red is where you walked, blue is where you thought you did, and purple is both."
}

test "a zoomed review is centred on where she was" {
  // She marks the far corner of the map, after the second of three legs.
  keys = "Daawwwwwwwwmmwwwwwwwwm{"DW".repeat(20)}mwwwwwwwwgyz{each("", "dd")}"
  (column, row) = after(1, keys).map().find("@")
  expect column is 24 | 25 and row == 10
}

test "a track that crosses a top leaves its • and its height" {
  keys = "wwwwwwwmmwwwwwwwmmawwwwmmdddwmmwww"
  expect after(56, keys + "gy").map().find("•715") == after(56, keys).map().find("•715")
}

test "a track that goes on through a top's height leaves just the •" {
  map = after(1, by_false_top_1 + "wwwwgy").map()
  (column, row) = map.find("@")
  expect map.at(column - 3, row).char == '•'
  expect map.rows[row][column - 2..column + 2].all(cell => not cell.char.is_digit())
}

// A turn to the right, a few steps, and then a mark that's 40 m or less from the last one.
type Quarters = Int where 0 <= it <= 3
type Shift = Int where -2 <= it <= 2
data Loop { turn: Quarters, paces: Paces, east: Shift }

fn Loop.letters(self) -> Text {
  "{"D".repeat(@turn)}{"w".repeat(@paces)}m{rightward(@east)}m"
}

// Checks the page that's open against a bare map of the same place, and returns how many tops it
// has.
fn expect_tops_show(state: App, columns: Size, rows: Size) -> Int {
  :reviewing(browser) = state.mode else panic("the walk is over")
  focus = open_verdict(state)?.was_at else browser.review.track[state.walk.notebook.steps()]
  bare = Chart(state.walk.mountain, columns, rows, if state.is_zoomed { focus } else { none })
  map = Screen(of(state.walk, browser, state.is_zoomed, columns, rows).chart.paint())
  tops = Screen(bare.paint()).find_all("•")
  for (column, row) in tops {
    shown = map.at(column, row).char
    is_mark_number = shown.is_digit() and hue_at(map, (column, row)) == :blue
    foot = if state.walk.route is :ascent { "S" } else { "H" }
    expect is_mark_number or "•{foot}▲@X!?".char_list().has(shown)
  }

  tops.size
}

test "on every page of a review, each top has its •, unless a symbol or a mark's number is on it" (
  loops: [Loop; 2],
  is_zoomed: Bool,
  is_large: Bool,
) {
  set_time_limit(120s)
  (columns, rows) = if is_large { (70, 29) } else { (50, 21) }
  var state = app.replay(1, "{marked_false_top}{loops.map(part => part.letters()).join("")}ty")
  if is_zoomed { state.press(:zoom) }
  var tops = 0
  for _ in 0..=state.walk.notebook.marks.size {
    tops += expect_tops_show(state, columns, rows)
    state.press(:right)
  }

  expect tops > 0
}

test "on a descent whose tracks cross a top, each top has its • on every page, the crag's too" {
  // She walks down mountain 1's ridge and over its false top, and then turns onto a crag.
  var state = app.replay(1, "AawwwwwwwwmmawwwwwwwwmmwwDdddwww" + each("", "z"), :descent)
  expect state.walk.halt == :cragfast
  var tops = 0
  for _ in 0..state.walk.notebook.marks.size + 2 {
    tops += expect_tops_show(state, 50, 21)
    state.press(:right)
  }

  expect tops > 0
}
