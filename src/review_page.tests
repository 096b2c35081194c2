import random
import ./app { App, Key }
import ./compass { Point }
import ./geometry
import ./ground { read }
import ./mists
import ./screens { Screen, after, cell_of, expect_symbol, hue_at }
import ./terrain { Terrain }
import ./walks {
  astray, astray_mark, by_false_top_1, false_top_200, false_top_3, open_verdict, rightward,
  track_of,
}

test "the line of keys offers ↑↓ only for a mark that has several clues" {
  expect after(3, "Awwwwmmgy").summary().contains(" 1 of 1 mark contradicted. ")
  one = after(3, "Awwwwmmgyd")
  expect one.verdict().contains("Clue 1 of 1,")
  expect one.keys() == "←→ marks  z zoom  n next mountain  q quit"

  three = after(1, "DwwmDDDDWWWWWWWWmgyd")
  expect three.verdict().contains("Clue 1 of 3,")
  expect three.keys() == "←→ marks  ↑↓ clues  z zoom  n next mountain  q quit"
}

fn is_beside(cells: [(Int, Int)], column: Int, row: Int) -> Bool {
  cells.any(cell => (cell.0 - column).abs() <= 1 and (cell.1 - row).abs() <= 1)
}

test "where she walked is red, and where she thought she did is blue, on every page" {
  state = app.replay(1, astray + each("", "d"))
  map = screens.of(state).map()
  walked = track_of(state.walk).map(place => cell_of(place))
  believed = List.filled_by(15, step => {
    cell_of(Place { east: 140 + 30 * step, north: 600 + 100 * min(step, 8) })
  })

  // They set out together from under the S.
  for step in 2..15 {
    expect hue_at(map, walked[step]) == :red and hue_at(map, believed[step]) == :blue
  }

  for row in 0..21 {
    for column in 0..50 {
      hue = hue_at(map, (column, row))
      if hue is :red | :purple { expect is_beside(walked, column, row) }
      if hue is :blue | :purple and map.at(column, row).char != '?' {
        expect is_beside(believed, column, row)
      }
    }
  }
}

test "where the tracks agree they're purple, and the legend says which colour is which" {
  screen = after(1, "Dwwwwgy")
  expect hue_at(screen.map(), cell_of(Place { east: 170, north: 600 })) == :purple
  expect screen.message()
    == "Red is where you walked, blue is where you thought you did, and purple is both."
}

test "a mark's page has the X on her mark and the @ where she was, and likewise the ? and the !" {
  state = app.replay(1, astray + "d")
  screen = screens.of(state)
  expect screen.message() == "X is your mark, and @ is where you were. You saw this clue at the !."
  expect_symbol(screen.map(), 'X', astray_mark, :blue)
  expect_symbol(screen.map(), '@', track_of(state.walk)[8], :red)

  // Step 3 was 150 m west of the mark, going by compass and pace.
  expect screen.below_mist().line(3).trim().ends_with("at step 3")
  expect_symbol(screen.map(), '?', Place { east: 230, north: 1400 }, :blue)
  expect_symbol(screen.map(), '!', track_of(state.walk)[3], :red)
}

test "the words don't send her to a symbol that's under another, or outside the zoomed map" {
  (keys, legend, words) = each(
    ("mmgyd", "@ is where you were, and hides your mark.", "You were 0 m from it."),
    (
      "DwwmDDDDWWWWWWWWmgyd",
      "X is your mark, and @ is where you were. You saw this clue near the @.",
      "At the ?, where your mark puts that step, it would",
    ),
    (
      "wmDDDDWWWWWWWWmgyd",
      "X is your mark, and @ is where you were. You saw this clue at the !.",
      "Where your mark puts that step, it would",
    ),
    (astray + "dwz", "@ is where you were. Your mark is out of view.", "At your mark it would"),
  )
  screen = after(1, keys)
  expect screen.message() == legend and screen.verdict().contains(words)
}

// A few steps, and then a mark that's moved this way from the last one.
type Paces = Int where 0 <= it <= 8
type Nudge = Int where -8 <= it <= 8
data Leg { paces: Paces, east: Nudge, north: Nudge }

fn Leg.letters(self) -> Text {
  along = (if @north < 0 { "s" } else { "w" }).repeat(2 * @north.abs())
  "{"w".repeat(@paces)}m{rightward(3 * @east)}{along}m"
}

test "on every page of a review, the words name just the symbols that are on the map" (
  legs: [Leg; 2],
  is_zoomed: Bool,
) {
  set_time_limit(120s)
  var state = app.replay(1, "Daa{legs.map(leg => leg.letters()).join("")}ty")
  if is_zoomed { state.press(:zoom) }
  for _ in 0..3 {
    state.press(:right)
    for _ in 0..max(open_verdict(state)?.clues.size else 0, 1) {
      screen = screens.of(state)
      words = screen.line(22) + screen.verdict()
      for symbol in ["X", "@", "!", "?"] {
        expect screen.map().find_all(symbol).size == if words.contains(symbol) { 1 } else { 0 }
      }

      state.press(:down)
    }
  }
}

test "a zoomed review is centred on where she was" {
  // She marks the far corner of the map, after the second of three legs.
  keys = "Daawwwwwwwwmmwwwwwwwwm{"DW".repeat(20)}mwwwwwwwwgyz{each("", "dd")}"
  (column, row) = after(1, keys).map().find("@")
  expect column is 24 | 25 and row == 10
}

test "a mark whose number gives way to the next one leaves its track, and no false contour" {
  // Marks 1 and 2 are in neighbouring cells, where their numbers would read as 12.
  map = after(1, "DwwwwmDDWWWmwwmddmgy").map()
  expect_symbol(map, '2', Place { east: 380, north: 900 }, :blue)
  expect hue_at(map, cell_of(Place { east: 340, north: 900 })) == :blue
}

test "a track that crosses a top leaves its • and its height" {
  keys = "wwwwwwwmmwwwwwwwmmawwwwmmdddwmmwww"
  expect after(56, keys + "gy").map().find("•715") == after(56, keys).map().find("•715")
}

test "a track that goes on through a top's height leaves just the •" {
  map = after(1, by_false_top_1 + "wwwwgy").map()
  (column, row) = map.find("@")
  expect map.at(column - 3, row).char == '•'
  expect map.rows[row][column - 2..column + 2].all(cell => not cell.char.is_digit())
}

// This climbs mountain 1 to beside its false top, and puts mark 4 on that top's •.
const marked_false_top = by_false_top_1 + "mDdddssm"

// A turn to the right, a few steps, and then a mark that's 40 m or less from the last one.
type Quarters = Int where 0 <= it <= 3
type Shift = Int where -2 <= it <= 2
data Loop { turn: Quarters, paces: Paces, east: Shift }

fn Loop.letters(self) -> Text {
  "{"D".repeat(@turn)}{"w".repeat(@paces)}m{rightward(@east)}m"
}

// Checks the page that's open against a bare map of the same place, and returns how many tops it
// has.
fn expect_tops_show(state: App, columns: Size, rows: Size) -> Int {
  :reviewing(browser) = state.mode else panic("the walk is over")
  focus = open_verdict(state)?.was_at else browser.review.track[state.walk.notebook.steps()]
  bare = Chart(state.walk.mountain, columns, rows, if state.is_zoomed { focus } else { none })
  map = Screen(of(state.walk, browser, state.is_zoomed, columns, rows).chart.paint())
  tops = Screen(bare.paint()).find_all("•")
  for (column, row) in tops {
    shown = map.at(column, row).char
    is_mark_number = shown.is_digit() and hue_at(map, (column, row)) == :blue
    expect is_mark_number or "•{state.walk.route.foot_symbol}▲@X!?".char_list().has(shown)
  }

  tops.size
}

test "on every page of a review, each top has its •, unless a symbol or a mark's number is on it" (
  loops: [Loop; 2],
  is_zoomed: Bool,
  is_large: Bool,
) {
  set_time_limit(120s)
  (columns, rows) = if is_large { (70, 29) } else { (50, 21) }
  var state = app.replay(1, "{marked_false_top}{loops.map(part => part.letters()).join("")}ty")
  if is_zoomed { state.press(:zoom) }
  var tops = 0
  for _ in 0..=state.walk.notebook.marks.size {
    tops += expect_tops_show(state, columns, rows)
    state.press(:right)
  }

  expect tops > 0
}

test "so it has on a descent whose tracks cross a top, on the crag's page too" {
  // She walks down mountain 1's ridge and over its false top, and then turns onto a crag.
  var state = app.replay(1, "AawwwwwwwwmmawwwwwwwwmmwwDdddwww" + each("", "z"), :descent)
  expect state.walk.halt == :cragfast
  var tops = 0
  for _ in 0..state.walk.notebook.marks.size + 2 {
    tops += expect_tops_show(state, 50, 21)
    state.press(:right)
  }

  expect tops > 0
}

test "a top shows again when the number of a mark on it gives way to the next" {
  // Marks 4 and 5 are in neighbouring cells, where their numbers would read as 45.
  map = after(1, "{marked_false_top}maamDDwwwwwgy").map()
  expect_symbol(map, '5', Place { east: 860, north: 800 }, :blue)
  expect_symbol(map, '•', Place { east: 900, north: 800 }, :other)
}

// What a test notes down at each step: the mist on the screen, and the way there by compass and
// pace.
data Seen { mist: Screen, east: Int, north: Int }

fn first_seen(state: App) -> Seen { Seen { mist: screens.of(state).mist(), east: 0, north: 0 } }

// Presses a key, and takes a note if that makes a step.
fn press_noting(edit state: App, edit seen: List<Seen>, key: Key) {
  state.press(key)
  if state.walk.notebook.steps() < seen.size { return }

  before = seen[seen.size - 1]
  seen.push(Seen {
    mist: screens.of(state).mist(),
    east: before.east + geometry.rounded(30.0 * F64(state.heading).to_radians().sin()),
    north: before.north + geometry.rounded(30.0 * F64(state.heading).to_radians().cos()),
  })
}

// Walks four legs, marks each at random, and calls it the top. Returns what she saw on the way.
fn wander(edit state: App) -> List<Seen> {
  var rng = random.new(state.walk.seed), seen: List<Seen> = [first_seen(state)]
  for _ in 0..4 {
    state.press(rng.choice([Key.far_left, :far_right, :down]) else :down)
    for _ in 0..8 {
      state.press(rng.choice([Key.left, :right]) else :left)
      press_noting(edit state, edit seen, :up)
    }

    state.press(:mark)
    for _ in 0..6 {
      state.press(rng.choice([Key.far_up, :far_down, :far_left, :far_right]) else :up)
    }

    state.press(:mark)
  }

  for key in [Key.top, :yes] { state.press(key) }
  seen
}

test "each clue shows the mist that she saw at its step, and quotes the map where her mark puts it" {
  set_time_limit(120s)
  var kinds = Set<Text>()
  for seed in 1..=6 {
    var state = App(u64(seed))
    seen = wander(edit state)
    for mark in copy state.walk.notebook.marks {
      state.press(:right)
      first = screens.of(state)
      var screen = copy first
      loop {
        kinds.add(
          expect_true_page(screen, state.walk.mountain.terrain, seen, mark.step, mark.place)
        )
        state.press(:down)
        screen = screens.of(state)
        if screen == first { break }
      }
    }
  }

  expect kinds.keys().sorted()
    == ["fence", "fence in sight", "figures", "higher ground", "no clue", "slope"]
}

test "on a descent too, each clue shows the mist that she saw, and quotes the map rightly" {
  var state = App(11, :descent), seen: List<Seen> = [first_seen(state)]
  for key in app.keys_of("DawwwwwwwwmDDddwwmwwwwwwwwmDDddWWmwwdd") {
    press_noting(edit state, edit seen, key)
  }

  mark = state.walk.notebook.last_mark()
  for clue in 0..9 {
    kind =
      expect_true_page(screens.of(state), state.walk.mountain.terrain, seen, mark.step, mark.place)
    expect kind == if clue < 8 { "slope" } else { "figures" }
    state.press(:down)
  }
}

test "earlier figures are shown in their own step's mist, with the ! and the ? for that step" {
  set_time_limit(120s)
  (seed, keys, step, lit) = each((3, false_top_3, 23, "SW -3"), (200, false_top_200, 22, "NE +6"))
  var state = App(u64(seed)), seen: List<Seen> = [first_seen(state)]
  for key in app.keys_of("{keys}tya") { press_noting(edit state, edit seen, key) }

  screen = screens.of(state)
  terrain = state.walk.mountain.terrain
  summit = terrain.summit.place()
  last = seen.size - 1
  expect expect_true_page(screen, terrain, seen, last, summit) == "figures"
  expect mists.highlighted(screen.mist()) == lit
  expect_symbol(
    screen.map(),
    '?',
    Place {
      east: summit.east - seen[last].east + seen[step].east,
      north: summit.north - seen[last].north + seen[step].north,
    },
    :blue,
  )
  expect_symbol(screen.map(), '!', track_of(state.walk)[step], :red)
}

// Goes by the page's own words, and returns the kind of clue that it found.
fn expect_true_page(
  screen: Screen,
  terrain: Terrain,
  seen: [Seen],
  marked_at: Int,
  mark: Place,
) -> Text {
  page = screen.verdict()
  step = between(page, "at step ", " ").to_int() else marked_at
  expect mists.without_highlight(screen.mist()) == mists.without_highlight(seen[step].mist)

  // If it cites two figures, the first is picked out in the mist.
  way = between(between(page, "saw the ground ", "."), " to the ", " ")
  expect mists.highlighted(screen.mist()).cut(' ').0 == way
  if not page.contains("Clue") { return "no clue" }
  if page.ends_with("Nothing rises from a summit.") {
    expect mark == terrain.summit.place() and page.contains("saw the ground rise")
    return "higher ground"
  }

  expect page.ends_with("Nowhere within {40 + 6 * (marked_at - step)} m fits.")
  implied = geometry.place_at(
    mark.east - seen[marked_at].east + seen[step].east,
    mark.north - seen[marked_at].north + seen[step].north,
  )
  expect page.contains("beyond the fence") == (implied is none)
  node = implied?.nearest_node() else return "fence"

  expect page.contains("At the X") == (step == marked_at)
  by_the_map = between(page, " it would ", ".")
  if page.contains("saw the fence") {
    (across, down, metres) = match between(page, "saw the fence to the ", ".") {
      "north" => (0, -3, 1600 - mark.north)
      "east" => (6, 0, 2000 - mark.east)
      "south" => (0, 3, mark.north)
      "west" => (-6, 0, mark.east)
      else => panic("there's no such side in {page}")
    }

    (column, row) = seen[marked_at].mist.find("@")
    expect seen[marked_at].mist.at(column + across, row + down).char == '#'
    expect by_the_map == "be {metres} m away" and metres >= 100
    return "fence in sight"
  }

  if Point.all.first_where(point => point.letters == way) is some(point) {
    for words in between(page, "saw the ground ", ".").split_text(" and ") {
      expect seen[step].mist.find_all(" {mists.label_for(words)} ").size == 1
    }

    ahead = climb(terrain, node, point.across, point.up)
    expect by_the_map == "{ahead} and {climb(terrain, node, -point.across, -point.up)}"
    return "figures"
  }

  slope = read(terrain, node).slope
  expect by_the_map == match slope.falls {
    some(falls) => "fall {falls.letters} at {slope.degrees}°"
    none => "lie nearly level"
  }

  "slope"
}

fn climb(terrain: Terrain, node: geometry.Node, east: Int, north: Int) -> Text {
  there = terrain.node_height(node.column + east, node.row + north)
  metres = (there - terrain.height_at(node.place()) + 50).floor_div(100)
  if metres == 0 { return "stay level" }
  "{if metres > 0 { "rise" } else { "fall" }} {metres.abs()} m"
}

// This is empty if `before` isn't there.
fn between(text: Str, before: Str, end: Str) -> Text {
  (text.cut_text(before).1 else "").cut_text(end).0
}
