// The numbers of her marks, as they're seen on mountain 1 on a terminal of 80 by 24.
import random { Rng }
import ./app { App }
import ./chart { Chart }
import ./geometry { Place }
import ./ink { Ink }
import ./review
import ./route { Route }
import ./screens { Screen, after, cell_of, expect_symbol, hue_at }
import ./symbol
import ./walks { marked_false_top, rightward }

const start_row = 13

test "the S shows when the number of a mark on it gives way to the next" {
  expect after(1, "mmDwmddm").map().line(start_row).starts_with("⠜  S2")
  expect after(1, "mmDwmddmwwwwgy").map().line(start_row).contains("S2")
}

test "a number doesn't give way to one that's left out" {
  expect after(1, "mmmddmmddm").map().line(start_row).starts_with("⠜  1⡄3")
}

test "a mark on the ▲ leaves the summit's height, and the number beside it" {
  expect after(1, "mm" + each("", "z"), :descent).map().words().contains("▲999")
  expect after(1, "maammddm", :descent).map().words().contains("1▲999")
}

test "a number that the @ or the pencil's cross is on takes nothing with it" {
  // She stops in the cell east of the S, where mark 2 is.
  expect after(1, "mmDwmddmgy").map().line(start_row).starts_with("⠜  1@")

  // Mark 10 is on the S and the cell east of it, and the cross reaches only the second of those.
  expect after(1, "mWWWm" + "mm".repeat(8) + "mSSSmmdddd").map().line(start_row).starts_with("⠜  S")
}

test "a mark whose number gives way to the next one leaves its track, and no false contour" {
  // Marks 1 and 2 are in neighbouring cells, where their numbers would read as 12.
  map = after(1, "DwwwwmDDWWWmwwmddmgy").map()
  expect_symbol(map, '2', Place { east: 380, north: 900 }, :blue)
  expect hue_at(map, cell_of(Place { east: 340, north: 900 })) == :blue
}

test "a top shows again when the number of a mark on it gives way to the next" {
  // Marks 4 and 5 are in neighbouring cells, where their numbers would read as 45.
  map = after(1, "{marked_false_top}maamDDwwwwwgy").map()
  expect_symbol(map, '5', Place { east: 860, north: 800 }, :blue)
  expect_symbol(map, '•', Place { east: 900, north: 800 }, :other)
}

// A slow model of the map that's on the screen, on which only these marks have a number. It writes
// each of them, and then everything that may cover one.
fn map_with(state: App, take map: Chart, numbers: [Int]) -> Screen {
  walk = state.walk
  for number in numbers {
    map.number_mark(walk.notebook.marks[number - 1].place, "{number}")
  }

  if walk.route is :descent { map.draw_symbol(walk.mountain.foot, :hut) }
  map.draw_symbol(walk.mountain.terrain.summit.place(), :summit)
  if state.mode is :marking(pencil) { map.cross(pencil, :pencil) }
  if walk.true_track() is some(track) { map.draw_symbol(track[track.size - 1], :walker) }
  Screen(map.paint())
}

// What's on the map before any mark is numbered.
fn unnumbered(state: App) -> Chart {
  walk = state.walk
  focus = match state.mode {
    :marking(pencil) => pencil
    :reviewing(browser) => browser.review.track[walk.notebook.steps()]
    else => walk.notebook.last_mark().place
  }

  var map = Chart(walk.mountain, 50, 21, if state.is_zoomed { focus } else { none }, walk.route)
  if walk.true_track() is some(track) {
    map.draw_track(review.believed_track(walk.notebook), :guess)
    map.draw_track(track.map(place => place.spot()), :truth)
    map.draw_symbol(walk.mountain.foot, symbol.at_foot(walk.route))
  }

  map
}

fn blue_numbers(map: Screen) -> List<Int> {
  var text = ""
  for cells in map.rows {
    for cell in cells {
      is_in_number = cell.char.is_digit() and cell.style.color == Ink.guess.color
      text.push_char(if is_in_number { cell.char } else { ' ' })
    }

    text.add(" ")
  }

  text.words().filter_map(word => word.to_int())
}

type Page = walking | marking | summary
type Anchor = start | goal | false_top | east_fence

// The keys that take the pencil there from where it starts.
table way_to(route: Route, anchor: Anchor) -> Str {
  _        | :start      => ""
  :ascent  | :goal       => "DDDDDDDDDDDDdWWwwww"
  :descent | :goal       => "AAAAAAAAAAAAaSSssss"
  :ascent  | :false_top  => "DDDDDDDdddWW"
  :descent | :false_top  => "AAAAaaassss"
  _        | :east_fence => "DDDDDDDDDDDDDDDDDDD"
}

// A step, and then a few marks round the anchor, so that they often run into it and each other.
fn crowding(edit rng: Rng, route: Route, anchor: Anchor, page: Page) -> Text {
  // Eight marks out of the way first make some of the numbers two digits long.
  var keys = "Dwm{way_to(route, anchor)}", from = 0
  if rng.chance(0.5) { keys.add("WWW{"mm".repeat(8)}SSS") }
  for _ in 0..rng.between(1, 4) {
    nudge = rng.between(-4, 4)
    keys.add("{rightward(-from)}{rightward(nudge)}mm")
    from = nudge
  }

  keys.add(match page {
    :walking => "x"
    :marking => rightward(rng.between(-5, 5))
    :summary => "xgy"
  })

  keys + if rng.chance(0.25) { "z" } else { "" }
}

test "the map is just as if only the marks whose numbers show had one, and each shows if it can" {
  set_time_limit(120s)
  (route, anchor, page) = (each(Route.all), each(Anchor.all), each(Page.all))
  var rng = random.new(u64(100 * Int(route) + 10 * Int(anchor) + Int(page)))
  for _ in 0..12 {
    state = app.replay(1, crowding(edit rng, route, anchor, page), route)
    bare = unnumbered(state)
    var numbers = List<Int>()
    for number in reverse 1..=state.walk.notebook.marks.size {
      tried = [number] + numbers
      if blue_numbers(map_with(state, bare, tried)).has(number) { numbers = tried }
    }

    expect screens.of(state).map() == map_with(state, bare, numbers)
  }
}
