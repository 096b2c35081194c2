// A mark's page in the review, as it's seen on a terminal of 80 by 24. Which clues count against a
// mark is in clues.tests.
import random
import ./app { App, Key }
import ./geometry { Spot }
import ./hills
import ./mists
import ./notebook { Mark }
import ./screens { Screen, after, expect_symbol, type_into }
import ./terrain { Terrain }
import ./walks {
  Paces, above_crag_3, astray, astray_mark, cragfast_11, false_top_1, false_top_200, false_top_3,
  near_910, open_verdict, rightward, track_of,
}

// The words beside the map at 80 by 24, if this were the walk's only verdict.
fn verdict_words(map: Chart, walk: Walk, verdict: Verdict) -> Text {
  Screen(side_of(map, walk, verdict, index: 0, clue_index: 0, rows: 21)).words()
}

test "a mark is called right, and praised, just when its printed distance is 40 m or less" {
  var walk = Walk(1, hills.mountain_of(hills.cone()))
  walk.give_up()
  map = Chart(walk.mountain, 50, 21)
  mark = Mark { step: 0, place: Place { east: 1000, north: 400 }, were_figures_shown: true }

  // Due east she's a whole number of metres out. At 6 and 7 m north, 40 m east rounds each way.
  north = each(0, 6, 7, -29)
  for east in 0..=62 {
    verdict = Verdict { mark, was_at: Place { east: 1000 + east, north: 400 + north }, clues: [] }
    metres = geometry.rounded(F64(east).hypot(F64(north)))
    words = verdict_words(map, walk, verdict)
    finding = if metres <= 40 { "right" } else { "no clear clue" }
    expect words.contains("Mark 1: {finding} You were {metres} m ")
    expect words.ends_with(if metres <= 40 { "That's within 40 m. Well done." } else { no_clue })
  }
}

test "a mark that's 45 m out isn't right, and one that's 40 m out is" {
  expect after(1, "mddwmgyd").verdict() == "Mark 1: no clear clue You were 45 m SW of it. {no_clue}"
  expect after(1, "mddmgyd").verdict()
    == "Mark 1: right You were 40 m W of it. That's within 40 m. Well done."
}

test "the words of a clue from earlier figures fit at 80 by 24, however long they come out" {
  var walk = Walk(1, hills.mountain_of(hills.cone()))
  _ = walk.step(0)
  walk.claim_top()
  expect walk.notebook.entries[0].sighting.shape() == :hillside  // It has the longest name.

  // Between them, these places have figures of no metres, of one digit and of two.
  implied = each(Place { east: 200, north: 0 }, Place { east: 1000, north: 400 })
  var map = Chart(walk.mountain, 50, 21)
  map.draw_symbol(implied, :clue_by_mark)
  for toward in Point.all {
    for (ahead, behind) in [(0, 0), (0, -25), (-25, 0), (25, -25), (5, -5)] {
      clue = Clue {
        step: 0,
        sign: :rim(toward, ahead, behind),
        objection: :not_on_map(Spot { east: implied.east, north: implied.north }, 178),
      }

      verdict = Verdict { mark: walk.notebook.last_mark(), was_at: implied, clues: [clue] }
      expect verdict_words(map, walk, verdict).ends_with("Nowhere within 178 m fits.")
    }
  }
}

test "the notebook's line is worded as other clues are on level ground too" {
  var walk = Walk(1, hills.mountain_of(hills.plane(1, 1)))
  walk.toggle_figures()
  _ = walk.step(0)
  walk.claim_top()
  verdict = (review.of(walk) else panic("the walk is over")).verdicts[0]
  expect verdict_words(Chart(walk.mountain, 50, 21), walk, verdict).ends_with(
    "Clue 1 of 1, at step 1 You were on flat ground, and saw the ground lie nearly level. "
      + "Your notebook didn't call it a top."
  )
}

test "a clue names the ground as the notebook did" {
  // She marks the map far from where she is, and turns to that mark's last clue.
  expect after(910, near_910 + "wmAAAmgyaw").verdict().contains("at step 34 You were on a spur,")
  expect after(1, false_top_1 + "mAAAmgyaw").verdict().contains("at step 29 You were on a top,")
}

test "the line of keys offers ↑↓ only for a mark that has several clues" {
  expect after(3, "Awwwwmmgy").summary().contains(" 1 of 1 mark contradicted. ")
  one = after(3, "Awwwwmmgyd")
  expect one.verdict().contains("Clue 1 of 1,")
  expect one.keys() == "←→ marks  z zoom  n next mountain  q quit"

  three = after(1, "DwwmDDDDWWWWWWWWmgyd")
  expect three.verdict().contains("Clue 1 of 3,")
  expect three.keys() == "←→ marks  ↑↓ clues  z zoom  n next mountain  q quit"
}

test "on a descent, a mark's page has the crags in its mist" {
  expect after(3, above_crag_3 + "mAssmgyd", :descent).mist().find_all("^")
    == after(3, above_crag_3, :descent).mist().find_all("^")
}

// The symbols on the map.

test "a mark's page has the X on her mark and the @ where she was, and likewise the ? and the !" {
  state = app.replay(1, astray + "d")
  screen = screens.of(state)
  expect screen.message() == "X is your mark, and @ is where you were. You saw this clue at the !."
  expect_symbol(screen.map(), 'X', astray_mark, :blue)
  expect_symbol(screen.map(), '@', track_of(state.walk)[8], :red)

  // Step 3 was 150 m west of the mark, going by compass and pace.
  expect screen.below_mist().line(3).trim().ends_with("at step 3")
  expect_symbol(screen.map(), '?', Place { east: 230, north: 1400 }, :blue)
  expect_symbol(screen.map(), '!', track_of(state.walk)[3], :red)
}

test "the words don't send her to a symbol that's under another, or outside the zoomed map" {
  (keys, legend, words) = each(
    ("mmgyd", "@ is where you were, and hides your mark.", "You were 0 m from it."),
    (
      "DwwmDDDDWWWWWWWWmgyd",
      "X is your mark, and @ is where you were. You saw this clue near the @.",
      "At the ?, where your mark puts that step, it would",
    ),
    (
      "wmDDDDWWWWWWWWmgyd",
      "X is your mark, and @ is where you were. You saw this clue at the !.",
      "Where your mark puts that step, it would",
    ),
    (astray + "dwz", "@ is where you were. Your mark is out of view.", "At your mark it would"),
  )
  screen = after(1, keys)
  expect screen.message() == legend and screen.verdict().contains(words)
}

// A few steps, and then a mark that's moved this way from the last one.
type Nudge = Int where -8 <= it <= 8
data Leg { paces: Paces, east: Nudge, north: Nudge }

fn Leg.letters(self) -> Text {
  along = (if @north < 0 { "s" } else { "w" }).repeat(2 * @north.abs())
  "{"w".repeat(@paces)}m{rightward(3 * @east)}{along}m"
}

test "on every page of a review, the words name just the symbols that are on the map" (
  legs: [Leg; 2],
  is_zoomed: Bool,
) {
  set_time_limit(120s)
  var state = app.replay(1, "Daa{legs.map(leg => leg.letters()).join("")}ty")
  if is_zoomed { state.press(:zoom) }
  for _ in 0..3 {
    state.press(:right)
    for _ in 0..max(open_verdict(state)?.clues.size else 0, 1) {
      screen = screens.of(state)
      words = screen.line(22) + screen.verdict()
      for symbol in ["X", "@", "!", "?"] {
        expect screen.map().find_all(symbol).size == if words.contains(symbol) { 1 } else { 0 }
      }

      state.press(:down)
    }
  }
}

// That each clue is true to what she was shown, and to the map.

// The text from the first `start` to the next `end`. It panics if there's no `start`.
fn between(text: Str, start: Str, end: Str) -> Text {
  rest = text.cut_text(start).1 else panic("{start} isn't in {text}")
  rest.cut_text(end).0
}

test "on walks that go astray, each clue quotes the screen of its mark, and fits the panel" {
  var state = App(u64(each(1..6))), rng = random.new(state.walk.seed), panels = List<Text>()
  for _ in 0..4 {
    _ = type_into(edit state, "{rng.choice(["D", "A", "dd", "s"]) else ""}wwwwwwwwm")
    for _ in 0..6 {
      state.press(rng.choice([Key.far_up, :far_down, :far_left, :far_right]) else :up)
    }

    panels.push(screens.of(state).side().words())
    state.press(:mark)
  }

  panels.push(type_into(edit state, "t").side().words())
  state.press(:yes)
  var cited = 0
  for shown in panels {
    state.press(:right)
    clues = (open_verdict(state) else panic("there's a page for each mark")).clues
    expect screens.of(state).side().words().contains("contradicted") == (clues.size > 0)
    for _ in clues {
      expect_quoted(type_into(edit state, "s").side().words(), shown)
      cited += 1
    }
  }

  expect cited > 0
}

// Checks the words of a clue against the words on an earlier screen, using none of the code's data.
fn expect_quoted(page: Str, shown: Str) {
  expect page.ends_with("m fits.") or page.ends_with("from a summit.")
  step = between(page, "at step ", " ")
  if page.contains("saw the fence") {
    expect shown.contains("falls ground {step} ") and shown.contains("#")
    return
  }

  seen = between(page, "saw the ground ", ".")
  row = between(shown.cut_text("falls ground").1 else "", " {step} ", "\n").words().list()

  // The start's row has no heading.
  (falls, degrees) = if step == "0" { (row[0], row[1]) } else { (row[1], row[2]) }
  if not seen.contains(" and ") {
    expect seen == if falls == "-" { "lie nearly level" } else { "fall {falls} at {degrees}" }
    return
  }

  expect shown.contains("falls ground {step} ")
  for half in seen.split_text(" and ") { expect shown.contains(" {mists.label_for(half)} ") }
}

// What a test notes down at each step: the mist on the screen, and the way there by compass and
// pace.
data Seen { mist: Screen, east: Int, north: Int }

fn first_seen(state: App) -> Seen { Seen { mist: screens.of(state).mist(), east: 0, north: 0 } }

// Presses a key, and takes a note if that makes a step.
fn press_noting(edit state: App, edit seen: List<Seen>, key: Key) {
  state.press(key)
  if state.walk.notebook.steps() < seen.size { return }

  before = seen[seen.size - 1]
  seen.push(Seen {
    mist: screens.of(state).mist(),
    east: before.east + geometry.rounded(30.0 * F64(state.heading).to_radians().sin()),
    north: before.north + geometry.rounded(30.0 * F64(state.heading).to_radians().cos()),
  })
}

// Walks four legs, marks each at random, and calls it the top. Returns what she saw on the way.
fn wander(edit state: App) -> List<Seen> {
  var rng = random.new(state.walk.seed), seen: List<Seen> = [first_seen(state)]
  for _ in 0..4 {
    state.press(rng.choice([Key.far_left, :far_right, :down]) else :down)
    for _ in 0..8 {
      state.press(rng.choice([Key.left, :right]) else :left)
      press_noting(edit state, edit seen, :up)
    }

    state.press(:mark)
    for _ in 0..6 {
      state.press(rng.choice([Key.far_up, :far_down, :far_left, :far_right]) else :up)
    }

    state.press(:mark)
  }

  for key in [Key.top, :yes] { state.press(key) }
  seen
}

test "each clue shows the mist that she saw at its step, and quotes the map where her mark puts it" {
  set_time_limit(120s)
  var kinds = Set<Text>()
  for seed in 1..=6 {
    var state = App(u64(seed))
    seen = wander(edit state)
    for mark in copy state.walk.notebook.marks {
      state.press(:right)
      first = screens.of(state)
      var screen = copy first
      loop {
        kinds.add(
          expect_true_page(screen, state.walk.mountain.terrain, seen, mark.step, mark.place)
        )
        state.press(:down)
        screen = screens.of(state)
        if screen == first { break }
      }
    }
  }

  expect kinds.keys().sorted()
    == ["fence", "fence in sight", "figures", "higher ground", "no clue", "slope"]
}

test "on a descent, each clue shows the mist that she saw, and quotes the map rightly" {
  var state = App(11, :descent), seen: List<Seen> = [first_seen(state)]
  for key in app.keys_of(cragfast_11 + "dd") { press_noting(edit state, edit seen, key) }

  mark = state.walk.notebook.last_mark()
  for clue in 0..9 {
    kind =
      expect_true_page(screens.of(state), state.walk.mountain.terrain, seen, mark.step, mark.place)
    expect kind == if clue < 8 { "slope" } else { "figures" }
    state.press(:down)
  }
}

test "earlier figures are shown in their own step's mist, with the ! and the ? for that step" {
  set_time_limit(120s)
  (seed, keys, step, lit) = each((3, false_top_3, 23, "SW -3"), (200, false_top_200, 22, "NE +6"))
  var state = App(u64(seed)), seen: List<Seen> = [first_seen(state)]
  for key in app.keys_of("{keys}tya") { press_noting(edit state, edit seen, key) }

  screen = screens.of(state)
  terrain = state.walk.mountain.terrain
  summit = terrain.summit.place()
  last = seen.size - 1
  expect expect_true_page(screen, terrain, seen, last, summit) == "figures"
  expect mists.highlighted(screen.mist()) == lit
  expect_symbol(
    screen.map(),
    '?',
    Place {
      east: summit.east - seen[last].east + seen[step].east,
      north: summit.north - seen[last].north + seen[step].north,
    },
    :blue,
  )
  expect_symbol(screen.map(), '!', track_of(state.walk)[step], :red)
}

// Goes by the page's own words, and returns the kind of clue that it found.
fn expect_true_page(
  screen: Screen,
  terrain: Terrain,
  seen: [Seen],
  marked_at: Int,
  mark: Place,
) -> Text {
  page = screen.verdict()
  named = if page.contains("at step ") { between(page, "at step ", " ").to_int() } else { none }
  step = named else marked_at
  expect mists.without_highlight(screen.mist()) == mists.without_highlight(seen[step].mist)

  // If it cites two figures, the first is picked out in the mist.
  ground = if page.contains("saw the ground ") { between(page, "saw the ground ", ".") } else { "" }
  way = if ground.contains(" to the ") { between(ground, " to the ", " ") } else { "" }
  expect mists.highlighted(screen.mist()).cut(' ').0 == way
  if not page.contains("Clue") { return "no clue" }
  if page.ends_with("Nothing rises from a summit.") {
    expect mark == terrain.summit.place() and page.contains("saw the ground rise")
    return "higher ground"
  }

  expect page.ends_with("Nowhere within {40 + 6 * (marked_at - step)} m fits.")
  implied = geometry.place_at(
    mark.east - seen[marked_at].east + seen[step].east,
    mark.north - seen[marked_at].north + seen[step].north,
  )
  expect page.contains("beyond the fence") == (implied is none)
  node = implied?.nearest_node() else return "fence"

  expect page.contains("At the X") == (step == marked_at)
  by_the_map = between(page, " it would ", ".")
  if page.contains("saw the fence") {
    (across, down, metres) = match between(page, "saw the fence to the ", ".") {
      "north" => (0, -3, 1600 - mark.north)
      "east" => (6, 0, 2000 - mark.east)
      "south" => (0, 3, mark.north)
      "west" => (-6, 0, mark.east)
      else => panic("there's no such side in {page}")
    }

    (column, row) = seen[marked_at].mist.find("@")
    expect seen[marked_at].mist.at(column + across, row + down).char == '#'
    expect by_the_map == "be {metres} m away" and metres >= 100
    return "fence in sight"
  }

  if Point.all.first_where(point => point.letters == way) is some(point) {
    for words in ground.split_text(" and ") {
      expect seen[step].mist.find_all(" {mists.label_for(words)} ").size == 1
    }

    ahead = climb(terrain, node, point.across, point.up)
    expect by_the_map == "{ahead} and {climb(terrain, node, -point.across, -point.up)}"
    return "figures"
  }

  slope = read(terrain, node).slope
  expect by_the_map == match slope.falls {
    some(falls) => "fall {falls.letters} at {slope.degrees}°"
    none => "lie nearly level"
  }

  "slope"
}

fn climb(terrain: Terrain, node: geometry.Node, east: Int, north: Int) -> Text {
  there = terrain.node_height(node.column + east, node.row + north)
  metres = (there - terrain.height_at(node.place()) + 50).floor_div(100)
  if metres == 0 { return "stay level" }
  "{if metres > 0 { "rise" } else { "fall" }} {metres.abs()} m"
}
