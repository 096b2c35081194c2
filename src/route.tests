// The rules of a descent, as they're seen on a terminal of 80 by 24. The words of its review are in
// summary_page.tests and crag_page.tests.
import ./app { App }
import ./compass
import ./mists
import ./screens { after }
import ./walks { above_crag_3, cragfast_11, down_19, legs, near_107, rightward, whereabouts }

test "a descent starts on the summit, facing north, and measures to the hut" {
  screen = after(3, "zz", :descent)
  expect screen.message() == "From the start, the hut is 1278 m on 253°. You've paced 0 m since."
  expect screen.below_mist().words().ends_with("heading ▲ 000° step head falls ground 0 N 5° top")
  expect after(3, "mAAm", :descent).message().starts_with("From mark 1, the hut is 1088 m on 250°.")
}

test "every page of a descent has an H where the ascent has its S, and no S" {
  map = after(3, each("zz", "m", "g", "wmmgy", "wmmgyd"), :descent).map()
  expect map.find("H") == screens.of(App(3)).map().find("S") and map.find_all("S").is_empty()
}

test "neither a track nor a mark's number hides the H" {
  // Each of these marks is on the hut, which is 1,220 m west of the summit and 380 m south.
  on_hut = "m{"A".repeat(12)}aSSSssssm"
  expect after(3, on_hut, :descent).message().starts_with("From mark 1, the hut is 0 m away.")

  // The believed track then goes on through it.
  keys = on_hut + each("", "mm".repeat(10)) + each("", "z", "wmAmgy", "wmAmgya")
  map = after(3, keys, :descent).map()
  (column, row) = map.find("H")
  expect not map.at(column + 1, row).char.is_digit()
}

test "t does nothing on any page of a descent, and isn't offered" {
  keys = each("", "w", "md", "g", "gy")
  expect after(3, keys + "t", :descent) == after(3, keys, :descent)
  expect after(3, "ty", :descent) == after(3, "", :descent)
  expect after(3, "", :descent).keys()
    == "↑ step  ←→ turn  m mark  g give up  z zoom  h help  q quit"
}

test "n starts the next mountain's descent" {
  expect app.replay(3, "tygyn", :descent) == App(4, :descent)
}

test "mountain 3's descent has 58 grey cells, and three are in the summit's row" {
  map = after(3, "zz", :descent).map()
  (column, row) = map.find("▲")
  expect map.greys().size == 58
  expect map.greys().filter(cell => cell.1 == row).map(cell => column - cell.0) == [5, 4, 3]
}

test "the same cells are grey on every page, whatever is drawn in them, but not on the way up" {
  // The pencil, the mark and the believed track all go onto the crags west of the summit.
  keys = "AwwmAaaa" + each("", "m", "mg", "mgy", "mgyd")
  expect after(3, keys, :descent).map().greys() == after(3, "", :descent).map().greys()
  expect after(3, keys).map().greys().is_empty()
}

test "apart from the H, a descent's map has all that the ascent's has" {
  seed = u64(each(1..=4))
  (down, up) = (after(seed, "", :descent).map(), screens.of(App(seed)).map())
  expect every row in 0..21 { down.line(row) == up.line(row).replace("S", "H") }
}

test "the mist has a ^ for each crag in sight, but only on the way down" {
  expect after(3, "zz", :descent).mist().find_all("^").is_empty()

  screen = after(3, above_crag_3, :descent)
  expect screen.below_mist().words().contains("falls ground 5 250° SW 22° hillside")
  (_, her_row) = screen.mist().find("@")
  crags = screen.mist().find_all("^")
  expect crags.size == 12 and crags.all(cell => her_row < cell.1 <= her_row + 3)

  ascent = after(3, above_crag_3)
  expect ascent.find_all("^").is_empty() and ascent.map().greys().is_empty()
}

test "a step onto a crag is taken, and opens the review with no new mark" {
  expect after(3, above_crag_3 + "w", :descent).ending()
    == "CRAGFAST You stopped on a crag, 1094 m east of the hut"
  expect after(3, above_crag_3 + "w", :descent).summary().contains("You made no marks.")
  expect after(11, cragfast_11, :descent).ending()
    == "CRAGFAST You stopped on a crag, 680 m west of the hut"
  expect after(11, cragfast_11, :descent).summary().contains("1 of 2 marks contradicted.")
}

test "a step that ends 60 m from the hut has found it, but not one that ends 61 m away" {
  state = app.replay(19, down_19, :descent)
  track = state.walk.true_track() else panic("the walk is over")
  expect track[37].distance_to(state.walk.mountain.foot) == 60
  expect after(19, down_19, :descent).ending() == "DOWN SAFELY You found the hut in 37 steps"
  expect screens.of(state).side().at(0, 0).style.color == :green
  expect screens.of(state).summary().contains(" of 4 marks contradicted.")

  expect app.replay(107, near_107, :descent).mode == :walking
  expect after(107, near_107 + "w", :descent).ending()
    == "DOWN SAFELY You found the hut in 30 steps"
}

test "a crag near the hut is still a crag" {
  expect after(1040, "d" + legs(3) + "wwwwwAdwww", :descent).ending()
    == "CRAGFAST You stopped on a crag, 53 m south-west of the hut"
}

test "the review that a step opens isn't zoomed, and doesn't wait for a mark that's due" {
  expect after(3, "z{above_crag_3}w", :descent) == after(3, above_crag_3 + "w", :descent)

  // This reaches the same hut on the eighth step after a mark.
  state = app.replay(19, "A" + legs(3) + "wwwwwmmwwwwwwww", :descent)
  expect state.walk.halt == :down_safely and state.walk.notebook.marks.size == 4
  expect state.mode is :reviewing(_)
}

test "the marks of a descent are judged as on the way up" {
  expect after(11, cragfast_11 + "d", :descent)
    .verdict()
    .starts_with("Mark 1: right You were 26 m ")

  for clue, step in [9, 10, 11, 12, 13, 14, 15, 16, 16] {
    page = after(11, cragfast_11 + "dd" + "s".repeat(clue), :descent).verdict()
    expect page.starts_with("Mark 2: contradicted You were 219 m ")
    expect page.contains("Clue {clue + 1} of 9, at step {step} ")
    expect page.contains("°") == (clue < 8) and page.contains(" m to the ") == (clue == 8)
  }
}

// The rest of these tests are of the rules that must always hold.

type Turn = Int where -9 <= it <= 9

// She turns right by this many tens of degrees before each leg, and stops if the walk ends. Returns
// how things stood before the last key.
fn roam(edit state: App, turns: [Turn]) -> App {
  var before = copy state
  for turn in turns {
    for key in app.keys_of(rightward(turn) + legs(1)) {
      if state.walk.is_over { return before }
      before = copy state
      state.press(key)
    }
  }

  before
}

// Goes by the screens alone: the one from before her last step, and the crag's page.
fn expect_warned(before: App, take ended: App) {
  ended.press(:left)
  (seen, page) = (screens.of(before), screens.of(ended))
  expect seen.map().greys().has(page.map().find("@"))
  expect page.mist().words() == seen.mist().words() and mists.highlighted(page.mist()) == "^"

  // The lit ^ is as far from the @ as her last grid point is from the one before.
  track = ended.walk.true_track() else panic("the walk is over")
  (from, to) = (track[track.size - 2].nearest_node(), track[track.size - 1].nearest_node())
  (column, row) = page.mist().find("@")
  (across, down) = (2 * (to.column - from.column), from.row - to.row)
  expect page.mist().at(column + across, row + down).style.reverse

  way = compass.nearest_point(compass.bearing_between(from.place(), to.place())).letters
  expect page.verdict()
    == "The crag At step {track.size - 2} it was in your mist, to the {way}. "
      + "You headed {before.heading.zero_pad(3)}°."

  // It's grey when zoomed too.
  ended.press(:zoom)
  zoomed = screens.of(ended).map()
  expect zoomed.greys().has(zoomed.find("@"))
}

test "she's never cragfast on ground that wasn't grey, or wasn't a ^ one step before" (
  seed: u16,
  turns: [Turn; 12],
) {
  set_time_limit(120s)
  var state = App(seed, :descent)
  before = roam(edit state, turns)
  if state.walk.halt is some(:cragfast) { expect_warned(before, state) }
}

test "whichever way she leaves a summit, a crag that stops her was grey, and was a ^" {
  set_time_limit(120s)
  seed = u64(each(3, 11, 1040))
  var cragfast = 0
  for first in -9..=9 {
    for about in ["", "s"] {
      var state = app.replay(seed, about, :descent)
      before = roam(edit state, [first, 0, 0, 0])
      if state.walk.halt is not some(:cragfast) { continue }
      expect_warned(before, state)
      cragfast += 1
    }
  }

  expect cragfast >= 10  // Otherwise this would test very little.
}

test "after each key of a descent, the mist shows the ground where she really is, and no hut" {
  (seed, keys) = each((3, above_crag_3), (107, near_107))
  var state = App(u64(seed), :descent)
  for key in app.keys_of(keys) {
    state.press(key)
    feet = whereabouts(state.walk).nearest_node().place()
    mist = screens.of(state).mist()
    mists.expect_view_from(mist, state.walk.mountain.terrain, feet, :descent)
    expect mist.find_all("H").is_empty()
  }
}
