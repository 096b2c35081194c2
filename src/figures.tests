// Hiding the figures round the mist, as it's seen on a terminal of 80 by 24.
import ./app
import ./mists
import ./route { Route }
import ./screens { Screen }

fn after(keys: Str, seed: u64 = 1, route: Route = :ascent) -> Screen {
  screens.of(app.replay(seed, keys, route))
}

// Whether the mist has its corner and the eight compass points, and no other letter or number.
fn is_bare(screen: Screen) -> Bool {
  words = screen.mist().words()
  words.words().filter(word => not "↑↗→↘↓↙←↖·^#@".contains(word)).join(" ")
    == "mist: 60 m N NW NE W E SW SE S"
}

fn has_labels(screen: Screen, labels: [Str]) -> Bool {
  labels.all(label => screen.mist().find_all(" {label} ").size == 1)
}

test "f leaves just the compass points round the mist, and f again brings the figures back" {
  screen = after("f")
  expect List.filled_by(9, row => copy screen.mist().line(row).trim_end()) == [
    "mist: 60 m  N",
    "    NW      ← ← ←   NE",
    "          ← ← ← ← ←",
    "        ← ← ← ← ← ← ←",
    " W      ← ← ← @ ← ← ←  E",
    "        ← ← ← ← ← ← ←",
    "          ← ← ← ← ←",
    "    SW      ← ← ←   SE",
    "            S",
  ]

  expect mists.highlighted(screen.mist()) == "N"
  expect screen.below_mist().words().ends_with("falls ground 0 W 15° hillside")
  expect after("ff") == after("zz") and has_labels(after("ff"), ["N +1", "E +18"])
}

test "they stay hidden as she turns and steps" {
  screen = after("fDaawww")
  expect is_bare(screen) and mists.highlighted(screen.mist()) == "E"
  expect screen.below_mist().words().contains("falls ground 3 070° W 20° hillside")

  shown = after("fDaawwwf")
  expect has_labels(shown, [
    "N -1", "NE +14", "E +23", "SE +14", "S -2", "SW -15", "W -20", "NW -14",
  ])
  expect shown == after("Daawww")
}

test "she can hide them with the pencil in her hand, and they stay hidden after it" {
  expect is_bare(after("Daawwwmdf" + each("", "x", "m", "z")))
  expect app.replay(1, "Daawwwmdf").mode == app.replay(1, "Daawwwmd").mode
  expect after("Daawwwmdf").line(22).trim()
    == "From the start, the pencil is 20 m on 090°. You've paced 90 m since."
  expect after("fDaawwwmdf") == after("Daawwwmd")
}

test "when she's asked yes or no, f only answers no" {
  ask = each("g", "t")
  expect after("{ask}f") == after("")
  expect is_bare(after("f{ask}")) and after("f{ask}f") == after("f")
  expect after("fg").line(22).trim() == "End the walk here, and see the review?"
}

test "the review's mist has its figures, and f does nothing there" {
  screen = after("fDaawmmgyd")
  expect screen.below_mist().words().starts_with("Mark 1: right You were 28 m E of it.")
  expect has_labels(screen, ["E +20", "W -15"])
  expect after("fDaawmmgydf") == screen and after("Daawmmgydf") == screen
}

test "on the way down the crags still show, and the crag's page has its figures" {
  screen = after("fAaawwwww", 3, :descent)
  expect is_bare(screen) and screen.mist().find_all("^").size == 12

  page = after("fAaawwwwwwa", 3, :descent)
  expect page.below_mist().words()
    == "The crag At step 5 it was in your mist, to the SW. You headed 250°."
  expect has_labels(page, ["SW -23", "E +21"])
}

test "the next mountain starts with its figures showing" {
  expect has_labels(after("fgyn"), ["N -11", "S +6"]) and is_bare(after("fgynfD"))
  route = each(Route.all)
  expect app.replay(1, "fgyn", route) == app.App(2, route)
}
