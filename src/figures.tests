// Hiding the figures round the mist, as it's seen on a terminal of 80 by 24.
import random
import ./app { App, Key }
import ./mists
import ./route { Route }
import ./screens { Screen, after }
import ./walks {
  false_top_3, from_step_23_on_3, open_verdict, review_of, to_step_23_on_3, track_of,
}

// Whether the mist has its corner and the eight compass points, and no other letter or number.
fn is_bare(screen: Screen) -> Bool {
  words = screen.mist().words()
  words.words().filter(word => not "↑↗→↘↓↙←↖·^#@".contains(word)).join(" ")
    == "mist: 60 m N NW NE W E SW SE S"
}

fn has_labels(screen: Screen, labels: [Str]) -> Bool {
  labels.all(label => screen.mist().find_all(" {label} ").size == 1)
}

test "f leaves just the compass points round the mist, and f again brings the figures back" {
  screen = after(1, "f")
  expect screen.mist().lines() == [
    "mist: 60 m  N",
    "    NW      ← ← ←   NE",
    "          ← ← ← ← ←",
    "        ← ← ← ← ← ← ←",
    " W      ← ← ← @ ← ← ←  E",
    "        ← ← ← ← ← ← ←",
    "          ← ← ← ← ←",
    "    SW      ← ← ←   SE",
    "            S",
  ]

  expect mists.highlighted(screen.mist()) == "N"
  expect screen.below_mist().words().ends_with("falls ground 0 W 15° hillside")
  expect after(1, "ff") == after(1, "zz") and has_labels(after(1, "ff"), ["N +1", "E +18"])
}

test "the figures stay hidden as she turns and steps" {
  screen = after(1, "fDaawww")
  expect is_bare(screen) and mists.highlighted(screen.mist()) == "E"
  expect screen.below_mist().words().contains("falls ground 3 070° W 20° hillside")

  shown = after(1, "fDaawwwf")
  expect has_labels(shown, [
    "N -1", "NE +14", "E +23", "SE +14", "S -2", "SW -15", "W -20", "NW -14",
  ])
  expect shown == after(1, "Daawww")
}

test "she can hide the figures with the pencil in her hand, and they stay hidden after it" {
  expect is_bare(after(1, "Daawwwmdf" + each("", "x", "m", "z")))
  expect app.replay(1, "Daawwwmdf").mode == app.replay(1, "Daawwwmd").mode
  expect after(1, "Daawwwmdf").message()
    == "From the start, the pencil is 20 m on 090°. You've paced 90 m since."
  expect after(1, "fDaawwwmdf") == after(1, "Daawwwmd")
}

test "when she's asked yes or no, f only answers no" {
  ask = each("g", "t")
  expect after(1, "{ask}f") == after(1, "")
  expect is_bare(after(1, "f{ask}")) and after(1, "f{ask}f") == after(1, "f")
  expect after(1, "fg").message() == "End the walk here, and see the review?"
}

test "the review's mist has its figures, and f does nothing there" {
  screen = after(1, "fDaawmmgyd")
  expect screen.verdict().starts_with("Mark 1: right You were 28 m E of it.")
  expect has_labels(screen, ["E +20", "W -15"])
  expect after(1, "fDaawmmgydf") == screen and after(1, "Daawmmgydf") == screen
}

test "on the way down the crags still show, and the crag's page has its figures" {
  screen = after(3, "fAaawwwww", :descent)
  expect is_bare(screen) and screen.mist().find_all("^").size == 12

  page = after(3, "fAaawwwwwwa", :descent)
  expect page.verdict() == "The crag At step 5 it was in your mist, to the SW. You headed 250°."
  expect has_labels(page, ["SW -23", "E +21"])
}

test "the next mountain starts with its figures showing" {
  expect has_labels(after(1, "fgyn"), ["N -11", "S +6"]) and is_bare(after(1, "fgynfD"))
  route = each(Route.all)
  expect app.replay(1, "fgyn", route) == App(2, route)
}

// That f changes nothing else about a walk.

// The screen with the labels round the mist rubbed out. They're all that's on the mist's own grey.
fn without_labels(take screen: Screen) -> Screen {
  grey = screen.mist().at(0, 0).style.background
  for edit cells in screen.rows[1..10] {
    for edit cell in cells[51..] {
      if cell.style.background == grey { cell = screens.Cell {} }
    }
  }

  screen
}

test "whatever keys she presses, f changes nothing about a walk but the labels" (
  route: Route,
  presses: [(Key, Bool); 10],
) {
  set_time_limit(120s)
  var hers = App(3, route), plain = App(3, route), is_hidden = false
  for (key, is_then_f) in presses {
    for pressed in if is_then_f { [key, :figures] } else { [key, :up] } {
      if hers.walk.is_over { break }
      if pressed is :figures and hers.mode is not :confirming(_) { is_hidden = not is_hidden }
      hers.press(pressed)

      // Until the review, n is a key that does nothing but answer no.
      plain.press(if pressed is :figures { :next_mountain } else { pressed })
    }

    if hers.walk.is_over { break }
    (seen, usual) = (screens.of(hers), screens.of(plain))
    expect if is_hidden {
      is_bare(seen) and without_labels(seen) == without_labels(usual)
    } else {
      seen == usual
    }
  }

  expect track_of(hers.walk) == track_of(plain.walk)
}

// That the review holds only shown figures against her, and tells her of the hidden ones.

// This moves the pencil to the far side of mountain 1, where the ground falls the other way.
const far_side = "D".repeat(15)
const wrong_mark = "m{far_side}m"

test "a mark's figures are cited only if she had seen them there before she made it" {
  (keys, were_seen) = each(
    ("fDww{wrong_mark}", false),
    ("fDww{wrong_mark}f", false),
    ("fDwffw{wrong_mark}", false),
    ("fDwwgf{wrong_mark}", false),
    ("Dwwf{wrong_mark}", true),
    ("fDwwff{wrong_mark}", true),
    ("fDwwmfx{wrong_mark}", true),
    ("fDwwm{far_side}fm", true),
  )

  // This turns to the last clue, which is the pair of figures if there is one.
  page = after(1, "{keys}gydw").verdict()
  expect page.contains(" m to the ") == were_seen
  expect page.contains(if were_seen { "Clue 4 of 4" } else { "Clue 3 of 3" })
}

test "figures that she shows after one mark count against the next at that step" {
  keys = "fDww{wrong_mark}fmmgy"
  expect not after(1, "{keys}dw").verdict().contains(" m to the ")
  expect after(1, "{keys}ddw").verdict().contains(" m to the ")
}

test "higher ground is held against a call of the top only if she had seen its figure" {
  expect after(1, "fDwwfftya").verdict().ends_with("Nothing rises from a summit.")
  expect not after(1, "fDwwtya").verdict().contains("Nothing rises")
}

test "a false top that only hidden figures gave away has no clear clue" {
  // With the figures showing, the one clue against this is from step 23.
  seen_at_23 = "f{to_step_23_on_3}ff{from_step_23_on_3}"
  expect after(3, "f{false_top_3}tya")
    .verdict()
    .starts_with("Mark 5: no clear clue You were 492 m W")
  expect not after(3, "f{false_top_3}ty").summary().contains("should have warned you")
  expect after(3, "{seen_at_23}tya").verdict() == after(3, "{false_top_3}tya").verdict()
  expect after(3, "{false_top_3}tya").verdict().contains("Clue 1 of 1, at step 23 ")
}

// Three legs, each with a mark that's made at random, and f pressed now and then.
fn wandering(seed: u64) -> Text {
  var rng = random.new(seed), letters = ""
  for _ in 0..3 {
    for choices in ["DAs", "w", "w", "ad", "w", "w", "m", "WSAD", "WSAD", "WSAD", "m"] {
      if rng.chance(0.3) { letters.add("f") }
      letters.push_char(rng.choice(choices.char_list()) else panic("there's always a choice"))
    }
  }

  letters
}

test "each figure that the review cites was on the screen at that step, before the mark" {
  set_time_limit(120s)
  var cited = 0, unseen = 0
  for seed in 1..=12 {
    // For each mark, this has the steps whose figures had been on the screen by then.
    var state = App(u64(seed)), seen = Set.of([0]), seen_by_mark = List<Set<Int>>()
    for key in app.keys_of("{wandering(u64(seed))}ty") {
      state.press(key)
      if state.walk.notebook.marks.size > seen_by_mark.size { seen_by_mark.push(seen) }
      if state.walk.is_over { break }
      if not is_bare(screens.of(state)) { seen.add(state.walk.notebook.steps()) }
    }

    for at, judged in review_of(state).verdicts {
      if not seen_by_mark[at].has(judged.mark.step) { unseen += 1 }
      for clue in judged.clues {
        if clue.sign is not :rim(_, _, _) { continue }
        expect seen_by_mark[at].has(clue.step)
        cited += 1
      }
    }
  }

  expect cited >= 10 and unseen >= 5  // Otherwise this would test very little.
}

fn hidden_at(step: Int) -> Text {
  "Nothing that you were shown clearly rules the mark out. "
    + "The figures at step {step} do, but you had hidden them."
}

const count_paces = "count your paces and allow for drift."

test "she's told of hidden figures that gave a false top away, under their own step's mist" {
  keys = "f{false_top_3}ty"
  page = after(3, "{keys}a")
  expect page.verdict() == "Mark 5: no clear clue You were 492 m W of it. {hidden_at(23)}"
  expect has_labels(page, ["NE +6", "SW -3"]) and mists.highlighted(page.mist()) == ""
  expect page.message() == "X is your mark, and @ is where you were."
  expect page.map().find_all("!").is_empty() and page.map().find_all("?").is_empty()
  expect after(3, keys).summary().contains("4 of 5 marks contradicted.")
}

test "an ordinary mark's page tells of hidden figures only if they rule it out" {
  expect after(1, "fwmDmgyd").verdict().starts_with("Mark 1: no clear clue ")
  expect after(1, "fwmDmgyd").verdict().ends_with(hidden_at(1))
  expect after(160, "fawwmsmgyd").verdict().ends_with(count_paces)
  expect after(160, "fawwmsmgyd") == after(160, "awwmsmgyd")
}

// A long leg, to get off the summit's telltale slopes, and four short ones with f pressed now and
// then. Each of their marks is near the last, so that slopes often can't rule it out.
fn dawdling(seed: u64) -> Text {
  var rng = random.new(seed), letters = "fwwwwwwwwmWWwwm"
  for _ in 0..4 {
    for choices in ["DAs", "w", "m", "WSAD", "wsad", "m"] {
      if rng.chance(0.15) { letters.add("f") }
      letters.push_char(rng.choice(choices.char_list()) else panic("there's always a choice"))
    }
  }

  letters
}

test "with no clear clue, she's told of just the figures that would have been cited without f" {
  set_time_limit(120s)
  route = each(Route.all)
  var told = 0, untold = 0
  for seed in 1..=30 {
    var hers = App(u64(seed), route), plain = copy hers
    for key in app.keys_of("{dawdling(u64(seed))}gy") {
      if hers.walk.is_over { break }
      hers.press(key)
      if key is not :figures { plain.press(key) }
    }

    for _ in 0..hers.walk.notebook.marks.size {
      hers.press(:right)
      plain.press(:right)
      (page, usual) = (screens.of(hers), screens.of(plain))
      words = page.verdict()
      if not words.contains("no clear clue") {
        expect not words.contains("hidden")
        continue
      }

      if open_verdict(plain)?.clues.last() is some(clue) {
        expect words.ends_with(hidden_at(clue.step))
        expect page.mist() == mists.without_highlight(usual.mist())
        told += 1
      } else {
        expect page == usual and words.ends_with(count_paces)
        untold += 1
      }
    }
  }

  expect told >= 5 and untold >= 5  // Otherwise this would test very little.
}
