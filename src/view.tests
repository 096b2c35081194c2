import ./ground
import ./mists
import ./route
import ./screens { Screen, after, type_into }
import ./walks {
  by_false_top_1, false_top_1, false_top_200, false_top_3, near_446, near_910, track_of,
}

const up = "\x1b[A"
const right = "\x1b[C"
const shift_right = "\x1b[1;2C"

// The screen after this is typed on mountain 1.
fn typed(text: Str, size: (Int, Int) = (80, 24)) -> Screen {
  var state = App(1)
  type_into(edit state, text, size)
}

test "the first screen has the map, its scale, the mist and the compass" {
  screen = typed("")
  for part in ["▲999", "├────┤ 200 m", "contours 25 m", "@", "heading ▲ 000°", "From the start"] {
    expect screen.has(part)
  }
}

test "arrows do what their letters do" {
  expect typed(shift_right + right + up) == typed("Ddw")
  expect typed("Ddw").has("   1 100°") and typed("Ddw").has("paced 30 m")
}

test "the map doesn't change as she walks" {
  zoom = each("", "z")
  expect typed(zoom).map() == typed(zoom + "Dwwwwww").map()
}

test "she can't walk while the terminal is too small to show her the ground" {
  var state = App(1)
  expect type_into(edit state, "ww", each((79, 24), (80, 23))).has("at least 80 by 24")
  expect state.walk.notebook.steps() == 0
}

test "a screen of any size can be drawn" {
  (columns, rows) = (each(0, 1, 80, 81, 250), each(0, 1, 24, 70))
  expect typed("w", size: (columns, rows)).has("▲999") == (columns > 1 and rows > 1)
}

test "a mark is asked for after a leg, measured with the pencil, and numbered on the map" {
  leg = "Dwwwwwwww"
  expect typed(leg).has("Press m")
  expect typed(leg + "mDDdd").has("the pencil is 240 m on 090°. You've paced 240 m")
  marked = typed(leg + "\rDDdd\r")
  expect marked.has("From mark 1") and marked.at(9, 14).char == '1'
  expect typed(leg + " DD\x1b") == typed(leg)
}

test "the pencil can be seen to move by one step on the smallest screen" {
  maps = ["m", "mw", "md"].map(keys => typed(keys).lines()[1..22].join("\n"))
  expect maps[0] != maps[1] and maps[0] != maps[2]
}

test "a mark that leaves no room for the leg inside the fence is contradicted" {
  expect typed("DwwwwwwwwmAAmgyd").verdict().contains("puts that step beyond the fence")
}

test "a mark that's far from the fence is contradicted if she could see the fence" {
  // On mountain 3 she starts 140 m from the west fence, walks up to it, and marks the start.
  expect after(3, "Awwwwm").mist().words().contains("#")
  expect after(3, "Awwwwmmgyd").verdict()
    == "Mark 1: contradicted You were 119 m W of it. Clue 1 of 1, at step 4 "
      + "You were on a spur, and saw the fence to the west. "
      + "At the X it would be 140 m away. Nowhere within 40 m fits."
}

test "typing each key's letter gives the screen that replaying it does" {
  keys = "Dwm" + each("", "x", "xg", "mgy") + "{each(Key.all).letter}"
  expect typed(keys) == after(1, keys)
}

test "the terminal's size has no effect on a walk" {
  var state = App(1)
  keys = "Dwwzmwwdmwty"
  _ = type_into(edit state, keys, each((80, 24), (131, 43)))
  expect state == app.replay(1, keys)
}

test "the key that closes the help does nothing else" {
  expect typed(each("h", "?")).has("Press any key to go on")
  expect typed("Dhww") == typed("Dw")
  expect typed("").has("h help  q quit")
}

test "both pages of help list f and still end on the screen, and the line of keys has no f" {
  var state = App(1, each(route.Route.all))
  expect not type_into(edit state, "").keys().words().has("f")
  help = type_into(edit state, "h")
  expect help.words().contains(" f hide or show the figures ")
  expect help.keys() == "Press any key to go on, or q to quit."
}

test "the notebook can say top far from any •, and both pages of help warn of that" {
  small_top = app.replay(15, "Ddddddddwwwdw")
  here = track_of(small_top.walk)[4].nearest_node().place()
  expect screens.of(small_top).below_mist().line(4).trim().ends_with(" top")
  expect small_top.walk.mountain.lesser_tops.map(top => top.place().distance_to(here)).min() == 877

  var state = App(15, each(route.Route.all))
  help = type_into(edit state, "h").words()
  expect help.contains(" • is a top, but a small top may have no •. ")
}

test "the figures stay hidden through the help, and an f that closes it does nothing else" {
  expect typed("fh" + each(" ", "f")) == typed("f")
  expect typed("hf") == typed("") and typed("f") != typed("")
}

test "a descent's help explains the hut and the crags, and doesn't offer t" {
  var state = App(1, :descent)
  help = type_into(edit state, "h")
  for part in ["Find the hut H", "Grey has crags", "^ is a crag", "give up", "Press any key"] {
    expect help.has(part)
  }

  expect not help.words().words().has("t")
  expect typed("h").words().words().has("t") and not typed("h").has("crag")
}

test "the screen can be drawn after any keys, and so can the review of them" (keys: [Key; 40]) {
  var state = App(1)
  for key in keys { state.press(key) }
  expect type_into(edit state, "").has("Not the Top Yet")
  for key in [Key.cancel, :top, :yes, :left, :zoom] { state.press(key) }
  expect type_into(edit state, "").has("next mountain")
}

test "so can a descent, and its review never speaks of a false top or stopping short" (
  keys: [Key; 40],
) {
  var state = App(3, :descent)
  for key in keys { state.press(key) }
  expect type_into(edit state, "").has("Not the Top Yet")
  for key in [Key.cancel, :give_up, :yes] { state.press(key) }
  summary = type_into(edit state, "").summary()
  expect not summary.contains("false top") and not summary.contains("just short")
  expect type_into(edit state, "az").has("next mountain")
}

test "calling a false top the top is contradicted by the figures from a few steps before" {
  expect after(3, false_top_3 + "tya").verdict()
    == "Mark 5: contradicted You were 492 m W of it. Clue 1 of 1, at step 23 "
      + "You were on an open hillside, and saw the ground fall 3 m to the SW and rise 6 m to the NE. "
      + "At the ?, where your mark puts that step, it would fall 15 m and rise 10 m. "
      + "Nowhere within 70 m fits."
}

test "so it is if she marks the map and walks a square on it first" {
  expect after(3, false_top_3 + "mmwwDwwDwwDwwtya").verdict()
    == "Mark 6: contradicted You were 498 m W of it. Clue 1 of 1, at step 34 "
      + "You were on a spur, and saw the ground fall 6 m to the SW and rise 6 m to the NE. "
      + "At the ?, where your mark puts that step, it would fall 21 m and rise 8 m. "
      + "Nowhere within 52 m fits."
}

test "earlier figures aren't held against an ordinary mark, even on the summit" {
  expect after(3, false_top_3 + "mDDDDDDDDDDDDdWWWwwwwmgya")
    .verdict()
    .starts_with("Mark 5: no clear clue You were 492 m W of it.")
}

test "the figures may be from 23 steps before she calls it the top, but not 24" {
  expect after(200, false_top_200 + "tya").verdict()
    == "Mark 7: contradicted You were 455 m SE of it. Clue 1 of 1, at step 22 "
      + "You were on an open hillside, and saw the ground rise 6 m to the NE and fall 7 m to the SW. "
      + "At the ?, where your mark puts that step, it would fall 7 m and rise 5 m. "
      + "Nowhere within 178 m fits."
  expect after(200, false_top_200 + "wtya")
    .verdict()
    .starts_with("Mark 7: no clear clue You were 479 m ")
}

test "earlier figures are the last clue, after the slopes" {
  keys = by_false_top_1 + "tya"
  for clue, step in [22, 23, 24] {
    page = after(1, keys + "s".repeat(clue)).verdict()
    expect page.contains("Clue {clue + 1} of 4, at step {step} ") and page.contains("°")
  }

  expect after(1, keys + "sss")
    .verdict()
    .ends_with(
      "Clue 4 of 4, at step 25 "
        + "You were on a shoulder, and saw the ground fall 6 m to the SW and rise 1 m to the NE. "
        + "At the ?, where your mark puts that step, it would fall 20 m and rise 14 m. "
        + "Nowhere within 58 m fits."
    )
}

test "a call of the top that's nearly right has only the notebook against it, and at 40 m is right" {
  expect after(910, near_910 + "wtya").verdict()
    == "Mark 5: contradicted You were 51 m W of it. Clue 1 of 1, at step 34 "
      + "You were on a spur, and saw the ground fall W at 14°. Your notebook didn't call it a top."
  expect after(910, near_910 + "aaawtya").verdict().starts_with("Mark 5: right You were 40 m ")
}

fn has_newest_row(seed: u64, keys: Str, row: Str) -> Bool {
  after(seed, keys).side().words().contains("falls ground {row} ")
}

test "the notebook says top with ground 3 m higher in the mist, but not 4 m" {
  expect has_newest_row(1, false_top_1, "29 160° SE 10° top")
  expect has_newest_row(910, near_910 + "w", "34 140° W 14° spur")
  expect has_newest_row(446, near_446, "37 230° N 14° spur")
  expect has_newest_row(910, near_910 + "aaaw", "34 110° W 14° spur")
}

test "after each key of a climb, the mist and the notebook show the ground where she really was" {
  (seed, keys) = each((1, false_top_1 + "zt"), (910, near_910 + "wg"))
  var state = App(u64(seed))
  for key in app.keys_of(keys) {
    state.press(key)
    screen = screens.of(state)
    terrain = state.walk.mountain.terrain
    track = track_of(state.walk)
    mists.expect_view_from(screen.mist(), terrain, track[track.size - 1].nearest_node().place())
    for age in 0..min(8, track.size) {
      step = track.size - 1 - age
      sighting = ground.look(terrain, track[step].nearest_node())
      slope = sighting.reading.slope
      line = screen.below_mist().line(4 + age)
      words = line.words().list()
      expect words[0] == "{step}"
      expect words.last_items(3).join(" ")
        == "{slope.falls?.letters else "-"} {slope.degrees}° {sighting.shape().word}"
    }
  }
}

test "as she turns, the compass follows, and the mist picks out the figure that she faces" {
  (keys, heading, faced) = each(
    ("", "000°", "N"),
    ("ddd", "030°", "NE"),
    ("Dm", "090°", "E"),
    ("st", "180°", "S"),
    ("Aaaa", "240°", "SW"),
  )
  screen = after(1, keys)
  expect screen.below_mist().line(1).trim() == "heading ▲ {heading}"
  expect mists.highlighted(screen.mist()).cut(' ').0 == faced
}

test "the course to the summit is measured from her last mark" {
  // The start is at (140, 600), and the summit is at (1360, 880).
  expect typed("Dwww").has("the summit is 1252 m on 077°. You've paced 90 m since.")
  expect typed("DwwwmDDmw").has("the summit is 1058 m on 075°. You've paced 30 m")
}

test "the fence is reported in bold yellow, until the next key" {
  stopped = after(1, "Awwwwwww")
  expect stopped.message() == "The fence at the edge of the map is in the way."
  expect stopped.style_of(stopped.message()) == Style { bold: true, color: :yellow }

  turned = after(1, "Awwwwwwwd")
  expect turned.message()
    == "From the start, the summit is 1252 m on 077°. You've paced 120 m since."
  expect turned.style_of(turned.message()) == Style {}
}

test "the question about the top, and the pencil, each have their own message and keys" {
  expect after(1, "t").message() == "Is this the summit? Saying so ends the walk."
  expect after(1, "t").keys() == "y yes  Esc no, walk on"
  expect after(1, "m").message()
    == "From the start, the pencil is 0 m away. You've paced 0 m since."
  expect after(1, "m").keys() == "arrows pencil  Shift further  Enter I'm here  Esc cancel  z zoom"
}

test "a larger terminal has a finer scale, and closer contours" {
  expect typed("zz", (120, 40)).lines()[0].ends_with("├────┤ 111 m  contours 20 m")
  expect typed("zz", (160, 50)).lines()[0].ends_with("├────┤ 85 m  contours 10 m")
}

test "zooming changes the scale and the contour interval in the title" {
  expect typed("z").has("├────┤ 80 m  contours 10 m")
}

test "each arrow, with Shift or without, is recorded as its own letter" {
  var state = App(1)
  _ = type_into(edit state, "\x1b[A\x1b[B\x1b[D\x1b[C\x1b[1;2A\x1b[1;2B\x1b[1;2D\x1b[1;2C")
  expect state == app.replay(1, "wsadWSAD")
}

test "the pencil's cross is where the mark will go, and a zoomed map follows them both" {
  // The pencil goes to (1040, 800). The middle of the map's window is in column 25 of row 10.
  (keys, column) = each(("mDDDDDDDDDWW", 26), ("zmDDDDDDDDDWW", 25))
  cross = after(1, keys).map().rows[10][column - 1..column + 2]
  expect cross.map(cell => cell.char) == "⠤⡧⠄".char_list()
  expect after(1, keys + "m").map().at(column, 10).char == '1'
}

test "a top or a mark on the south fence is in the paper's last row, with a blank row under it" {
  (seed, keys, text, size, last_row) = each(
    (220, "zz", "•1003", (80, 24), 21),
    (220, "zz", "•1003", (80, 25), 21),
    (1, "mSSSSSSm", "1", (80, 24), 21),
    (1, "mSSSSSSm", "1", (80, 25), 21),
    (1, "mSSSSSSm", "1", (80, 27), 22),
    (1, "mSSSSSSm", "1", (110, 37), 33),
  )
  screen = screens.of(app.replay(u64(seed), keys), size)
  (column, _) = screen.find_all(text).first_where(((_, row)) => row == last_row)
    else panic("{text} isn't in row {last_row}")

  expect screen.at(column, last_row).style.background != :usual
  if size != (80, 24) {
    under = screen.rows[last_row + 1][..size.0 - 30]
    expect under.all(cell => cell.char == ' ' and cell.style.background is :usual)
  }
}
