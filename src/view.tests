// The screen while she walks: its keys, its size, its messages and its instruments.
import ./ground
import ./mists
import ./screens { Screen, after, type_into }
import ./walks { false_top_1, near_910, track_of }

const up = "\x1b[A"
const right = "\x1b[C"
const shift_right = "\x1b[1;2C"

// The screen after this is typed on mountain 1.
fn typed(text: Str, size: (Int, Int) = (80, 24)) -> Screen {
  var state = App(1)
  type_into(edit state, text, size)
}

test "the first screen has the map, its scale, the mist and the compass" {
  screen = typed("")
  for part in ["▲999", "├────┤ 200 m", "contours 25 m", "@", "heading ▲ 000°", "From the start"] {
    expect screen.has(part)
  }
}

test "arrows do what their letters do" {
  expect typed(shift_right + right + up) == typed("Ddw")
  expect typed("Ddw").has("   1 100°") and typed("Ddw").has("paced 30 m")
}

test "the map doesn't change as she walks" {
  zoom = each("", "z")
  expect typed(zoom).map() == typed(zoom + "Dwwwwww").map()
}

test "she can't walk while the terminal is too small to show her the ground" {
  var state = App(1)
  expect type_into(edit state, "ww", each((79, 24), (80, 23))).has("at least 80 by 24")
  expect state.walk.notebook.steps() == 0
}

test "a screen of any size can be drawn" {
  (columns, rows) = (each(0, 1, 80, 81, 250), each(0, 1, 24, 70))
  expect typed("w", size: (columns, rows)).has("▲999") == (columns > 1 and rows > 1)
}

test "a mark is asked for after a leg, measured with the pencil, and numbered on the map" {
  leg = "Dwwwwwwww"
  expect typed(leg).has("Press m")
  expect typed(leg + "mDDdd").has("the pencil is 240 m on 090°. You've paced 240 m")
  marked = typed(leg + "\rDDdd\r")
  expect marked.has("From mark 1") and marked.at(9, 14).char == '1'
  expect typed(leg + " DD\x1b") == typed(leg)
}

test "the pencil can be seen to move by one step on the smallest screen" {
  maps = ["m", "mw", "md"].map(keys => typed(keys).lines()[1..22].join("\n"))
  expect maps[0] != maps[1] and maps[0] != maps[2]
}

test "typing each key's letter gives the screen that replaying it does" {
  keys = "Dwm" + each("", "x", "xg", "mgy") + "{each(Key.all).letter}"
  expect typed(keys) == after(1, keys)
}

test "the terminal's size has no effect on a walk" {
  var state = App(1)
  keys = "Dwwzmwwdmwty"
  _ = type_into(edit state, keys, each((80, 24), (131, 43)))
  expect state == app.replay(1, keys)
}

test "the key that closes the help does nothing else" {
  expect typed(each("h", "?")).has("Press any key to go on")
  expect typed("Dhww") == typed("Dw")
  expect typed("").has("h help  q quit")
}

test "the figures stay hidden through the help, and an f that closes it does nothing else" {
  expect typed("fh" + each(" ", "f")) == typed("f")
  expect typed("hf") == typed("") and typed("f") != typed("")
}

test "the screen can be drawn after any keys, and so can the review of them" (keys: [Key; 40]) {
  var state = App(1)
  for key in keys { state.press(key) }
  expect type_into(edit state, "").has("Not the Top Yet")
  for key in [Key.cancel, :top, :yes, :left, :zoom] { state.press(key) }
  expect type_into(edit state, "").has("next mountain")
}

test "a descent can be drawn after any keys, and its summary never says false top or just short" (
  keys: [Key; 40],
) {
  var state = App(3, :descent)
  for key in keys { state.press(key) }
  expect type_into(edit state, "").has("Not the Top Yet")
  for key in [Key.cancel, :give_up, :yes] { state.press(key) }
  summary = type_into(edit state, "").summary()
  expect not summary.contains("false top") and not summary.contains("just short")
  expect type_into(edit state, "az").has("next mountain")
}

test "after each key of a climb, the mist and the notebook show the ground where she really was" {
  (seed, keys) = each((1, false_top_1 + "zt"), (910, near_910 + "wg"))
  var state = App(u64(seed))
  for key in app.keys_of(keys) {
    state.press(key)
    screen = screens.of(state)
    terrain = state.walk.mountain.terrain
    track = track_of(state.walk)
    mists.expect_view_from(screen.mist(), terrain, track[track.size - 1].nearest_node().place())
    for age in 0..min(8, track.size) {
      step = track.size - 1 - age
      sighting = ground.look(terrain, track[step].nearest_node())
      slope = sighting.reading.slope
      line = screen.below_mist().line(4 + age)
      words = line.words().list()
      expect words[0] == "{step}"
      expect words.last_items(3).join(" ")
        == "{slope.falls?.letters else "-"} {slope.degrees}° {sighting.shape().word}"
    }
  }
}

test "as she turns, the compass follows, and the mist picks out the figure that she faces" {
  (keys, heading, faced) = each(
    ("", "000°", "N"),
    ("ddd", "030°", "NE"),
    ("Dm", "090°", "E"),
    ("st", "180°", "S"),
    ("Aaaa", "240°", "SW"),
  )
  screen = after(1, keys)
  expect screen.below_mist().line(1).trim() == "heading ▲ {heading}"
  expect mists.highlighted(screen.mist()).cut(' ').0 == faced
}

test "the course to the summit is measured from her last mark" {
  // The start is at (140, 600), and the summit is at (1360, 880).
  expect typed("Dwww").has("the summit is 1252 m on 077°. You've paced 90 m since.")
  expect typed("DwwwmDDmw").has("the summit is 1058 m on 075°. You've paced 30 m")
}

test "the fence is reported in bold yellow, until the next key" {
  stopped = after(1, "Awwwwwww")
  expect stopped.message() == "The fence at the edge of the map is in the way."
  expect stopped.style_of(stopped.message()) == Style { bold: true, color: :yellow }

  turned = after(1, "Awwwwwwwd")
  expect turned.message()
    == "From the start, the summit is 1252 m on 077°. You've paced 120 m since."
  expect turned.style_of(turned.message()) == Style {}
}

test "the question about the top, and the pencil, each have their own message and keys" {
  expect after(1, "t").message() == "Is this the summit? Saying so ends the walk."
  expect after(1, "t").keys() == "y yes  Esc no, walk on"
  expect after(1, "m").message()
    == "From the start, the pencil is 0 m away. You've paced 0 m since."
  expect after(1, "m").keys() == "arrows pencil  Shift further  Enter I'm here  Esc cancel  z zoom"
}

test "a larger terminal has a finer scale, and closer contours" {
  expect typed("zz", (120, 40)).lines()[0].ends_with("├────┤ 111 m  contours 20 m")
  expect typed("zz", (160, 50)).lines()[0].ends_with("├────┤ 85 m  contours 10 m")
}

test "zooming changes the scale and the contour interval in the title" {
  expect typed("z").has("├────┤ 80 m  contours 10 m")
}

test "each arrow, with Shift or without, is recorded as its own letter" {
  var state = App(1)
  _ = type_into(edit state, "\x1b[A\x1b[B\x1b[D\x1b[C\x1b[1;2A\x1b[1;2B\x1b[1;2D\x1b[1;2C")
  expect state == app.replay(1, "wsadWSAD")
}

test "the pencil's cross is where the mark will go, and a zoomed map follows them both" {
  // The pencil goes to (1040, 800). The middle of the map's window is in column 25 of row 10.
  (keys, column) = each(("mDDDDDDDDDWW", 26), ("zmDDDDDDDDDWW", 25))
  cross = after(1, keys).map().rows[10][column - 1..column + 2]
  expect cross.map(cell => cell.char) == "⠤⡧⠄".char_list()
  expect after(1, keys + "m").map().at(column, 10).char == '1'
}
