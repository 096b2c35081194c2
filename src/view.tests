// A Session runs the view with no terminal.
const up = "\x1b[A"
const right = "\x1b[C"
const shift_right = "\x1b[1;2C"

fn render(edit session: ui.Session, edit state: App) -> Text {
  session.render((edit provider) => with ui.View = edit provider { show(edit state) }).text()
}

fn type_into(edit state: App, keys: Str, size: (Int, Int) = (80, 24)) -> Text {
  var session = ui.Session.new(size)
  _ = render(edit session, edit state)
  session.send_keys(keys, uses_alt: false)
  render(edit session, edit state)
}

fn screen_after(keys: Str, seed: u64 = 1, size: (Int, Int) = (80, 24)) -> Text {
  var state = App(seed)
  type_into(edit state, keys, size)
}

test "the first screen has the map, its scale, the mist and the compass" {
  screen = screen_after("")
  for part in ["▲999", "├────┤ 200 m", "contours 25 m", "@", "heading ▲ 000°", "From the start"] {
    expect screen.contains(part)
  }
}

test "arrows do what their letters do" {
  expect screen_after(shift_right + right + up) == screen_after("Ddw")
  expect screen_after("Ddw").contains("   1 100°") and screen_after("Ddw").contains("paced 30 m")
}

test "the map doesn't change as she walks" {
  zoom = each("", "z")
  before = screen_after(zoom).lines().map(line => line.pad_end(80).char_list())
  after = screen_after(zoom + "Dwwwwww").lines().map(line => line.pad_end(80).char_list())
  expect every row in 1..22 { before[row][..50] == after[row][..50] }
}

test "she can't walk while the terminal is too small to show her the ground" {
  var state = App(1)
  expect type_into(edit state, "ww", each((79, 24), (80, 23))).contains("at least 80 by 24")
  expect state.walk.notebook.steps() == 0
}

test "a screen of any size can be drawn" {
  (columns, rows) = (each(0, 1, 80, 81, 250), each(0, 1, 24, 70))
  expect screen_after("w", size: (columns, rows)).contains("▲999") == (columns > 1 and rows > 1)
}

test "a mark is asked for after a leg, measured with the pencil, and numbered on the map" {
  leg = "Dwwwwwwww"
  expect screen_after(leg).contains("Press m")
  expect screen_after(leg + "mDDdd").contains("the pencil is 240 m on 090°. You've paced 240 m")
  marked = screen_after(leg + "\rDDdd\r")
  expect marked.contains("From mark 1") and marked.lines()[14].char_list()[9] == '1'
  expect screen_after(leg + " DD\x1b") == screen_after(leg)
}

test "the pencil can be seen to move by one step on the smallest screen" {
  maps = ["m", "mw", "md"].map(keys => screen_after(keys).lines()[1..22].join("\n"))
  expect maps[0] != maps[1] and maps[0] != maps[2]
}
