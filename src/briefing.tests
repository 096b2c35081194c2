// What the pages of help say. view.tests has the keys that open and close them.
import ./app { App }
import ./screens { type_into }
import ./walks { track_of }

test "both pages of help list f and still end on the screen, and the line of keys has no f" {
  var state = App(1, each(Route.all))
  expect not type_into(edit state, "").keys().words().has("f")
  help = type_into(edit state, "h")
  expect help.words().contains(" f hide or show the figures ")
  expect help.keys() == "Press any key to go on, or q to quit."
}

test "the notebook can say top far from any •, and both pages of help warn of that" {
  small_top = app.replay(15, "Ddddddddwwwdw")
  here = track_of(small_top.walk)[4].nearest_node().place()
  expect screens.of(small_top).below_mist().line(4).trim().ends_with(" top")
  expect small_top.walk.mountain.lesser_tops.map(top => top.place().distance_to(here)).min() == 877

  var state = App(15, each(Route.all))
  help = type_into(edit state, "h").words()
  expect help.contains(" • is a top, but a small top may have no •. ")
}

test "a descent's help explains the hut and the crags, and doesn't offer t" {
  var state = App(1, :descent)
  help = type_into(edit state, "h")
  for part in ["Find the hut H", "Grey has crags", "^ is a crag", "give up", "Press any key"] {
    expect help.has(part)
  }

  expect not help.words().words().has("t")

  var ascent = App(1)
  usual = type_into(edit ascent, "h")
  expect usual.words().words().has("t") and not usual.has("crag")
}
