fn after(letters: Str, seed: u64 = 1) -> App {
  var app = App(seed)
  for letter in letters.chars {
    app.press(key_for(letter) else panic("{letter} isn't a key"))
  }

  app
}

test "turns go round the compass, and don't move her" {
  expect after("a").heading == 350 and after("ddD").heading == 110 and after("As").heading == 90
  expect after("adsAD").walk.notebook.steps() == 0
}

test "a step goes on the heading" {
  expect after("Dww").walk.notebook.entries.map(entry => entry.heading) == [none, 90, 90]
}

test "a step into the fence is reported until the next key" {
  expect after("Awwwwwww").is_at_fence and not after("Awwwwwwwd").is_at_fence
}

test "the pencil starts on her last mark, however far she has walked" {
  start = after("").walk.notebook.start
  first = Place { east: start.east + 120, north: start.north - 20 }
  expect after("Dwwwwm").mode == :marking(start)
  expect after("DwwwwmDdsm").walk.notebook.marks.map(mark => (mark.step, mark.place))
    == [(4, first)]
  expect after("DwwwwmDdsmwwwm").mode == :marking(first)
}

test "the pencil stops at the edge of the map" {
  expect after("m" + "AW".repeat(30)).mode == :marking(Place { east: 0, north: 1600 })
  expect after("m" + "DS".repeat(30)).mode == :marking(Place { east: 2000, north: 0 })
}

test "a held key stops at the end of a leg, and cancelling a mark doesn't get past it" {
  app = after("D" + "w".repeat(20) + "mxww")
  expect app.walk.notebook.steps() == 8 and app.mode == :walking
  expect after("D" + "w".repeat(20) + "mmww").walk.notebook.steps() == 10
}

test "the walk ends only if she confirms it" {
  ending = each("t", "g")
  expect after("w{ending}y").walk.is_over and after("w{ending}y").mode is :reviewing(_)
  expect after("w{ending}{each("x", "w", "m")}").walk == after("w").walk
  expect after("wy").walk == after("w").walk
}

test "the review's pages go round, and only the review has a next mountain" {
  expect after("mmwtyd").mode is :reviewing(Browser { page: 1, .. })
  expect after("mmwtya").mode is :reviewing(Browser { page: 2, .. })
  expect after("mmwtyad").mode is :reviewing(Browser { page: 0, .. })
  expect after("gyadws").mode is :reviewing(Browser { page: 0, clue: 0, .. })
  expect after("wn").walk.seed == 1 and after("wgyn") == App(2)
}
