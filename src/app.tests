fn after(letters: Str, seed: u64 = 1) -> App {
  var app = App(seed)
  for letter in letters.chars {
    app.press(key_for(letter) else panic("{letter} isn't a key"))
  }

  app
}

test "turns go round the compass, and don't move her" {
  expect after("a").heading == 350 and after("ddD").heading == 110 and after("As").heading == 90
  expect after("adsAD").walk.notebook.steps() == 0
}

test "a step goes on the heading" {
  expect after("Dww").walk.notebook.entries.map(entry => entry.heading) == [none, 90, 90]
}

test "a step into the fence is reported until the next key" {
  expect after("Awwwwwww").is_at_fence and not after("Awwwwwwwd").is_at_fence
}
