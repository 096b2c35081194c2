import ./hills
import ./screens
import ./walks { legs, whereabouts }

fn after(letters: Letters) -> App { replay(1, letters) }

test "turns go round the compass, and don't move her" {
  expect after("a").heading == 350 and after("ddD").heading == 110 and after("As").heading == 90
  expect after("adsAD").walk.notebook.steps() == 0
}

test "a step goes on the heading" {
  expect after("Dww").walk.notebook.entries.map(entry => entry.heading) == [none, 90, 90]
}

test "a step into the fence is reported until the next key" {
  expect after("Awwwwwww").is_at_fence and not after("Awwwwwwwd").is_at_fence
}

test "the pencil starts on her last mark, however far she has walked" {
  start = after("").walk.notebook.start
  first = Place { east: start.east + 120, north: start.north - 20 }
  expect after("Dwwwwm").mode == :marking(start)
  expect after("DwwwwmDdsm").walk.notebook.marks.map(mark => (mark.step, mark.place))
    == [(4, first)]
  expect after("DwwwwmDdsmwwwm").mode == :marking(first)
}

test "the pencil stops at the edge of the map" {
  expect after("m" + "AW".repeat(30)).mode == :marking(Place { east: 0, north: 1600 })
  expect after("m" + "DS".repeat(30)).mode == :marking(Place { east: 2000, north: 0 })
}

test "a held key stops at the end of a leg, and cancelling a mark doesn't get past it" {
  app = after("D" + "w".repeat(20) + "mxww")
  expect app.walk.notebook.steps() == 8 and app.mode == :walking
  expect after("D" + "w".repeat(20) + "mmww").walk.notebook.steps() == 10
}

test "the walk ends only if she confirms it" {
  ending = each("t", "g")
  expect after("w{ending}y").walk.is_over and after("w{ending}y").mode is :reviewing(_)
  expect after("w{ending}{each("x", "w", "m")}").walk == after("w").walk
  expect after("wy").walk == after("w").walk
}

test "the review's pages go round, and only the review has a next mountain" {
  expect after("mmwtyd").mode is :reviewing(Browser { page: :mark(0, 0), .. })
  expect after("mmwtya").mode is :reviewing(Browser { page: :mark(1, 0), .. })
  expect after("mmwtyad").mode is :reviewing(Browser { page: :summary, .. })
  expect after("gyadws").mode is :reviewing(Browser { page: :summary, .. })
  expect after("wn").walk.seed == 1 and after("wgyn") == App(2)
}

test "a walk's seed and letters give the same walk again" (
  seed: u64,
  route: Route,
  keys: List<Key>,
) {
  var app = App(seed, route)
  for key in keys { app.press(key) }
  expect replay(app.walk.seed, app.letters, route) == app
}

// A change to the mountains or the drift breaks this, and with it every walk that anyone has kept.
test "a recorded walk still goes exactly where it went" {
  track = replay(2027, "aawwwwwwwwmWmDwwwwgy").walk.true_track() else panic("she gave up")
  expect [track[0], track[8], track[12]].map(place => (place.east, place.north))
    == [(860, 120), (779, 344), (889, 375)]
}

const even_slope = hills.mountain_of(hills.plane(10, 20))

// Its summit is the north-east corner, and the hut is just off the way down from there.
const even_slope_with_hut = mountain.Mountain {
  ..even_slope,
  foot: Place { east: 1420, north: 710 },
}

// An even slope looks the same everywhere. So if two walkers on it drift apart, out of sight of the
// fence, any difference between their screens but the seed tells them where they are.
fn expect_nothing_given_away(keys: [Key], route: Route = :ascent) {
  hill = if route is :ascent { even_slope } else { even_slope_with_hut }
  var one = App { walk: Walk(1, hill, route) }, other = App { walk: Walk(2, hill, route) }

  // A descent starts in a corner, so it has further to go to be clear of the fence.
  away = if route is :ascent { "" } else { "sdddd" + legs(2) }
  for key in keys_of(away + "wwwwwwwwmWWm".repeat(2)) {
    one.press(key)
    other.press(key)
  }

  expect whereabouts(one.walk).distance_to(whereabouts(other.walk)) > 60
  for key in keys {
    one.press(key)
    other.press(key)
    if one.walk.is_over or other.walk.is_over { return }
    (hers, theirs) = (screens.of(one), screens.of(other))
    expect hers.line(0).replace("seed 1", "seed 2") == theirs.line(0)
    expect hers.rows[1..] == theirs.rows[1..]
  }
}

test "no page gives away where she is, zoomed or not" {
  letters = each("", "z") + "DwwwtxgxmdwxwwwwwwmDDmw"
  expect_nothing_given_away(keys_of(letters), each(Route.all))
}

test "no keys give away where she is" (keys: [Key; 16]) {
  set_time_limit(120s)
  expect_nothing_given_away(keys)
}

test "no keys give away where she is on a descent, though one walker is nearer to the hut" (
  keys: [Key; 16],
) {
  set_time_limit(120s)
  expect_nothing_given_away(keys, :descent)
}
