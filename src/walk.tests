import ./hills

fn walk_on(terrain: Terrain, seed: u64 = 1) -> Walk { Walk(seed, hills.mountain_of(terrain)) }

// Takes some steps, and marks the start whenever a mark is due.
fn Walk.march(edit self, heading: Bearing, steps: Int) {
  for _ in 0..steps {
    if @notebook.is_mark_due() { @mark(@notebook.start) }
    expect @step(heading) == :taken
  }
}

test "steps go about 30 m on the heading, but not exactly" {
  var walk = walk_on(hills.plane(0, 0), u64(each(0..20)))
  walk.march(90, 24)
  expect walk.notebook.entries[24].reckoned == Reckoning { east: 720, north: 0 }
  expect 15 <= walk.track[24].distance_to(Place { east: 1720, north: 400 }) <= 130
}

test "steps are shorter on a climb, and slip down a slope that's crossed" {
  var level = walk_on(hills.plane(0, 0)), sloping = walk_on(hills.plane(20, 35))
  level.march(0, 16)
  sloping.march(0, 16)
  expect sloping.track[16].north < level.track[16].north
  expect sloping.track[16].east < level.track[16].east
}

test "the ninth step has to wait for a mark" {
  var walk = walk_on(hills.cone())
  walk.march(0, 8)
  expect walk.step(0) == :mark_due and walk.notebook.steps() == 8
  walk.mark(Place { east: 0, north: 0 })
  expect walk.step(0) == :taken
}

test "the fence stops a step, and she can turn away from it" {
  var walk = walk_on(hills.plane(0, 0))
  walk.march(180, 13)
  expect walk.step(180) == :fence and walk.notebook.steps() == 13
  expect walk.notebook.entries[13].sighting.patches.any(patch => patch.is_past_fence)
  expect walk.step(0) == :taken
}

test "the track is given out only at the end, and nothing changes after that" {
  var walk = walk_on(hills.cone())
  walk.march(0, 2)
  expect walk.true_track() is none
  walk.claim_top()
  expect walk.true_track()?.size == 3

  walk.mark(walk.notebook.start)
  walk.claim_top()
  expect walk.step(0) == :walk_over
  expect walk.notebook.marks == [
    Mark {
      step: 2,
      place: Place { east: 1000, north: 800 },
      is_top: true,
      were_figures_shown: true,
    },
  ]
}

test "on the way up, neither steep ground nor being near the S ends the walk" {
  var walk = walk_on(hills.plane(0, 60))
  walk.march(0, 4)
  expect walk.halt is none and not walk.is_over
}

test "only where a step ends counts, so a descent can start on a crag" {
  var walk = Walk(1, hills.mountain_of(hills.plane(0, 50)), :descent)
  expect not walk.is_over
  walk.march(135, 1)
  expect walk.halt == :cragfast and walk.step(45) == :walk_over
}

test "on every heading her first step leaves the summit's grid point, so the @ hides no crag" {
  start = Walk(u64(each(0..5)), hills.mountain_of(hills.cone()), :descent)
  for heading in 0..360 {
    var walk = copy start
    walk.march(heading, 1)
    expect walk.track[1].nearest_node() != walk.mountain.terrain.summit
  }
}

test "where she marks has no effect on where she goes" (guess: Place) {
  var one = walk_on(hills.cone()), other = walk_on(hills.cone())
  other.mark(guess)
  one.march(40, 5)
  other.march(40, 5)
  expect one.track == other.track
}

test "on every heading, a step is reckoned as 30 m that way, and ends within 9 m of that" {
  start = walk_on(hills.plane(20, 35))
  for heading in 0..360 {
    var walk = copy start
    walk.march(heading, 1)
    Reckoning { east, north } = walk.notebook.entries[1].reckoned
    turn = rounded(F64(east).atan2(F64(north)).to_degrees()) - heading
    expect turn.floor_mod(360) is 359 | 0 | 1 and (F64(east).hypot(F64(north)) - 30.0).abs() < 0.71
    expect walk.track[1].distance_to(Place { east: 1000 + east, north: 400 + north }) <= 9
  }
}

test "she veers to one side all through a walk, and the seed decides which" {
  level = hills.plane(0, 0)
  var sides = Set<Int>()
  for seed in 0..20 {
    var walk = walk_on(level, u64(seed))
    walk.march(0, 12)
    walk.march(90, 12)
    right_going_north = walk.track[12].east - walk.track[0].east
    right_going_east = walk.track[12].north - walk.track[24].north
    expect right_going_north.sign() == right_going_east.sign()
    sides.add(right_going_north.sign())
  }

  expect sides == Set.of([-1, 1])
}

test "a step's figures count as shown if they were showing at any time while she stood there" {
  var walk = walk_on(hills.cone())
  walk.toggle_figures()
  walk.march(0, 2)
  walk.toggle_figures()
  walk.toggle_figures()
  walk.march(0, 2)
  walk.toggle_figures()
  walk.march(0, 1)
  expect walk.notebook.entries.map(entry => entry.were_figures_shown)
    == [true, false, true, false, true, true]
}

test "a mark keeps whether she had been shown its step's figures when she made it" {
  var walk = walk_on(hills.cone())
  walk.toggle_figures()
  walk.march(0, 1)
  for _ in 0..3 {
    walk.mark(walk.notebook.start)
    walk.toggle_figures()
  }

  expect walk.notebook.marks.map(mark => mark.were_figures_shown) == [false, true, true]
}

test "the figures can't be shown once the walk is over" {
  var walk = walk_on(hills.cone())
  walk.toggle_figures()
  walk.march(0, 1)
  walk.claim_top()
  ended = copy walk
  walk.toggle_figures()
  expect walk == ended and not walk.notebook.last_mark().were_figures_shown
}
