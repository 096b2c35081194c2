import ./compass { Bearing, Point }
import ./hills
import ./mountain

fn finished(take walk: Walk) -> Review {
  walk.give_up()
  of(walk) else panic("the walk is over")
}

// Where she really is, which a test can learn by ending a copy of the walk.
fn truth(walk: Walk) -> Place { finished(walk).track[walk.notebook.steps()] }

// A beginner who goes uphill until there's no more uphill in sight, and calls that the top.
fn climb_blindly(seed: u64) -> Review {
  var walk = Walk(seed, mountain.invent(seed))
  for _ in 0..120 {
    sighting = walk.notebook.entries[walk.notebook.steps()].sighting
    if sighting.shape() is :top { break }
    if walk.notebook.is_mark_due() { walk.mark(walk.notebook.start) }
    way = Point.all.max_by(point => sighting.reading.rise_to(point))
      else panic("there are eight points")
    _ = walk.step(45 * Int(way))
  }

  walk.claim_top()
  finished(walk)
}

test "there's no review while she's still walking" {
  expect of(Walk(1, hills.mountain_of(hills.cone()))) is none
}

test "blind climbs end on a false top, and the review can nearly always say what gave it away" {
  set_time_limit(120s)
  var unwarned = List<Int>()
  for seed in 0..40 {
    verdict = climb_blindly(u64(seed)).verdicts.last() else panic("she claimed the top")
    expect not verdict.is_right()
    if verdict.clues.is_empty() { unwarned.push(seed) }
  }

  // That false top falls 6 to 12 m on every side, much as its summit does, so it's no fair clue.
  expect unwarned == [3]
}

const hill = mountain.invent(5)

test "a mark within 40 m of the truth is right, and has no clues" (
  seed: u8,
  headings: [Bearing; 24],
  aside: Bearing,
) {
  var walk = Walk(seed, hill)
  for heading in headings {
    _ = walk.step(heading)
    here = truth(walk)
    angle = F64(aside).to_radians()
    guess = geometry.place_at(
      here.east + rounded(39.0 * angle.sin()),
      here.north + rounded(39.0 * angle.cos()),
    )
    walk.mark(guess else here)
  }

  expect finished(walk).verdicts.all(verdict => verdict.is_right() and verdict.clues.is_empty())
}

test "a mark is right just when the distance that's printed is 40 m or less" {
  here = Place { east: 500, north: 500 }
  for east in 450..=550 {
    for north in 450..=550 {
      expect is_close(here, Place { east, north })
        == (here.distance_to(Place { east, north }) <= 40)
    }
  }
}

test "the believed track bends to meet each mark, and goes on by reckoning after the last" {
  var walk = Walk(1, hills.mountain_of(hills.cone()))
  for heading in [0, 90] { _ = walk.step(heading) }
  walk.mark(Place { east: 1050, north: 410 })
  walk.mark(Place { east: 1100, north: 500 })
  _ = walk.step(180)
  expect believed_track(walk.notebook)
    == [(1000, 400), (1010, 420), (1050, 410), (1100, 500), (1100, 470)]
}
