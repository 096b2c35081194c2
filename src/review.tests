import ./compass { Bearing, Point, bearing_between }
import ./geometry { Node, Side, Spot }
import ./hills
import ./mountain
import ./walks { whereabouts }

fn finished(take walk: Walk) -> Review {
  walk.give_up()
  of(walk) else panic("the walk is over")
}

// A beginner who goes uphill until there's no more uphill in sight, and calls that the top.
fn climb_blindly(seed: u64) -> Review {
  var walk = Walk(seed, mountain.invent(seed))
  for _ in 0..120 {
    sighting = walk.notebook.entries[walk.notebook.steps()].sighting
    if sighting.shape() is :top { break }
    if walk.notebook.is_mark_due() { walk.mark(walk.notebook.start) }
    way = Point.all.max_by(point => sighting.reading.rise_to(point))
      else panic("there are eight points")
    _ = walk.step(45 * Int(way))
  }

  walk.claim_top()
  finished(walk)
}

test "there's no review while she's still walking" {
  expect of(Walk(1, hills.mountain_of(hills.cone()))) is none
}

test "blind climbs end on a false top, and the review can say what gave it away" {
  set_time_limit(120s)
  for seed in 0..40 {
    verdict = climb_blindly(u64(seed)).verdicts.last() else panic("she claimed the top")
    expect not verdict.is_right() and not verdict.clues.is_empty()
  }
}

// She steers straight for the top that's nearest to the start, walks round and round a small square
// on it for this many more steps, and calls it the top. She keeps the figures hidden for the steps
// that `is_hidden` says.
fn call_false_top(seed: u64, more_steps: Int, is_hidden: fn(Int) -> Bool) -> Walk {
  var walk = Walk(seed, mountain.invent(seed))
  start = walk.notebook.start
  top = walk.mountain.lesser_tops.map(node => node.place()).min_by(at => start.distance_to(at))
    else panic("every mountain has a false top")

  for _ in 0..100 {
    if whereabouts(walk).distance_to(top) <= 20 { break }
    pace(edit walk, bearing_between(whereabouts(walk), top), is_hidden)
  }

  for step in 0..more_steps { pace(edit walk, 90 * (step / 2 % 4), is_hidden) }
  walk.claim_top()
  walk
}

fn pace(edit walk: Walk, heading: Bearing, is_hidden: fn(Int) -> Bool) {
  if walk.notebook.is_mark_due() { walk.mark(whereabouts(walk)) }
  if not walk.are_figures_hidden and is_hidden(walk.notebook.steps() + 1) { walk.toggle_figures() }
  result = walk.step(heading)
  if walk.are_figures_hidden and not is_hidden(walk.notebook.steps()) { walk.toggle_figures() }

  // A top can stand by the fence, which refuses a step that would have ended past it.
  if result is :fence {
    expect Side.all.any(side => whereabouts(walk).metres_to(side) < 36)
  } else {
    expect result == :taken
  }
}

// A slow model of which pairs may be cited against her call, from the heights and the true track.
// There's more than one only if they tie, or if the call puts their step beyond the fence.
fn fair_pairs(walk: Walk, track: [Place], is_hidden: fn(Int) -> Bool) -> List<Clue> {
  terrain = walk.mountain.terrain
  entries = walk.notebook.entries
  last = track.size - 1
  for since in 0..min(24, track.size) {
    step = last - since
    if is_hidden(step) { continue }

    summit = terrain.summit.place()
    spot = Spot {
      east: summit.east + entries[step].reckoned.east - entries[last].reckoned.east,
      north: summit.north + entries[step].reckoned.north - entries[last].reckoned.north,
    }

    reach = 40 + 6 * since
    var pairs = List<(Int, Clue)>()
    for point in Point.all {
      (ahead, behind) = figures(terrain, track[step].nearest_node(), point)
      fits = nodes_within(spot, reach).any(node => {
        (there_ahead, there_behind) = figures(terrain, node, point)
        (there_ahead - ahead).abs() <= 4 and (there_behind - behind).abs() <= 4
      })

      if fits { continue }
      by_the_map = spot.on_map().map(place => figures(terrain, place.nearest_node(), point).0)
      clue = Clue { step, sign: :rim(point, ahead, behind), objection: :not_on_map(spot, reach) }
      pairs.push((by_the_map.map(rise => (rise - ahead).abs()) else 0, clue))
    }

    if pairs.map(pair => pair.0).max() is some(widest) {
      return pairs.filter(pair => pair.0 == widest).map(pair => pair.1)
    }
  }

  []
}

fn figures(terrain: Terrain, node: Node, point: Point) -> (Int, Int) {
  feet = terrain.node_height(node.column, node.row)
  ahead = terrain.node_height(node.column + point.across, node.row + point.up)
  behind = terrain.node_height(node.column - point.across, node.row - point.up)
  ((ahead - feet + 50).floor_div(100), (behind - feet + 50).floor_div(100))
}

fn nodes_within(spot: Spot, reach: Int) -> List<Node> {
  var nodes = List<Node>()
  for column in (spot.east - reach + 10).floor_div(20)..=(spot.east + reach + 10).floor_div(20) {
    for row in (spot.north - reach + 10).floor_div(20)..=(spot.north + reach + 10).floor_div(20) {
      if 0 <= column <= 100 and 0 <= row <= 80 { nodes.push(Node { column, row }) }
    }
  }

  nodes
}

type Lingering = Int where 0 <= it <= 30

test "on any false top, a call of the top gets the one pair of figures that the model gives" (
  seed: u16,
  more_steps: Lingering,
) {
  set_time_limit(120s)
  expect_fair_pair(seed, more_steps, _ => false)
}

test "with some steps' figures hidden, a call of the top gets the pair that the model gives" (
  seed: u16,
  more_steps: Lingering,
  hidden: [Bool; 12],
) {
  set_time_limit(120s)
  expect_fair_pair(seed, more_steps, step => step > 0 and hidden[step % hidden.size])
}

test "with the figures hidden all the way, a call of the top gets the pair that the model gives" {
  expect_fair_pair(u64(each(1..=8)), each(0, 20), step => step > 0)
}

test "on a top beside the fence, a call of the top gets the pair that the model gives" {
  expect_fair_pair(each(22, 275), 8, _ => false)
}

fn expect_fair_pair(seed: u64, more_steps: Int, is_hidden: fn(Int) -> Bool) {
  walk = call_false_top(seed, more_steps, is_hidden)
  review = finished(walk)
  verdict = review.verdicts.last() else panic("she claimed the top")
  clues = verdict.clues
  cited = clues.filter(clue => clue.sign is :rim(_, _, _) and clue.objection is :not_on_map(_, _))
  fair = fair_pairs(walk, review.track, is_hidden)
  expect cited.size == min(fair.size, 1)
  expect cited.all(clue => fair.has(clue) and clues.last() == clue)

  // With no clue, she's told of the step that the model gives when nothing is hidden.
  expect verdict.hidden_giveaway
    == if clues.is_empty() {
      fair_pairs(walk, review.track, _ => false).first()?.step
    } else {
      none
    }
}

const hill = mountain.invent(5)

test "a mark within 40 m of the truth is right, and has no clues" (
  seed: u8,
  headings: [Bearing; 24],
  aside: Bearing,
) {
  var walk = Walk(seed, hill)
  for heading in headings {
    _ = walk.step(heading)
    here = whereabouts(walk)
    angle = F64(aside).to_radians()
    guess = geometry.place_at(
      here.east + rounded(39.0 * angle.sin()),
      here.north + rounded(39.0 * angle.cos()),
    )
    walk.mark(guess else here)
  }

  expect finished(walk).verdicts.all(verdict => verdict.is_right() and verdict.clues.is_empty())
}

test "a mark is right just when the distance that's printed is 40 m or less" {
  here = Place { east: 500, north: 500 }
  for east in 450..=550 {
    for north in 450..=550 {
      expect is_close(here, Place { east, north })
        == (here.distance_to(Place { east, north }) <= 40)
    }
  }
}

test "the believed track bends to meet each mark, and goes on by reckoning after the last" {
  var walk = Walk(1, hills.mountain_of(hills.cone()))
  for heading in [0, 90] { _ = walk.step(heading) }
  walk.mark(Place { east: 1050, north: 410 })
  walk.mark(Place { east: 1100, north: 500 })
  _ = walk.step(180)
  expect believed_track(walk.notebook).map(spot => (spot.east, spot.north))
    == [(1000, 400), (1010, 420), (1050, 410), (1100, 500), (1100, 470)]
}
