// The walk as it really goes. The true track is private to this module until the walk is over.
import random
import ./compass { Bearing }
import ./geometry { Node, Place, place_at, rounded }
import ./ground { Slope, is_in_mist, is_view_from, look, top_is_not_overlooked }
import ./mountain { Mountain }
import ./notebook { Entry, Mark, Notebook, Reckoning, max_drift, stride }
import ./route { Halt, Route }
import ./terrain { Terrain }

pub type Walk {
  pub readonly seed: u64,
  pub readonly mountain: Frozen<Mountain>,
  pub readonly route: Route,
  pub readonly notebook: Notebook,
  pub readonly is_over: Bool = false,
  // This is none unless her last step ended the walk.
  pub readonly halt: Halt? = none,
  pub readonly are_figures_hidden: Bool = false,
  track: List<Place>,
}
  claim is_record_of(@mountain.terrain, @notebook.entries, @track)

  // She sets out from the S on the map, or on a descent from the summit.
  claim @track[0] == @notebook.start
    and @notebook.start
      == if @route is :ascent { @mountain.foot } else { @mountain.terrain.summit.place() }

  // The review says "nothing rises from a summit" of such a mark, so it has to be on the summit.
  claim every mark in @notebook.marks {
    if mark.is_top { mark.place == @mountain.terrain.summit.place() }
  }

  // She never goes further than a leg without marking the map.
  claim @notebook.steps_since_mark() <= 8

  // No step outruns the mist, which reaches three nodes.
  claim every step in 1..@track.size { is_within_two_nodes(@track[step - 1], @track[step]) }

  // The first step that ends on a crag or by the hut is her last, and no other step halts her.
  claim every step in 1..@track.size {
    halt_due(@route, @mountain.foot, @notebook.entries[step], @track[step])
      == if step == @track.size - 1 { @halt } else { none }
  }

  claim if @halt is not none { @is_over and @track.size > 1 }

  // The review cites the notebook, so what she was shown and what she marked are never rewritten.
  claim every method { goes_on_from((old self).notebook, @notebook) }

  // A step's figures count as shown just when they've been showing while she stood there.
  claim @are_figures_hidden or @notebook.entries[@notebook.steps()].were_figures_shown
  claim every method {
    every at, entry in @notebook.entries {
      entry.were_figures_shown
        == ((at <= (old self).notebook.steps()
            and (old self).notebook.entries[at].were_figures_shown)
          or (at == @notebook.steps() and not @are_figures_hidden))
    }
  }

  // Once she can learn where she is, she can't walk or mark any more.
  claim every method {
    if (old self).is_over { identical(self, old self) }
  }

pub spec fn is_within_two_nodes(from: Place, to: Place) -> Bool {
  -2 <= to.nearest_node().column - from.nearest_node().column <= 2
    and -2 <= to.nearest_node().row - from.nearest_node().row <= 2
}

// A distance rounds to 60 m or less if its square is at most 60 × 61.
spec fn halt_due(route: Route, hut: Place, entry: Entry, place: Place) -> Halt? {
  if route is :ascent { return none }
  if entry.sighting.reading.slope.degrees >= 23 { return :cragfast }
  if place.squared_distance_to(hut) <= 60 * 61 { :down_safely } else { none }
}

// Entries and marks are only added, though an entry's figures may be shown later. A new mark is for
// the step that she has reached, and says whether she had been shown its figures by then.
spec fn goes_on_from(before: Notebook, after: Notebook) -> Bool {
  after.start == before.start
    and before.entries.size <= after.entries.size
    and every at, entry in before.entries {
      after.entries[at]
        == Entry { ..entry, were_figures_shown: after.entries[at].were_figures_shown }
    }
    and before.marks.size <= after.marks.size
    and every at, mark in after.marks {
      if at < before.marks.size {
        mark == before.marks[at]
      } else {
        mark.step == before.steps()
          and mark.were_figures_shown == before.entries[mark.step].were_figures_shown
      }
    }
}

// Each entry has the whole view from where she really was, and between any two entries she drifted
// from her reckoning by no more than 6 m a step.
pub spec fn is_record_of(terrain: Terrain, entries: [Entry], track: [Place]) -> Bool {
  entries.size == track.size
    and every at in 0..track.size {
      is_view_from(terrain, track[at].nearest_node(), entries[at].sighting)
    }
    and every later in 0..track.size {
      every earlier in 0..later {
        is_within(
          east_error(entries[later], track[later]) - east_error(entries[earlier], track[earlier]),
          later - earlier,
        )
          and is_within(
            north_error(entries[later], track[later])
              - north_error(entries[earlier], track[earlier]),
            later - earlier,
          )
      }
    }
}

spec fn east_error(entry: Entry, place: Place) -> Int { place.east - entry.reckoned.east }
spec fn north_error(entry: Entry, place: Place) -> Int { place.north - entry.reckoned.north }

spec fn is_within(error: Int, steps: Int) -> Bool { -6 * steps <= error <= 6 * steps }

// The harm that must never happen, in terms of the mountain itself: a notebook that says "top" of
// a step at which the map has ground nearby that's more than 3 m up, to the nearest metre.
pub proof fn no_top_below_higher_ground(walk: Walk, step: Size, nearby: Node) {
  require step < walk.notebook.entries.size

  spec terrain = walk.mountain.terrain
  spec feet = walk.track[step].nearest_node()
  spec sighting = walk.notebook.entries[step].sighting

  require is_in_mist(nearby.column - feet.column, nearby.row - feet.row)

  claim if sighting.shape() is :top {
    terrain.height_at(nearby.place()) - terrain.height_at(feet.place()) < 350
  }

  top_is_not_overlooked(terrain, feet, sighting, nearby.column - feet.column, nearby.row - feet.row)
}

// The opposite harm: standing on the summit, with a notebook that doesn't say so.
pub proof fn summit_keeps_its_name(walk: Walk, step: Size) {
  require step < walk.notebook.entries.size

  spec terrain = walk.mountain.terrain
  spec sighting = walk.notebook.entries[step].sighting

  require walk.track[step].nearest_node() == terrain.summit
  require ground.is_clear_of_fence(terrain.summit)  // `mountain.invent` claims this.

  claim if ground.read(terrain, terrain.summit) returns _ {
    (sighting.shape() is :top) == (sighting.reading.rim.count(rise => rise < 0) >= 6)
  }

  ground.summit_is_a_top(terrain, sighting)
}

pub type StepResult = taken | mark_due | fence | walk_over

pub fn Walk.new(seed: u64, take mountain: Mountain, route: Route = :ascent) -> Walk {
  claim not result.are_figures_hidden

  start = route.start(mountain)
  sighting = Frozen.of(look(mountain.terrain, start.nearest_node()))
  entry = Entry { heading: none, reckoned: Reckoning {}, sighting, were_figures_shown: true }
  Walk {
    seed,
    mountain: Frozen.of(mountain),
    route,
    notebook: Notebook { start, entries: [entry] },
    track: [start],
  }
}

pub fn Walk.true_track(self) -> [Place]? {
  claim (result is not none) == @is_over
  claim if result is some(places) { places == @track }
  claim if result is some(places) { is_record_of(@mountain.terrain, @notebook.entries, places) }

  if @is_over { @track[..] } else { none }
}

// How far east or north she means a step to go.
type Aim = Int where -stride <= it <= stride

pub fn Walk.step(edit self, heading: Bearing) -> StepResult uses nothing {
  // A step that's taken gets one entry, and one that's refused changes nothing.
  claim if result is :taken {
    @notebook.steps() == (old @notebook).steps() + 1
  } else {
    identical(self, old self)
  }

  // It ends the walk only by halting her, and never adds a mark.
  claim if result is :taken {
    @is_over == (@halt is not none) and @notebook.marks == old @notebook.marks
  }

  if @is_over { return :walk_over }
  if @notebook.is_mark_due() { return :mark_due }

  steps = @notebook.steps()
  from = @track[steps]
  last = @notebook.entries[steps]
  meant_east: Aim = rounded(F64(stride) * F64(heading).to_radians().sin())
  meant_north: Aim = rounded(F64(stride) * F64(heading).to_radians().cos())
  (off_east, off_north) = drift(@seed, steps, heading, last.sighting.reading.slope)
  to = place_at(from.east + meant_east + off_east, from.north + meant_north + off_north)
    else return :fence

  entry = Entry {
    heading,
    reckoned: Reckoning {
      east: last.reckoned.east + meant_east,
      north: last.reckoned.north + meant_north,
    },
    sighting: Frozen.of(look(@mountain.terrain, to.nearest_node())),
    were_figures_shown: not @are_figures_hidden,
  }

  @halt = @route.halt_at(@mountain, to, entry.sighting.reading.slope)
  @is_over = @halt is not none
  @notebook.entries.push(entry)
  @track.push(to)
  proof record_goes_on(
    @mountain.terrain,
    (old @notebook).entries,
    old @track,
    @notebook.entries,
    @track,
  )
  :taken
}

// It's still a record after one more step, if that has its view and drifts by no more than 6 m.
proof fn record_goes_on(
  terrain: Terrain,
  old_entries: [Entry],
  old_track: [Place],
  entries: [Entry],
  track: [Place],
) {
  spec new = old_track.size

  require is_record_of(terrain, old_entries, old_track), new > 0
  require entries.size == new + 1, track.size == new + 1
  require every at in 0..new {
    identical(entries[at], old_entries[at]) and track[at] == old_track[at]
  }

  require is_view_from(terrain, track[new].nearest_node(), entries[new].sighting)
  require is_within(
    east_error(entries[new], track[new]) - east_error(entries[new - 1], track[new - 1]),
    1,
  )
  require is_within(
    north_error(entries[new], track[new]) - north_error(entries[new - 1], track[new - 1]),
    1,
  )

  claim is_record_of(terrain, entries, track)
}

type Drift = Int where -max_drift <= it <= max_drift

// Returns how far east and north of her aim a step ends. She veers to the same side all through a
// walk, stumbles a little, and slips downhill, which also makes her steps shorter on a climb.
fn drift(seed: u64, step: Size, heading: Bearing, slope: Slope) -> (Drift, Drift) {
  // Stream 0 made the mountain.
  var habits = random.stream(seed, 1), stumbles = random.stream(seed, step + 2)
  side = if habits.chance(0.5) { 1.0 } else { -1.0 }
  right = side * (1.5 + 2.0 * habits.float()) + 1.2 * stumbles.normal()
  ahead = 1.2 * stumbles.normal()

  facing = F64(heading).to_radians()
  var east = ahead * facing.sin() + right * facing.cos()
  var north = ahead * facing.cos() - right * facing.sin()
  if slope.falls is some(downhill) {
    slip = 0.04 * F64(slope.degrees)
    east += slip * F64(downhill.across)
    north += slip * F64(downhill.up)
  }

  // The review relies on this cap, so that it never blames her for a freak step.
  (rounded(east).clamp(-max_drift, max_drift), rounded(north).clamp(-max_drift, max_drift))
}

// It's the same walk, and she has gone no further and made no more marks.
pub spec fn is_same_but_for_figures(before: Walk, after: Walk) -> Bool {
  after.seed == before.seed
    and after.route == before.route
    and identical(after.mountain, before.mountain)
    and after.is_over == before.is_over
    and after.track == before.track
    and after.notebook.marks == before.notebook.marks
}

pub fn Walk.toggle_figures(edit self) {
  claim is_same_but_for_figures(old self, self)
  claim if not @is_over { @are_figures_hidden != old @are_figures_hidden }

  if @is_over { return }
  @are_figures_hidden = not @are_figures_hidden
  if not @are_figures_hidden {
    @notebook.entries[@notebook.steps()].were_figures_shown = true
  }
}

pub fn Walk.mark(edit self, place: Place) {
  // The mark that's judged is the one that she made.
  claim if not old @is_over {
    @notebook.marks
      == old @notebook.marks + [
        Mark {
          step: @notebook.steps(),
          place,
          is_top: false,
          were_figures_shown: @notebook.entries[@notebook.steps()].were_figures_shown,
        },
      ]
  }

  if not @is_over { @notebook.marks.push(@notebook.mark_now(place)) }
}

// Saying that this is the top is a last mark, on the summit.
pub fn Walk.claim_top(edit self) {
  claim if not old @is_over { @is_over and @notebook.last_mark().is_top }

  if @is_over { return }
  summit = @mountain.terrain.summit.place()
  @notebook.marks.push(Mark { ..@notebook.mark_now(summit), is_top: true })
  @is_over = true
}

pub fn Walk.give_up(edit self) { @is_over = true }
