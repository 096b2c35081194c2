// Finds the things that a walker saw which can't be squared with a mark that she made.
//
// This module isn't given her true track. It has only what she had: the map and her notebook. The
// spec functions that its claims use are in clue_specs.stet.
part clue_specs

import ./compass { Point }
import ./geometry { Node, Side, Spot, last_column, last_row, spacing }
import ./ground { Reading, Rise, Slope, read }
import ./notebook { Entry, Mark, max_drift, steps_per_leg }
import ./terrain { Terrain }

// A mark counts as right if it's within this many metres.
pub const tolerance = 40

// Nobody can read a map more finely than this, so smaller differences are never held against her.
const degrees_margin = 4
const rise_margin = 4

// A call of the top answers for the figures of this many steps, counting its own. By the time that
// she's on a false top, the ground that gave it away is often behind her.
const steps_of_approach = 24

// One thing that the screen told her. `rim` has the figures on two opposite sides of the mist,
// since it takes both to tell a long shoulder from a pointed summit.
pub type Sign = slope(Slope) | rim(toward: Point, ahead: Rise, behind: Rise) | fence(Side)

pub type Objection =
  // Her mark puts that step at `spot`, and the map has no such ground within `reach` metres.
  | not_on_map(spot: Spot, reach: Int)
  // She said that she was on the summit, with higher ground in sight.
  | above_the_top
  // She said that she was on the summit, where her notebook had another name for the ground.
  | not_named_top

pub data Clue { step: Size, sign: Sign, objection: Objection }

// Returns the slopes in the order that she met them, then the fence, and last a pair of figures.
pub fn against(terrain: Terrain, entries: [Entry], mark: Mark) -> List<Clue> {
  require mark.step < entries.size
  claim every clue in result {
    was_shown(entries, mark, clue) and is_fair(terrain, entries, mark, clue)
  }

  // The opposite harm: keeping quiet about a slope that should have warned her.
  claim cites_slopes_before(terrain, entries, mark, result, mark.step + 1)

  // Or about a fence, or the figures round the mist.
  claim cites_fences(entries, mark, result)
  claim cites_figures(terrain, entries, mark, result)

  var clues = List<Clue>()
  for step in max(mark.step + 1 - steps_per_leg, 0)..mark.step + 1 {
    sign: Sign = :slope(entries[step].sighting.reading.slope)
    if weigh(terrain, entries, mark, step, sign) is some(clue) { clues.push(clue) }
  }

  seen = entries[mark.step].sighting.reading
  for side in Side.all {
    if not seen.has_fence(side) { continue }
    if weigh(terrain, entries, mark, mark.step, :fence(side)) is some(clue) { clues.push(clue) }
  }

  if latest_shown_pair(terrain, entries, mark) is some(clue) { clues.push(clue) }
  clues
}

// Returns the latest step whose figures rule the mark out, but were hidden from her.
pub fn hidden_giveaway(terrain: Terrain, entries: [Entry], mark: Mark) -> Size? {
  require mark.step < entries.size
  claim is_hidden_giveaway(terrain, entries, mark, result)

  for step in reverse first_figures_step(mark)..mark.step + 1 {
    if were_figures_shown(entries, mark, step) { continue }
    if plainest_pair(terrain, entries, mark, step) is not none { return step }
  }

  none
}

// Returns the highest figure, if she had been shown it above her and still called this the top.
pub fn higher_ground(entries: [Entry], mark: Mark) -> Clue? {
  require mark.step < entries.size
  claim if result is some(clue) {
    was_shown(entries, mark, clue)
      and mark.is_top
      and clue.step == mark.step
      and clue.sign is :rim(_, rise, _)
      and rise > 0
  }

  claim (result is not none)
    == (mark.is_top
      and mark.were_figures_shown
      and any point: Point { entries[mark.step].sighting.reading.rise_to(point) > 0 })

  if not mark.were_figures_shown { return none }

  seen = entries[mark.step].sighting.reading
  highest = try Point.all.max_by(point => seen.rise_to(point))
  if not mark.is_top or seen.rise_to(highest) <= 0 { return none }
  Clue { step: mark.step, sign: rim_sign(seen, highest), objection: :above_the_top }
}

// Returns the notebook's line for her step, if she called this the top and the notebook didn't.
pub fn other_landform(entries: [Entry], mark: Mark) -> Clue? {
  require mark.step < entries.size

  sighting = entries[mark.step].sighting
  if not mark.is_top or sighting.shape() is :top { return none }
  Clue { step: mark.step, sign: :slope(sighting.reading.slope), objection: :not_named_top }
}

// The figures round the mist mostly tell one story, so only one pair is cited.
fn latest_shown_pair(terrain: Terrain, entries: [Entry], mark: Mark) -> Clue? {
  require mark.step < entries.size
  claim if result is some(clue) {
    clue.sign is :rim(_, _, _)
      and is_fair(terrain, entries, mark, clue)
      and was_shown(entries, mark, clue)
  }

  claim every step in figures_start(mark)..mark.step + 1 {
    if had_figures(entries, mark, step) and has_telling_figures(terrain, entries, mark, step) {
      result is some(clue) and clue.step >= step
    }
  }

  for step in reverse first_figures_step(mark)..mark.step + 1 {
    if not were_figures_shown(entries, mark, step) { continue }
    if plainest_pair(terrain, entries, mark, step) is some(clue) { return clue }
  }

  none
}

// The earliest step whose figures count against a mark.
fn first_figures_step(mark: Mark) -> Size {
  steps = if mark.is_top { steps_of_approach } else { 1 }
  max(mark.step + 1 - steps, 0)
}

// At the mark's own step, she may have shown the figures only after she made it.
fn were_figures_shown(entries: [Entry], mark: Mark, step: Size) -> Bool {
  if step == mark.step { mark.were_figures_shown } else { entries[step].were_figures_shown }
}

// Of one step's pairs that rule the mark out, returns the one whose first figure differs most from
// the map's. Beyond the fence there's no map to compare with, so any will do.
fn plainest_pair(terrain: Terrain, entries: [Entry], mark: Mark, step: Size) -> Clue? {
  require step <= mark.step < entries.size
  claim (result is not none) == has_telling_figures(terrain, entries, mark, step)
  claim if result is some(clue) {
    clue.step == step
      and is_fair(terrain, entries, mark, clue)
      and clue.sign is :rim(point, _, _)
      and clue.sign == rim_sign(entries[step].sighting.reading, point)
  }

  seen = entries[step].sighting.reading
  place = mark.reckon(entries, step).on_map()
  expected = if place is some(there) { read(terrain, there.nearest_node()) } else { seen }
  for point in Point.all.sorted_by(way => -(seen.rise_to(way) - expected.rise_to(way)).abs()) {
    if weigh(terrain, entries, mark, step, rim_sign(seen, point)) is some(clue) { return clue }
  }

  none
}

fn rim_sign(reading: Reading, toward: Point) -> Sign {
  :rim(toward, reading.rise_to(toward), reading.rise_to(toward.turned(4)))
}

// Returns a clue if the map has nothing like this sign near where the mark puts its step.
fn weigh(terrain: Terrain, entries: [Entry], mark: Mark, step: Size, sign: Sign) -> Clue? {
  require step <= mark.step < entries.size
  claim (result is not none) == rules_out(terrain, entries, mark, step, sign)
  claim if result is some(clue) {
    clue.step == step and clue.sign == sign and is_fair(terrain, entries, mark, clue)
  }

  claim if sign is :fence(side) and step == mark.step and mark.place.metres_to(side) >= 100 {
    result is not none
  }

  spot = mark.reckon(entries, step)
  reach = tolerance + max_drift * (mark.step - step)
  if is_on_map_near(terrain, sign, spot, reach) { return none }
  Clue { step, sign, objection: :not_on_map(spot, reach) }
}

fn is_on_map_near(terrain: Terrain, sign: Sign, spot: Spot, reach: Size) -> Bool {
  claim result == not is_absent(terrain, sign, spot.east, spot.north, reach)

  (west, east) = lines_near(spot.east, reach, last_column)
  (south, north) = lines_near(spot.north, reach, last_row)
  for row in south..north {
    invariant every node: Node {
      if south <= node.row < row and west <= node.column < east {
        not could_pass_for(read(terrain, node), sign)
      }
    }

    for column in west..east {
      if could_pass_for(read(terrain, Node { column, row }), sign) { return true }
    }
  }

  false
}

// Returns the first line of nodes that's within reach, and the one after the last.
fn lines_near(metres: Int, reach: Int, last_line: Int) -> (Int, Int) {
  first = (metres - reach + spacing / 2).floor_div(spacing)
  last = (metres + reach + spacing / 2).floor_div(spacing)
  (max(first, 0), min(last, last_line) + 1)
}

pub fn could_pass_for(reading: Reading, sign: Sign) -> Bool {
  // A clue needs a plain difference: more than 4 m, more than 4°, or more than one compass point.
  claim result == match sign {
    :rim(point, ahead, behind) => every other: Point {
      (if other == point { -4 <= reading.rise_to(other) - ahead <= 4 })
        and if other.across == -point.across and other.up == -point.up {
          -4 <= reading.rise_to(other) - behind <= 4
        }
    }
    :slope(slope) => -4 <= reading.slope.degrees - slope.degrees <= 4
      and if slope.falls is some(seen) and reading.slope.falls is some(mapped) {
        seen == mapped or seen == mapped.turned(1) or seen == mapped.turned(-1)
      }
    :fence(side) => reading.has_fence(side)
  }

  match sign {
    :rim(point, ahead, behind) => {
      (reading.rise_to(point) - ahead).abs() <= rise_margin
        and (reading.rise_to(point.turned(4)) - behind).abs() <= rise_margin
    }
    :slope(slope) => {
      (reading.slope.degrees - slope.degrees).abs() <= degrees_margin
        and fall_alike(reading.slope, slope)
    }
    :fence(side) => reading.has_fence(side)
  }
}

// Slopes fall alike if they're no more than one point apart, or if either is too gentle to tell.
fn fall_alike(one: Slope, other: Slope) -> Bool {
  (some(way), some(other_way)) = (one.falls, other.falls) else return true
  (Int(way) - Int(other_way)).abs() is 0 | 1 | 7
}
