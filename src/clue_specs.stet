// The terms in which the claims about clues are written. None of this runs. It has its own numbers
// and its own sums, so that a slip in clues.stet can't change what's claimed as well.
part of clues

// What she was shown.

// Whether a sign was on the screen for its step, which is no later than her mark, and recent enough
// to count against it.
pub spec fn was_shown(entries: [Entry], mark: Mark, clue: Clue) -> Bool {
  clue.step <= mark.step < entries.size and match clue.sign {
    :slope(slope) =>
      mark.step - clue.step < 8 and slope == entries[clue.step].sighting.reading.slope
    :rim(point, ahead, behind) => clue.step >= figures_start(mark)
      and had_figures(entries, mark, clue.step)
      and ahead == entries[clue.step].sighting.reading.rise_to(point)
      and behind == entries[clue.step].sighting.reading.rise_to(point.turned(4))
    :fence(side) => clue.step == mark.step and entries[clue.step].sighting.reading.has_fence(side)
  }
}

// Whether a step's figures had been on the screen by the time that she made the mark.
spec fn had_figures(entries: [Entry], mark: Mark, step: Size) -> Bool {
  (step < mark.step and entries[step].were_figures_shown)
    or (step == mark.step and mark.were_figures_shown)
}

// The earliest step whose figures count against a mark. A call of the top answers for her last 24.
spec fn figures_start(mark: Mark) -> Int {
  if mark.is_top { max(mark.step - 23, 0) } else { mark.step }
}

// What rules a mark out.

// Whether the clue's objection allows for all the drift since its step, and is true of the map.
pub spec fn is_fair(terrain: Terrain, entries: [Entry], mark: Mark, clue: Clue) -> Bool {
  clue.objection is :not_on_map(place, reach)
    and place.east
      == mark.place.east - (entries[mark.step].reckoned.east - entries[clue.step].reckoned.east)
    and place.north
      == mark.place.north - (entries[mark.step].reckoned.north - entries[clue.step].reckoned.north)
    and reach == 40 + 6 * (mark.step - clue.step)
    and is_absent(terrain, clue.sign, place.east, place.north, reach)
}

spec fn rules_out(terrain: Terrain, entries: [Entry], mark: Mark, step: Size, sign: Sign) -> Bool {
  opaque
  east = mark.place.east - (entries[mark.step].reckoned.east - entries[step].reckoned.east)
  north = mark.place.north - (entries[mark.step].reckoned.north - entries[step].reckoned.north)
  is_absent(terrain, sign, east, north, 40 + 6 * (mark.step - step))
}

spec fn has_telling_figures(terrain: Terrain, entries: [Entry], mark: Mark, step: Size) -> Bool {
  any point: Point {
    seen = entries[step].sighting.reading
    sign: Sign = :rim(point, seen.rise_to(point), seen.rise_to(point.turned(4)))
    rules_out(terrain, entries, mark, step, sign)
  }
}

// The `returns` gives this a value on any terrain, which the proof of `review.of` needs.
pub spec fn is_absent(terrain: Terrain, sign: Sign, east: Int, north: Int, reach: Int) -> Bool {
  every node: Node {
    if is_near(node.column, east, reach) and is_near(node.row, north, reach) {
      if read(terrain, node) returns reading { not could_pass_for(reading, sign) }
    }
  }
}

// Whether this line of nodes is the nearest to some point that's within reach.
spec fn is_near(line: Int, metres: Int, reach: Int) -> Bool {
  metres - reach - spacing / 2 < line * spacing <= metres + reach + spacing / 2
}

// What the review mustn't keep quiet about.

// Whether each of the eight latest slopes that comes before `end`, and rules the mark out, is
// cited.
pub spec fn cites_slopes_before(
  terrain: Terrain,
  entries: [Entry],
  mark: Mark,
  clues: [Clue],
  end: Int,
) -> Bool {
  opaque
  every step in max(mark.step - 7, 0)..end {
    sign: Sign = :slope(entries[step].sighting.reading.slope)
    if rules_out(terrain, entries, mark, step, sign) {
      any clue in clues { clue.step == step and clue.sign == sign }
    }
  }
}

// Whether each side of the fence that she saw is cited, if her mark is 100 m or more from it.
pub spec fn cites_fences(entries: [Entry], mark: Mark, clues: [Clue]) -> Bool {
  every side: Side {
    is_seen = entries[mark.step].sighting.reading.has_fence(side)
    if is_seen and mark.place.metres_to(side) >= 100 {
      any clue in clues { clue.sign == :fence(side) }
    }
  }
}

// Whether, if she was shown two figures that face each other and rule the mark out, the last clue
// is such a pair, from that step or a later one.
pub spec fn cites_figures(terrain: Terrain, entries: [Entry], mark: Mark, clues: [Clue]) -> Bool {
  opaque
  every step in figures_start(mark)..mark.step + 1 {
    if had_figures(entries, mark, step) and has_telling_figures(terrain, entries, mark, step) {
      clues.last() is some(clue) and is_pair_off_map(clue) and clue.step >= step
    }
  }
}

spec fn is_pair_off_map(clue: Clue) -> Bool {
  clue.sign is :rim(_, _, _) and clue.objection is :not_on_map(_, _)
}

// Whether `found` is the latest step whose figures rule the mark out but were hidden, or is none
// because there's no such step.
pub spec fn is_hidden_giveaway(
  terrain: Terrain,
  entries: [Entry],
  mark: Mark,
  found: Size?,
) -> Bool {
  opaque
  (if found is some(latest) { hid_telling_figures(terrain, entries, mark, latest) })
    and every step in 0..mark.step + 1 {
      if hid_telling_figures(terrain, entries, mark, step) {
        found is some(latest) and latest >= step
      }
    }
}

spec fn hid_telling_figures(terrain: Terrain, entries: [Entry], mark: Mark, step: Size) -> Bool {
  figures_start(mark) <= step <= mark.step
    and not had_figures(entries, mark, step)
    and has_telling_figures(terrain, entries, mark, step)
}
