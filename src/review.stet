// Sets each mark of a finished walk beside the truth, and beside what the walker was shown.
import ./clues { Clue, cites_figures, cites_slopes_before, is_fair, tolerance, was_shown }
import ./compass { Bearing, Point }
import ./geometry { Place, Spot, rounded }
import ./ground
import ./notebook { Entry, Mark, Notebook }
import ./terrain { Terrain }
import ./walk { Walk, is_within_two_nodes, is_record_of }

// A mark is called contradictory if it has any clues against it.
pub data Verdict {
  mark: Mark,
  was_at: Place,
  clues: List<Clue>,
  // For a wrong mark with no clue, the step whose figures would have been cited if they'd been
  // shown.
  hidden_giveaway: Size? = none,
}

// The crag that stopped her. The mist at `step` had it `east` and `north` nodes from her, and she
// then took a step on `heading`.
pub data Crag { step: Size, east: Int, north: Int, heading: Bearing }

// It has a `crag` just when she was cragfast.
pub data Review { track: List<Place>, verdicts: List<Verdict>, crag: Crag? = none }

// Returns none until the walk is over.
pub fn of(walk: Walk) -> Review? uses nothing {
  claim (result is not none) == walk.is_over
  claim if result is some(review) { is_review_of(walk, review) }

  track = try walk.true_track()
  verdicts = walk.notebook.marks.map(
    mark => judge(walk.mountain.terrain, walk.notebook.entries, track, mark)
  )
  crag = if walk.halt is some(:cragfast) {
    crag_of(walk.mountain.terrain, walk.notebook.entries, track)
  } else {
    none
  }

  Review { track: copy track, verdicts, crag }
}

fn crag_of(terrain: Terrain, entries: [Entry], track: [Place]) -> Crag {
  proved require is_record_of(terrain, entries, track), track.size > 1
  proved require is_within_two_nodes(track[track.size - 2], track[track.size - 1])
  proved require entries[track.size - 1].sighting.reading.slope.degrees >= 23
  proved require track.size == 2 or entries[track.size - 2].sighting.reading.slope.degrees < 23
  claim was_warned(entries, track, result)

  step = track.size - 2
  from = track[step].nearest_node()
  to = track[step + 1].nearest_node()
  proof ground.slope_is_foreseen(
    terrain,
    from,
    entries[step].sighting,
    to,
    entries[step + 1].sighting,
  )
  heading = entries[step + 1].heading else panic("every step has a heading")
  Crag { step, east: to.column - from.column, north: to.row - from.row, heading }
}

// It has the track that she walked, an honest verdict on each of her marks, and the crag that
// stopped her, if one did.
pub spec fn is_review_of(walk: Walk, review: Review) -> Bool {
  walk.true_track() is some(walked)
    and review.track == walked
    and is_record_of(walk.mountain.terrain, walk.notebook.entries, review.track)
    and review.verdicts.size == walk.notebook.marks.size
    and every at, verdict in review.verdicts {
      verdict.mark == walk.notebook.marks[at]
        and verdict.was_at == review.track[verdict.mark.step]
        and is_honest(walk.mountain.terrain, walk.notebook.entries, verdict)
    }
    and (review.crag is not none) == (walk.halt is some(:cragfast))
    and if review.crag is some(crag) { was_warned(walk.notebook.entries, review.track, crag) }
}

// The harm that must never happen: being cragfast on ground that wasn't a crag in her mist one step
// before. The review points to that very ground.
spec fn was_warned(entries: [Entry], track: [Place], crag: Crag) -> Bool {
  Crag { step, east, north, heading } = crag
  step + 2 == track.size
    and entries.size == track.size
    and entries[step + 1].heading == heading
    and track[step].nearest_node().column + east == track[step + 1].nearest_node().column
    and track[step].nearest_node().row + north == track[step + 1].nearest_node().row
    // The @ hides the ground that she's on, but only the summit could be a crag without halting
    // her.
    and (east != 0 or north != 0 or step == 0)
    and any patch in entries[step].sighting.patches {
      patch.east == east
        and patch.north == north
        and patch.slope.degrees >= 23
        and not patch.is_past_fence
    }
}

spec fn is_honest(terrain: Terrain, entries: [Entry], verdict: Verdict) -> Bool {
  // Everything that's cited was shown to her, and really is at odds with her mark.
  every clue in verdict.clues {
    was_shown(entries, verdict.mark, clue) and match clue.objection {
      :not_on_map(_, _) => is_fair(terrain, entries, verdict.mark, clue)
      :above_the_top => verdict.mark.is_top
        and clue.step == verdict.mark.step
        and clue.sign is :rim(_, rise, _)
        and rise > 0
      :not_named_top => ignores_name(entries, verdict)
        and not ignores_rise(entries, verdict)
        and clue.step == verdict.mark.step
        and clue.sign is :slope(_)
    }
  }
    // The harm that must never happen: being told off for a guess that was right.
    and if is_close(verdict.mark.place, verdict.was_at) { verdict.clues.is_empty() }
    // Nor can it be honest by saying nothing.
    and cites_slopes_before(terrain, entries, verdict.mark, verdict.clues, verdict.mark.step + 1)
    and cites_figures(terrain, entries, verdict.mark, verdict.clues)
    and if ignores_fence(verdict.mark.place, verdict.was_at) or ignores_rise(entries, verdict) {
      not verdict.clues.is_empty()
    }
    and if ignores_name(entries, verdict) {
      verdict.clues.first() is some(first) and first.objection is :above_the_top | :not_named_top
    }
    // She's told of hidden figures just when they're all that rules out a wrong mark.
    and if verdict.clues.is_empty() and not is_close(verdict.mark.place, verdict.was_at) {
      clues.is_hidden_giveaway(terrain, entries, verdict.mark, verdict.hidden_giveaway)
    } else {
      verdict.hidden_giveaway is none
    }
}

// She wrongly called it the top, where her notebook had another name for the ground.
spec fn ignores_name(entries: [Entry], verdict: Verdict) -> Bool {
  verdict.mark.is_top
    and not is_close(verdict.mark.place, verdict.was_at)
    and entries[verdict.mark.step].sighting.shape() is not :top
}

// She wrongly called it the top, where she had been shown a figure above zero.
spec fn ignores_rise(entries: [Entry], verdict: Verdict) -> Bool {
  verdict.mark.is_top
    and verdict.mark.were_figures_shown
    and not is_close(verdict.mark.place, verdict.was_at)
    and any point: Point {
      entries[verdict.mark.step].sighting.reading.rise_to(point) > 0
    }
}

// She was less than 50 m from a side of the fence, so the mist showed it, and her mark is at least
// 100 m from that side.
spec fn ignores_fence(marked: Place, was_at: Place) -> Bool {
  (was_at.east < 50 and marked.east >= 100)
    or (was_at.east > 1950 and marked.east <= 1900)
    or (was_at.north < 50 and marked.north >= 100)
    or (was_at.north > 1550 and marked.north <= 1500)
}

fn judge(terrain: Terrain, entries: [Entry], track: [Place], mark: Mark) -> Verdict {
  proved require is_record_of(terrain, entries, track), mark.step < entries.size
  claim result.mark == mark
    and result.was_at == track[mark.step]
    and is_honest(terrain, entries, result)

  was_at = track[mark.step]
  var found = clues.against(terrain, entries, mark)
  prove if is_close(mark.place, was_at) { found.is_empty() } by {
    if not found.is_empty() {
      right_mark_has_no_clue(terrain, entries, track, mark, found[0])
    }
  }

  prove if ignores_fence(mark.place, was_at) { not found.is_empty() } by {
    ignored_fence_is_cited(terrain, entries, mark, was_at, found)
  }

  // A few paces short of the summit there's still higher ground, but that counts as reaching it.
  if is_close(mark.place, was_at) { return Verdict { mark, was_at, clues: found } }

  underfoot = clues.higher_ground(entries, mark) else clues.other_landform(entries, mark)
  if underfoot is some(clue) { found.insert(0, clue) }
  hidden_giveaway = if found.is_empty() {
    clues.hidden_giveaway(terrain, entries, mark)
  } else {
    none
  }

  Verdict { mark, was_at, clues: found, hidden_giveaway }
}

// If a mark is right, then where she really stood at an earlier step is within a clue's reach, and
// the ground there is exactly what she saw.
proof fn right_mark_has_no_clue(
  terrain: Terrain,
  entries: [Entry],
  track: [Place],
  mark: Mark,
  clue: Clue,
) {
  require is_record_of(terrain, entries, track)
  require was_shown(entries, mark, clue), is_fair(terrain, entries, mark, clue)
  claim not is_close(mark.place, track[mark.step])

  // The node where she stood passes for the sign, so it must be out of reach of the mark.
  prove clues.could_pass_for(ground.read(terrain, track[clue.step].nearest_node()), clue.sign)
}

// That near to a side of the fence, her view has it, so it was among the signs that were weighed.
proof fn ignored_fence_is_cited(
  terrain: Terrain,
  entries: [Entry],
  mark: Mark,
  was_at: Place,
  found: [Clue],
) {
  require mark.step < entries.size, ignores_fence(mark.place, was_at)
  require ground.is_view_from(terrain, was_at.nearest_node(), entries[mark.step].sighting)
  require clues.cites_fences(entries, mark, found)
  claim not found.is_empty()
}

// Whether the distance between two places, to the nearest metre, is within the tolerance.
fn is_close(one: Place, other: Place) -> Bool {
  claim if (one.east - other.east).pow(2) + (one.north - other.north).pow(2) <= 40 * 40 { result }
  claim if result {
    (one.east - other.east).abs() <= tolerance and (one.north - other.north).abs() <= tolerance
  }

  east = one.east - other.east
  north = one.north - other.north
  east * east + north * north <= tolerance * (tolerance + 1)
}

// Where she really was when the walk ended.
pub fn Review.last_place(self) -> Place { @track[@track.size - 1] }

pub fn Verdict.is_right(self) -> Bool { is_close(@mark.place, @was_at) }

pub fn Verdict.metres_out(self) -> Int { @mark.place.distance_to(@was_at) }

// Returns where she believed she was at each step. Each leg keeps the shape that she steered, and
// is stretched evenly so that it ends on her mark.
pub fn believed_track(book: Notebook) -> List<Spot> {
  var spots: List<Spot> = [book.start.spot()], from = book.start_mark()
  for mark in book.marks {
    end = from.reckon(book.entries, mark.step)
    for step in from.step + 1..mark.step {
      steered = from.reckon(book.entries, step)
      part = F64(step - from.step) / F64(mark.step - from.step)
      spots.push(Spot {
        east: steered.east + rounded(part * F64(mark.place.east - end.east)),
        north: steered.north + rounded(part * F64(mark.place.north - end.north)),
      })
    }

    spots.push(mark.place.spot())
    from = mark
  }

  for step in from.step + 1..=book.steps() { spots.push(from.reckon(book.entries, step)) }
  spots
}
