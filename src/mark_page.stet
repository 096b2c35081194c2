// The review's page about one mark. It has the verdict, and explains one clue at a time.
import extra/tui { Frame }
import ./chart { Chart }
import ./clues { Clue }
import ./compass { Point, bearing_between, nearest_point }
import ./geometry { Place }
import ./ground { Rise, Slope, read }
import ./page { Page }
import ./panel
import ./review { Review, Verdict }
import ./walk { Walk }
import ./wording { finding_of, paragraph, review_keys, strong }

const no_clue = "The review found nothing on this leg that clearly rules the mark out. "
  + "On ground like this, count your paces and allow for drift."

pub fn of(
  walk: Walk,
  finished: Review,
  index: Size,
  clue_index: Size,
  take map: Chart,
  rows: Size,
) -> Page {
  verdict = finished.verdicts[index]
  clue = verdict.clues.get(clue_index)
  draw_symbols(edit map, finished.track, verdict, clue)
  Page {
    side: side_of(map, walk, verdict, index, clue_index, rows),
    message: legend(map, finished.track, verdict, clue?.step else verdict.mark.step),
    keys: review_keys(has_several_clues: verdict.clues.size > 1),
    chart: map,
  }
}

// Each symbol hides those that are drawn before it.
fn draw_symbols(edit map: Chart, track: [Place], verdict: Verdict, clue: Clue?) {
  if clue is some(cited) and cited.step != verdict.mark.step {
    if cited.objection is :not_on_map(spot, _) and spot.on_map() is some(implied) {
      map.draw_symbol(implied, :clue_by_mark)
    }

    map.draw_symbol(track[cited.step], :clue_seen)
  }

  map.draw_symbol(verdict.mark.place, :mark)
  map.draw_symbol(verdict.was_at, :walker)
}

// One symbol can hide another, and a zoomed map can leave one out, so this names those that show.
fn legend(map: Chart, track: [Place], verdict: Verdict, cited_step: Size) -> Text {
  of_mark = match map.symbol_at(verdict.mark.place) {
    some(:mark) => "X is your mark, and @ is where you were."
    some(_) => "@ is where you were, and hides your mark."
    none => "@ is where you were. Your mark is out of view."
  }

  if cited_step == verdict.mark.step { return of_mark }
  match map.symbol_at(track[cited_step]) {
    some(:clue_seen) => "{of_mark} You saw this clue at the !."
    some(other) => "{of_mark} You saw this clue near the {other.char}."
    none => of_mark
  }
}

// Shows the mist again as it was at the cited step, with the verdict under it.
fn side_of(
  map: Chart,
  walk: Walk,
  verdict: Verdict,
  index: Size,
  clue_index: Size,
  rows: Size,
) -> Frame {
  clue = verdict.clues.get(clue_index)
  step = clue?.step else verdict.hidden_giveaway else verdict.mark.step
  var side = Frame.new((panel.width, rows))
  panel.draw_mist(edit side, walk.notebook.entries[step].sighting, walk.route, lit_figure(clue))

  (finding, style) = finding_of(verdict)
  side.put(0, panel.mist_rows, "Mark {index + 1}: ", strong)
  side.append(finding, style)

  var row = panel.mist_rows + 1
  paragraph(edit side, edit row, how_far_out(verdict))
  row += 1
  if clue is some(cited) {
    heading = "Clue {clue_index + 1} of {verdict.clues.size}, at step {step}"
    paragraph(edit side, edit row, heading, strong)
    paragraph(edit side, edit row, explain(map, walk, cited, step == verdict.mark.step))
  } else {
    paragraph(edit side, edit row, why_no_clue(verdict))
  }

  side
}

// Of a pair of figures, the first is picked out in the mist.
fn lit_figure(clue: Clue?) -> panel.Highlight? {
  if clue?.sign is some(:rim(toward, _, _)) { :figure(toward) } else { none }
}

fn how_far_out(verdict: Verdict) -> Text {
  metres = verdict.metres_out()
  if metres == 0 { return "You were 0 m from it." }

  way = nearest_point(bearing_between(verdict.mark.place, verdict.was_at))
  "You were {metres} m {way.letters} of it."
}

fn why_no_clue(verdict: Verdict) -> Text {
  if verdict.is_right() { return "That's within {clues.tolerance} m. Well done." }

  step = verdict.hidden_giveaway else return no_clue
  "Nothing that you were shown clearly rules the mark out. "
    + "The figures at step {step} do, but you had hidden them."
}

fn explain(map: Chart, walk: Walk, clue: Clue, is_at_mark: Bool) -> Text {
  shape = walk.notebook.entries[clue.step].sighting.shape()
  seen = match clue.sign {
    :slope(slope) => "the ground {slope_words(slope)}"
    :rim(toward, ahead, behind) => "the ground {rim_words(toward, ahead, behind)}"
    :fence(side) => "the fence to the {side.name}"
  }

  witness = "You were {shape.phrase}, and saw {seen}."
  (spot, reach) = match clue.objection {
    :above_the_top => return "{witness} Nothing rises from a summit."
    :not_named_top => return "{witness} Your notebook didn't call it a top."
    :not_on_map(implied, metres) => (implied, metres)
  }

  place = spot.on_map()
    else return "{witness} Your mark puts that step beyond the fence. Nowhere within {reach} m fits."

  expected = read(walk.mountain.terrain, place.nearest_node())
  by_the_map = match clue.sign {
    :slope(_) => slope_words(expected.slope)
    :rim(toward, _, _) =>
      "{rise_words(expected.rise_to(toward))} and {rise_words(expected.rise_to(toward.turned(4)))}"
    :fence(side) => "be {place.metres_to(side)} m away"
  }

  there = match (is_at_mark, map.symbol_at(place)) {
    (true, some(:mark)) => "At the X"
    (true, _) => "At your mark"
    (false, some(:clue_by_mark)) => "At the ?, where your mark puts that step,"
    (false, _) => "Where your mark puts that step,"
  }

  "{witness} {there} it would {by_the_map}. Nowhere within {reach} m fits."
}

fn slope_words(slope: Slope) -> Text {
  falls = slope.falls else return "lie nearly level"
  "fall {falls.letters} at {slope.degrees}°"
}

fn rim_words(toward: Point, ahead: Rise, behind: Rise) -> Text {
  "{rise_words(ahead)} to the {toward.letters} and {rise_words(behind)} to the {toward.turned(4).letters}"
}

fn rise_words(rise: Rise) -> Text {
  if rise > 0 { "rise {rise} m" } else if rise < 0 { "fall {-rise} m" } else { "stay level" }
}
