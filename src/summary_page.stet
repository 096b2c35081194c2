// The review's first page, which says how the walk ended and lists her marks.
import extra/tui { Frame, Style }
import ./chart { Chart }
import ./clues
import ./compass { bearing_between, nearest_point }
import ./geometry { Place }
import ./ground { Shape }
import ./page { Page }
import ./panel
import ./review { Review, Verdict }
import ./terrain { Terrain }
import ./walk { Walk }
import ./wording { bad, finding_of, good, paragraph, review_keys }

// Within this many metres of the summit she's on its own side, whatever the ground looks like.
const just_short = 60

// How the walk ended. `style` is the headline's.
data Outcome { headline: Text, style: Style, sentence: Text }

pub fn of(walk: Walk, finished: Review, take map: Chart, rows: Size) -> Page {
  map.draw_symbol(finished.last_place(), :walker)
  map.number_marks(walk.notebook.marks)
  Page {
    chart: map,
    side: side_of(walk, finished, rows),
    message: "Red is where you walked, blue is where you thought you did, and purple is both.",
    keys: review_keys(),
  }
}

fn side_of(walk: Walk, finished: Review, rows: Size) -> Frame {
  outcome = match walk.route {
    :ascent => end_of_ascent(walk, finished)
    :descent => end_of_descent(walk, finished)
  }

  var side = Frame.new((panel.width, rows)), row = 0
  paragraph(edit side, edit row, outcome.headline, outcome.style)
  paragraph(edit side, edit row, outcome.sentence)
  row += 1
  paragraph(edit side, edit row, tally(finished.verdicts))
  if has_last_warning(finished) {
    paragraph(edit side, edit row, "Press ← to see what should have warned you at the end.")
  }

  if not finished.verdicts.is_empty() { list_marks(edit side, row + 1, finished.verdicts) }
  side
}

fn end_of_ascent(walk: Walk, finished: Review) -> Outcome {
  call = call_of_top(finished)
  if call is some(verdict) and verdict.is_right() {
    sentence = "You found the summit in {steps_taken(walk)}."
    return Outcome { headline: "THE TOP!", style: good, sentence }
  }

  Outcome {
    headline: if call is none { "WALK ENDED" } else { "NOT THE TOP YET" },
    style: bad,
    sentence: where_she_stopped(walk.mountain.terrain, finished.last_place(), last_shape(walk)),
  }
}

fn end_of_descent(walk: Walk, finished: Review) -> Outcome {
  hut = walk.route.goal(walk.mountain)
  place = finished.last_place()
  from_hut = "{place.distance_to(hut)} m {direction(hut, place)} of the hut"
  match walk.halt {
    some(:cragfast) => Outcome {
      headline: "CRAGFAST",
      style: bad,
      sentence: "You stopped on a crag, {from_hut}.",
    }
    some(:down_safely) => Outcome {
      headline: "DOWN SAFELY",
      style: good,
      sentence: "You found the hut in {steps_taken(walk)}.",
    }
    none => Outcome {
      headline: "WALK ENDED",
      style: bad,
      sentence: "You stopped {last_shape(walk).phrase}, {from_hut}.",
    }
  }
}

fn call_of_top(finished: Review) -> read Verdict? {
  finished.verdicts.last_where(verdict => verdict.mark.is_top)
}

// Whether the review's last page is about a crag, or has a clue against her call of the top.
fn has_last_warning(finished: Review) -> Bool {
  finished.crag is not none or (call_of_top(finished) is some(call) and not call.clues.is_empty())
}

fn steps_taken(walk: Walk) -> Text { walk.notebook.steps().with_noun("step", "steps") }

fn last_shape(walk: Walk) -> Shape {
  walk.notebook.entries[walk.notebook.steps()].sighting.shape()
}

fn where_she_stopped(terrain: Terrain, place: Place, shape: Shape) -> Text {
  summit = terrain.summit.place()
  metres = place.distance_to(summit)
  if metres <= clues.tolerance { return "You were on the summit, and didn't say so." }

  below = (terrain.height_at(summit) - terrain.height_at(place) + 50) / 100
  "You stopped {stop_words(terrain, place, shape)}, {metres} m {direction(summit, place)} of the summit and {below} m below it."
}

fn stop_words(terrain: Terrain, place: Place, shape: Shape) -> Str {
  // The harm that must never happen: hearing that the summit's own side is a false top. Any other
  // top is called one. A distance rounds to 60 m or less if its square is at most 60 × 61.
  claim (result == "on a false top")
    == (shape is :top and place.squared_distance_to(terrain.summit.place()) > 60 * 61)

  if place.distance_to(terrain.summit.place()) <= just_short { return "just short" }
  if shape is :top { "on a false top" } else { shape.phrase }
}

fn direction(from: Place, to: Place) -> Str { nearest_point(bearing_between(from, to)).words }

fn tally(verdicts: [Verdict]) -> Text {
  if verdicts.is_empty() { return "You made no marks." }

  contradicted = verdicts.count(verdict => not verdict.clues.is_empty())
  marks = verdicts.size.with_noun("mark", "marks")
  "{contradicted} of {marks} contradicted. Press → to go through them."
}

// If there isn't room for every mark, the last ones are listed.
fn list_marks(edit side: Frame, top: Int, verdicts: [Verdict]) {
  side.put(0, top, "mark     out", Style { dim: true, underline: true })
  first = max(verdicts.size - (side.rows - top - 1), 0)
  for index in first..verdicts.size {
    number = "{index + 1}".pad_start(4)
    metres = "{verdicts[index].metres_out()}".pad_start(5)
    side.put(0, top + 1 + index - first, "{number} {metres} m  ", Style {})
    (finding, style) = finding_of(verdicts[index])
    side.append(finding, style)
  }
}
