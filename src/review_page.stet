// The review's screens: both tracks on the map, and beside it a summary, one mark's verdict or the
// crag that stopped her.
import extra/tui { Frame, Run, Style }
import ./browser { Browser }
import ./chart { Chart }
import ./clues { Clue }
import ./compass { Point, bearing_between, bearing_of, nearest_point }
import ./geometry { Place }
import ./ground { Rise, Shape, Slope, read }
import ./page { Page }
import ./panel
import ./review { Crag, Review, Verdict, believed_track }
import ./terrain { Terrain }
import ./walk { Walk }

// Within this many metres of the summit she's on its own side, whatever the ground looks like.
const just_short = 60

const strong = Style { bold: true }
const good = Style { bold: true, color: :green }
const bad = Style { bold: true, color: :red }

pub fn of(walk: Walk, browser: Browser, is_zoomed: Bool, columns: Size, rows: Size) -> Page {
  track = browser.review.track
  focus = match browser.page {
    :mark(index, _) => browser.review.verdicts[index].was_at
    :summary | :crag(_) => track[walk.notebook.steps()]
  }

  var map = Chart(walk.mountain, columns, rows, if is_zoomed { focus } else { none }, walk.route)
  map.draw_track(believed_track(walk.notebook), :guess)
  map.draw_track(track.map(place => (place.east, place.north)), :truth)
  map.write(walk.mountain.foot, walk.route.foot_symbol, :lettering)
  map.write(walk.mountain.terrain.summit.place(), "▲", :lettering)

  var side = Frame.new((panel.width, rows))
  var message = "Red is where you walked, blue is where you thought you did, and purple is both."
  var keys: List<(Text, Text)> = [("←→", "marks")]
  if browser.page is :mark(index, clue_index) {
    verdict = browser.review.verdicts[index]
    clue = verdict.clues.get(clue_index)
    if clue is some(cited) and cited.step != verdict.mark.step {
      if cited.objection is :not_on_map(spot, _) and spot.on_map() is some(implied) {
        map.write(implied, "?", :guess)
      }

      map.write(track[cited.step], "!", :truth)
    }

    map.write(verdict.mark.place, "X", :guess)
    map.write(verdict.was_at, "@", :truth)
    message = legend(map, track, verdict, clue?.step else verdict.mark.step)
    draw_verdict(edit side, map, walk, verdict, index, clue_index)
    if verdict.clues.size > 1 { keys.push(("↑↓", "clues")) }
  } else if browser.page is :crag(crag) {
    map.write(focus, "@", :truth)
    message = "@ is where you stopped."
    draw_crag(edit side, walk, crag)
  } else {
    map.write(focus, "@", :truth)
    map.number_marks(walk.notebook.marks)
    draw_summary(edit side, walk, browser.review)
  }

  keys += [("z", "zoom"), ("n", "next mountain"), ("q", "quit")]
  Page { chart: map, side, message, keys }
}

// One symbol can hide another, and a zoomed map can leave one out, so this names those that show.
fn legend(map: Chart, track: [Place], verdict: Verdict, cited_step: Size) -> Text {
  of_mark = match map.letter_at(verdict.mark.place) {
    some('X') => "X is your mark, and @ is where you were."
    some(_) => "@ is where you were, and hides your mark."
    none => "@ is where you were. Your mark is out of view."
  }

  if cited_step == verdict.mark.step { return of_mark }
  match map.letter_at(track[cited_step]) {
    some('!') => "{of_mark} You saw this clue at the !."
    some(other) => "{of_mark} You saw this clue near the {other}."
    none => of_mark
  }
}

// Wraps text to the panel, starting at `row`, and moves `row` on past it.
fn paragraph(edit side: Frame, edit row: Int, text: Str, style: Style = Style {}) {
  for line in tui.wrap([Run { text, style }], side.columns) {
    side.put_row(0, row, line)
    row += 1
  }
}

fn draw_summary(edit side: Frame, walk: Walk, finished: Review) {
  var row = 0
  claim_of_top = finished.verdicts.last_where(verdict => verdict.mark.is_top)
  if walk.route is :descent {
    (headline, style, sentence) = end_of_descent(walk, finished)
    paragraph(edit side, edit row, headline, style)
    paragraph(edit side, edit row, sentence)
  } else if claim_of_top is some(verdict) and verdict.is_right() {
    paragraph(edit side, edit row, "THE TOP!", good)
    paragraph(
      edit side,
      edit row,
      "You found the summit in {walk.notebook.steps().with_noun("step", "steps")}.",
    )
  } else {
    paragraph(
      edit side,
      edit row,
      if claim_of_top is none { "WALK ENDED" } else { "NOT THE TOP YET" },
      bad,
    )
    last = walk.notebook.steps()
    shape = walk.notebook.entries[last].sighting.shape()
    paragraph(
      edit side,
      edit row,
      where_she_stopped(walk.mountain.terrain, finished.track[last], shape),
    )
  }

  row += 1
  paragraph(edit side, edit row, tally(finished.verdicts))
  if claim_of_top?.clues.is_empty() == false or finished.crag is not none {
    paragraph(edit side, edit row, "Press ← to see what should have warned you at the end.")
  }

  if finished.verdicts.is_empty() { return }

  // If there isn't room for every mark, the last ones are listed.
  row += 1
  side.put(0, row, "mark     out", Style { dim: true, underline: true })
  for index in max(finished.verdicts.size - (side.rows - row - 1), 0)..finished.verdicts.size {
    verdict = finished.verdicts[index]
    (finding, style) = finding_of(verdict)
    row += 1
    side.put(
      0,
      row,
      "{"{index + 1}".pad_start(4)} {"{metres_out(verdict)}".pad_start(5)} m  ",
      Style {},
    )
    side.append(finding, style)
  }
}

fn tally(verdicts: [Verdict]) -> Text {
  if verdicts.is_empty() { return "You made no marks." }

  contradicted = verdicts.count(verdict => not verdict.clues.is_empty())
  marks = verdicts.size.with_noun("mark", "marks")
  "{contradicted} of {marks} contradicted. Press → to go through them."
}

// Returns the summary's headline, the style of that, and the sentence under it.
fn end_of_descent(walk: Walk, finished: Review) -> (Text, Style, Text) {
  last = walk.notebook.steps()
  hut = walk.route.goal(walk.mountain)
  place = finished.track[last]
  from_hut = "{place.distance_to(hut)} m {direction(hut, place)} of the hut"
  shape = walk.notebook.entries[last].sighting.shape()
  match walk.halt {
    some(:cragfast) => ("CRAGFAST", bad, "You stopped on a crag, {from_hut}.")
    some(:down_safely) =>
      ("DOWN SAFELY", good, "You found the hut in {last.with_noun("step", "steps")}.")
    none => ("WALK ENDED", bad, "You stopped {shape.phrase}, {from_hut}.")
  }
}

fn where_she_stopped(terrain: Terrain, place: Place, shape: Shape) -> Text {
  summit = terrain.summit.place()
  metres = place.distance_to(summit)
  if metres <= clues.tolerance { return "You were on the summit, and didn't say so." }

  below = (terrain.height_at(summit) - terrain.height_at(place) + 50) / 100
  "You stopped {stop_words(terrain, place, shape)}, {metres} m {direction(summit, place)} of the summit and {below} m below it."
}

fn stop_words(terrain: Terrain, place: Place, shape: Shape) -> Str {
  // The harm that must never happen: hearing that the summit's own side is a false top. Any other
  // top is called one. A distance rounds to 60 m or less if its square is at most 60 × 61.
  claim (result == "on a false top")
    == (shape is :top and place.squared_distance_to(terrain.summit.place()) > 60 * 61)

  if place.distance_to(terrain.summit.place()) <= just_short { return "just short" }
  if shape is :top { "on a false top" } else { shape.phrase }
}

fn direction(from: Place, to: Place) -> Str { nearest_point(bearing_between(from, to)).words }

fn metres_out(verdict: Verdict) -> Int { verdict.mark.place.distance_to(verdict.was_at) }

// This is the only place that calls a mark contradicted, or right.
fn finding_of(verdict: Verdict) -> (Text, Style) {
  claim (result.0 == "contradicted") == (verdict.clues.size > 0)

  // A distance rounds to 40 m or less if its square is at most 40 × 41.
  claim (result.0 == "right")
    == (verdict.clues.size == 0
      and verdict.mark.place.squared_distance_to(verdict.was_at) <= 40 * 41)

  if not verdict.clues.is_empty() { return ("contradicted", bad) }
  if verdict.is_right() { ("right", good) } else { ("no clear clue", Style { color: :yellow }) }
}

// Shows the mist again as it was at the cited step, with the verdict under it.
fn draw_verdict(
  edit side: Frame,
  map: Chart,
  walk: Walk,
  verdict: Verdict,
  index: Size,
  clue_index: Size,
) {
  clue = verdict.clues.get(clue_index)
  step = clue?.step else verdict.hidden_giveaway else verdict.mark.step
  highlighted: panel.Highlight? = if clue?.sign is some(:rim(toward, _, _)) {
    :figure(toward)
  } else {
    none
  }

  panel.draw_mist(edit side, walk.notebook.entries[step].sighting, walk.route, highlighted)

  (finding, style) = finding_of(verdict)
  side.put(0, panel.mist_rows, "Mark {index + 1}: ", strong)
  side.append(finding, style)

  var row = panel.mist_rows + 1
  out = metres_out(verdict)
  way = if out == 0 {
    "from"
  } else {
    "{nearest_point(bearing_between(verdict.mark.place, verdict.was_at)).letters} of"
  }

  paragraph(edit side, edit row, "You were {out} m {way} it.")
  row += 1
  if clue is some(cited) {
    paragraph(
      edit side,
      edit row,
      "Clue {clue_index + 1} of {verdict.clues.size}, at step {step}",
      strong,
    )
    paragraph(edit side, edit row, explain(map, walk, cited, step == verdict.mark.step))
  } else if verdict.is_right() {
    paragraph(edit side, edit row, "That's within {clues.tolerance} m. Well done.")
  } else if verdict.hidden_giveaway is not none {
    paragraph(
      edit side,
      edit row,
      "Nothing that you were shown clearly rules the mark out. "
        + "The figures at step {step} do, but you had hidden them.",
    )
  } else {
    paragraph(edit side, edit row, no_clue)
  }
}

// Shows the mist from the step before the crag, with the ^ that she then stepped on lit.
fn draw_crag(edit side: Frame, walk: Walk, crag: Crag) {
  Crag { step, east, north, heading } = crag
  panel.draw_mist(edit side, walk.notebook.entries[step].sighting, walk.route, :patch(east, north))

  var row = panel.mist_rows
  paragraph(edit side, edit row, "The crag", strong)
  way = nearest_point(bearing_of(east, north)).letters
  paragraph(
    edit side,
    edit row,
    "At step {step} it was in your mist, to the {way}. You headed {panel.degrees(heading)}.",
  )
}

const no_clue = "The review found nothing on this leg that clearly rules the mark out. "
  + "On ground like this, count your paces and allow for drift."

fn explain(map: Chart, walk: Walk, clue: Clue, is_at_mark: Bool) -> Text {
  shape = walk.notebook.entries[clue.step].sighting.shape()
  seen = match clue.sign {
    :slope(slope) => "the ground {slope_words(slope)}"
    :rim(toward, ahead, behind) => "the ground {rim_words(toward, ahead, behind)}"
    :fence(side) => "the fence to the {side.name}"
  }

  witness = "You were {shape.phrase}, and saw {seen}."
  (spot, reach) = match clue.objection {
    :above_the_top => return "{witness} Nothing rises from a summit."
    :not_named_top => return "{witness} Your notebook didn't call it a top."
    :not_on_map(implied, metres) => (implied, metres)
  }

  place = spot.on_map()
    else return "{witness} Your mark puts that step beyond the fence. Nowhere within {reach} m fits."

  expected = read(walk.mountain.terrain, place.nearest_node())
  by_the_map = match clue.sign {
    :slope(_) => slope_words(expected.slope)
    :rim(toward, _, _) =>
      "{rise_words(expected.rise_to(toward))} and {rise_words(expected.rise_to(toward.turned(4)))}"
    :fence(side) => "be {place.metres_to(side)} m away"
  }

  there = match (is_at_mark, map.letter_at(place)) {
    (true, some('X')) => "At the X"
    (true, _) => "At your mark"
    (false, some('?')) => "At the ?, where your mark puts that step,"
    (false, _) => "Where your mark puts that step,"
  }

  "{witness} {there} it would {by_the_map}. Nowhere within {reach} m fits."
}

fn slope_words(slope: Slope) -> Text {
  falls = slope.falls else return "lie nearly level"
  "fall {falls.letters} at {slope.degrees}°"
}

fn rim_words(toward: Point, ahead: Rise, behind: Rise) -> Text {
  "{rise_words(ahead)} to the {toward.letters} and {rise_words(behind)} to the {toward.turned(4).letters}"
}

fn rise_words(rise: Rise) -> Text {
  if rise > 0 { "rise {rise} m" } else if rise < 0 { "fall {-rise} m" } else { "stay level" }
}
