import ./geometry { Spot }
import ./hills
import ./notebook { Mark }
import ./screens { Screen, after }

// The words beside the map at 80 by 24, if this were the walk's only verdict.
fn verdict_words(map: Chart, walk: Walk, verdict: Verdict) -> Text {
  Screen(side_of(map, walk, verdict, index: 0, clue_index: 0, rows: 21)).words()
}

test "a mark is called right, and praised, just when its printed distance is 40 m or less" {
  var walk = Walk(1, hills.mountain_of(hills.cone()))
  walk.give_up()
  map = Chart(walk.mountain, 50, 21)
  mark = Mark { step: 0, place: Place { east: 1000, north: 400 }, were_figures_shown: true }

  // Due east she's a whole number of metres out. At 6 and 7 m north, 40 m east rounds each way.
  north = each(0, 6, 7, -29)
  for east in 0..=62 {
    verdict = Verdict { mark, was_at: Place { east: 1000 + east, north: 400 + north }, clues: [] }
    metres = geometry.rounded(F64(east).hypot(F64(north)))
    words = verdict_words(map, walk, verdict)
    finding = if metres <= 40 { "right" } else { "no clear clue" }
    expect words.contains("Mark 1: {finding} You were {metres} m ")
    expect words.ends_with(if metres <= 40 { "That's within 40 m. Well done." } else { no_clue })
  }
}

test "a mark that's 45 m out isn't right, and one that's 40 m out is" {
  expect after(1, "mddwmgyd").verdict() == "Mark 1: no clear clue You were 45 m SW of it. {no_clue}"
  expect after(1, "mddmgyd").verdict()
    == "Mark 1: right You were 40 m W of it. That's within 40 m. Well done."
}

test "the words of a clue from earlier figures fit at 80 by 24, however long they come out" {
  var walk = Walk(1, hills.mountain_of(hills.cone()))
  _ = walk.step(0)
  walk.claim_top()
  expect walk.notebook.entries[0].sighting.shape() == :hillside  // It has the longest name.

  // Between them, these places have figures of no metres, of one digit and of two.
  implied = each(Place { east: 200, north: 0 }, Place { east: 1000, north: 400 })
  var map = Chart(walk.mountain, 50, 21)
  map.write(implied, "?", :guess)
  for toward in Point.all {
    for (ahead, behind) in [(0, 0), (0, -25), (-25, 0), (25, -25), (5, -5)] {
      clue = Clue {
        step: 0,
        sign: :rim(toward, ahead, behind),
        objection: :not_on_map(Spot { east: implied.east, north: implied.north }, 178),
      }

      verdict = Verdict { mark: walk.notebook.last_mark(), was_at: implied, clues: [clue] }
      expect verdict_words(map, walk, verdict).ends_with("Nowhere within 178 m fits.")
    }
  }
}

test "the notebook's line is worded as other clues are on level ground too" {
  var walk = Walk(1, hills.mountain_of(hills.plane(1, 1)))
  walk.toggle_figures()
  _ = walk.step(0)
  walk.claim_top()
  verdict = (review.of(walk) else panic("the walk is over")).verdicts[0]
  expect verdict_words(Chart(walk.mountain, 50, 21), walk, verdict).ends_with(
    "Clue 1 of 1, at step 1 You were on flat ground, and saw the ground lie nearly level. "
      + "Your notebook didn't call it a top."
  )
}
