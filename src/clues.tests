// Which things that she saw count against a mark. figures.tests has what hiding the figures
// changes, and review.tests has a slow model of the pair that's cited against a call of the top.
import ./geometry { Place }
import ./ground
import ./hills
import ./notebook { Reckoning }
import ./screens { after }
import ./walks { by_false_top_1, false_top_200, false_top_3, legs, near_910 }

// The notebook of someone who walks north from a place with no drift at all.
fn northward(terrain: Terrain, east: Int, north: Int, steps: Int) -> List<Entry> {
  List.filled_by(steps + 1, step => Entry {
    heading: 0,
    reckoned: Reckoning { north: 30 * step },
    sighting: Frozen.of(
      ground.look(terrain, Place { east, north: north + 30 * step }.nearest_node())
    ),
    were_figures_shown: true,
  })
}

// A mark that she makes with the figures showing.
fn mark_at(step: Size, east: Int, north: Int) -> Mark {
  Mark { step, place: Place { east, north }, were_figures_shown: true }
}

test "a mark on the wrong side of a hill is contradicted by each step of the leg" {
  cone = hills.cone()
  clues = against(cone, northward(cone, 600, 500, 12), mark_at(12, 1400, 860))
  expect clues.map(clue => clue.step) == [5, 6, 7, 8, 9, 10, 11, 12, 12]
  expect clues[0] == Clue {
    step: 5,
    sign: :slope(Slope { falls: :west, degrees: 17 }),
    objection: :not_on_map(Spot { east: 1400, north: 650 }, 82),
  }

  expect clues[8].sign == :rim(:east, 18, -18)
}

test "what she saw after a mark isn't held against it" {
  cone = hills.cone()
  entries = northward(cone, 1000, 500, 20)
  expect against(cone, entries, mark_at(3, 1000, 300)).is_empty()
  expect not against(cone, entries, mark_at(16, 1000, 690)).is_empty()
}

test "ground that looks the same everywhere contradicts only a mark that puts the leg past the fence" (
  place: Place,
) {
  // The notebook goes back 210 m from a mark, and a clue that old allows 82 m for error.
  is_leg_within_fence = place.north - 210 + 82 >= -10
  plane = hills.plane(10, 20)
  expect against(plane, northward(plane, 500, 500, 8), mark_at(8, place.east, place.north))
      .is_empty()
    == is_leg_within_fence
}

test "a leg can't have started well beyond the fence" {
  plane = hills.plane(10, 20)
  entries = northward(plane, 500, 500, 8)
  expect against(plane, entries, mark_at(8, 500, 118)).is_empty()
  expect against(plane, entries, mark_at(8, 500, 117)).map(clue => clue.objection)
    == [:not_on_map(Spot { east: 500, north: -93 }, 82)]
}

test "a call of the top can't have had its approach well beyond the fence" {
  // It puts step 11 at 170 m past the fence, with a reach of 154 m, and step 12 within reach of it.
  plane = hills.plane(10, 20)
  entries = northward(plane, 500, 500, 30)
  expect against(plane, entries, mark_at(30, 500, 400)).is_empty()
  clues = against(plane, entries, Mark { ..mark_at(30, 500, 400), is_top: true })
  expect clues.size == 1 and clues[0].step == 11 and clues[0].sign is :rim(_, _, _)
  expect clues[0].objection == :not_on_map(Spot { east: 500, north: -170 }, 154)
}

test "a fence in sight is a clue against a mark that's 100 m from that side, but not 80 m" {
  plane = hills.plane(10, 20)
  (side, stood, near, far) = each(
    (Side.north, (500, 1550), (500, 1520), (500, 1500)),
    (Side.east, (1950, 500), (1920, 500), (1900, 500)),
    (Side.south, (500, 49), (500, 80), (500, 100)),
    (Side.west, (49, 500), (80, 500), (100, 500)),
  )
  entries = northward(plane, stood.0, stood.1, 0)
  expect against(plane, entries, mark_at(0, near.0, near.1)).is_empty()
  expect against(plane, entries, mark_at(0, far.0, far.1)).map(clue => clue.sign) == [:fence(side)]
}

test "small differences aren't clues" {
  reading = Reading { slope: Slope { falls: :north, degrees: 10 }, rim: [-10, 0, 0, 0, 0, 0, 0, 0] }
  expect could_pass_for(reading, :slope(Slope {
    falls: each(:north_west, :north_east),
    degrees: each(6, 14),
  }))

  expect not could_pass_for(reading, :slope(Slope { falls: :north, degrees: each(5, 15) }))
  expect not could_pass_for(reading, :slope(Slope {
    falls: each(:east, :south, :west),
    degrees: 10,
  }))

  expect could_pass_for(reading, :rim(:north, -6, 4))
    and not could_pass_for(reading, :rim(:north, -5, 0))
  expect not could_pass_for(reading, :rim(:north, -10, 5))
}

test "higher ground in sight is a clue only against calling this the top" {
  cone = hills.cone()
  entries = northward(cone, 1000, 680, 4)
  top = Mark { ..mark_at(0, 1000, 800), is_top: true }
  expect higher_ground(entries, top)?.sign == :rim(:north, 18, -18)
  expect higher_ground(entries, Mark { ..top, is_top: false }) is none
  expect higher_ground(entries, Mark { ..top, step: 4 }) is none
}

test "a mark that's made before the figures are shown has only its slopes cited" {
  cone = hills.cone()
  entries = northward(cone, 600, 500, 12)
  mark = mark_at(12, 1400, 860)
  expect against(cone, entries, Mark { ..mark, were_figures_shown: false })
    == against(cone, entries, mark)[..8]
}

test "a call of the top passes over steps whose figures were hidden, to the latest that wasn't" {
  // Steps 7 to 11 are the ones that it puts too far past the fence.
  plane = hills.plane(10, 20)
  var entries = northward(plane, 500, 500, 30)
  top = Mark { ..mark_at(30, 500, 400), is_top: true }
  for step in reverse 7..12 {
    expect against(plane, entries, top).map(clue => clue.step) == [step]
    entries[step].were_figures_shown = false
  }

  expect against(plane, entries, top).is_empty()
}

test "higher ground isn't a clue if its figure was hidden" {
  top = Mark { ..mark_at(0, 1000, 800), is_top: true, were_figures_shown: false }
  expect higher_ground(northward(hills.cone(), 1000, 680, 0), top) is none
}

// The rest are whole walks, read from the review at 80 by 24. First, the fence.

test "a mark that leaves no room for the leg inside the fence is contradicted" {
  expect after(1, "DwwwwwwwwmAAmgyd").verdict().contains("puts that step beyond the fence")
}

test "a mark that's far from the fence is contradicted if she could see the fence" {
  // On mountain 3 she starts 140 m from the west fence, walks up to it, and marks the start.
  expect after(3, "Awwwwm").mist().words().contains("#")
  expect after(3, "Awwwwmmgyd").verdict()
    == "Mark 1: contradicted You were 119 m W of it. Clue 1 of 1, at step 4 "
      + "You were on a spur, and saw the fence to the west. "
      + "At the X it would be 140 m away. Nowhere within 40 m fits."
}

// The figures from before a call of the top.

test "calling a false top the top is contradicted by the figures from a few steps before" {
  expect after(3, false_top_3 + "tya").verdict()
    == "Mark 5: contradicted You were 492 m W of it. Clue 1 of 1, at step 23 "
      + "You were on an open hillside, and saw the ground fall 3 m to the SW and rise 6 m to the NE. "
      + "At the ?, where your mark puts that step, it would fall 15 m and rise 10 m. "
      + "Nowhere within 70 m fits."
}

test "figures contradict a call on a false top even after she marks the map and walks a square" {
  expect after(3, false_top_3 + "mmwwDwwDwwDwwtya").verdict()
    == "Mark 6: contradicted You were 498 m W of it. Clue 1 of 1, at step 34 "
      + "You were on a spur, and saw the ground fall 6 m to the SW and rise 6 m to the NE. "
      + "At the ?, where your mark puts that step, it would fall 21 m and rise 8 m. "
      + "Nowhere within 52 m fits."
}

test "earlier figures aren't held against an ordinary mark, even on the summit" {
  expect after(3, false_top_3 + "mDDDDDDDDDDDDdWWWwwwwmgya")
    .verdict()
    .starts_with("Mark 5: no clear clue You were 492 m W of it.")
}

test "the figures may be from 23 steps before she calls it the top, but not 24" {
  expect after(200, false_top_200 + "tya").verdict()
    == "Mark 7: contradicted You were 455 m SE of it. Clue 1 of 1, at step 22 "
      + "You were on an open hillside, and saw the ground rise 6 m to the NE and fall 7 m to the SW. "
      + "At the ?, where your mark puts that step, it would fall 7 m and rise 5 m. "
      + "Nowhere within 178 m fits."
  expect after(200, false_top_200 + "wtya")
    .verdict()
    .starts_with("Mark 7: no clear clue You were 479 m ")
}

test "earlier figures are the last clue, after the slopes" {
  keys = by_false_top_1 + "tya"
  for clue, step in [22, 23, 24] {
    page = after(1, keys + "s".repeat(clue)).verdict()
    expect page.contains("Clue {clue + 1} of 4, at step {step} ") and page.contains("°")
  }

  expect after(1, keys + "sss")
    .verdict()
    .ends_with(
      "Clue 4 of 4, at step 25 "
        + "You were on a shoulder, and saw the ground fall 6 m to the SW and rise 1 m to the NE. "
        + "At the ?, where your mark puts that step, it would fall 20 m and rise 14 m. "
        + "Nowhere within 58 m fits."
    )
}

// The notebook's line, against a call of the top.

// This climb of mountain 1 ends on the spur under the summit, 57 m from it.
const under_summit = "Daa" + legs(5) + "ww"

test "a wrong call of the top is contradicted by the notebook's line, with the figures hidden" {
  summary = after(1, "f{under_summit}ty").summary()
  expect summary.contains("6 of 6 marks contradicted.")
  expect summary.contains("Press ← to see what should have warned you at the end.")
  expect after(1, "f{under_summit}tya").verdict()
    == "Mark 6: contradicted You were 57 m W of it. Clue 1 of 1, at step 42 "
      + "You were on a spur, and saw the ground fall W at 18°. Your notebook didn't call it a top."
}

test "a figure above zero that she was shown stands in place of the notebook's line" {
  page = after(1, "{under_summit}tya").verdict()
  expect page.contains("Clue 1 of 2, at step 42 ")
    and page.ends_with("Nothing rises from a summit.")
  expect after(1, "{under_summit}tyas").verdict().ends_with(" m fits.")
}

test "the notebook's line counts against a call that's 41 m out, but not one that's 37 m out" {
  right = "f{under_summit}ddddddw"
  expect after(1, right).below_mist().line(4).trim().ends_with("spur")
  expect after(1, "{right}tya").verdict().starts_with("Mark 6: right You were 37 m ")

  page = after(1, "f{under_summit}dddddddwtya").verdict()
  expect page.starts_with("Mark 6: contradicted You were 41 m ")
  expect page.ends_with(
    "Clue 1 of 1, at step 43 "
      + "You were on a spur, and saw the ground fall SW at 17°. Your notebook didn't call it a top."
  )
}

test "the notebook's line is the first clue if the figures were showing, and none was above zero" {
  keys = "mmAwwwwwwwmmwwwwwwwmmwwwwwwwmmwwwwwtya"
  expect after(26, keys)
    .verdict()
    .ends_with(
      "Clue 1 of 2, at step 26 You were on an open hillside, and saw the ground fall NE at 9°. "
        + "Your notebook didn't call it a top."
    )
  expect after(26, "{keys}s")
    .verdict()
    .ends_with(
      "Clue 2 of 2, at step 26 "
        + "You were on an open hillside, and saw the ground stay level to the W and fall 6 m to the E. "
        + "At the X it would fall 15 m and fall 13 m. Nowhere within 40 m fits."
    )
}

test "a call of the top that's nearly right has only the notebook against it, and at 40 m is right" {
  expect after(910, near_910 + "wtya").verdict()
    == "Mark 5: contradicted You were 51 m W of it. Clue 1 of 1, at step 34 "
      + "You were on a spur, and saw the ground fall W at 14°. Your notebook didn't call it a top."
  expect after(910, near_910 + "aaawtya").verdict().starts_with("Mark 5: right You were 40 m ")
}
