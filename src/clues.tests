import ./geometry { Place }
import ./ground
import ./hills
import ./notebook { Reckoning }

// The notebook of someone who walks north from a place with no drift at all.
fn northward(terrain: Terrain, east: Int, north: Int, steps: Int) -> List<Entry> {
  List.filled_by(steps + 1, step => Entry {
    heading: 0,
    reckoned: Reckoning { north: 30 * step },
    sighting: Frozen.of(
      ground.look(terrain, Place { east, north: north + 30 * step }.nearest_node())
    ),
    were_figures_shown: true,
  })
}

// A mark that she makes with the figures showing.
fn mark_at(step: Size, east: Int, north: Int) -> Mark {
  Mark { step, place: Place { east, north }, were_figures_shown: true }
}

test "a mark on the wrong side of a hill is contradicted by each step of the leg" {
  cone = hills.cone()
  clues = against(cone, northward(cone, 600, 500, 12), mark_at(12, 1400, 860))
  expect clues.map(clue => clue.step) == [5, 6, 7, 8, 9, 10, 11, 12, 12]
  expect clues[0] == Clue {
    step: 5,
    sign: :slope(Slope { falls: :west, degrees: 17 }),
    objection: :not_on_map(Spot { east: 1400, north: 650 }, 82),
  }

  expect clues[8].sign == :rim(:east, 18, -18)
}

test "what she saw after a mark isn't held against it" {
  cone = hills.cone()
  entries = northward(cone, 1000, 500, 20)
  expect against(cone, entries, mark_at(3, 1000, 300)).is_empty()
  expect not against(cone, entries, mark_at(16, 1000, 690)).is_empty()
}

test "ground that looks the same everywhere contradicts only a mark that puts the leg past the fence" (
  place: Place,
) {
  // The notebook goes back 210 m from a mark, and a clue that old allows 82 m for error.
  is_leg_within_fence = place.north - 210 + 82 >= -10
  plane = hills.plane(10, 20)
  expect against(plane, northward(plane, 500, 500, 8), mark_at(8, place.east, place.north))
      .is_empty()
    == is_leg_within_fence
}

test "a leg can't have started well beyond the fence" {
  plane = hills.plane(10, 20)
  entries = northward(plane, 500, 500, 8)
  expect against(plane, entries, mark_at(8, 500, 118)).is_empty()
  expect against(plane, entries, mark_at(8, 500, 117)).map(clue => clue.objection)
    == [:not_on_map(Spot { east: 500, north: -93 }, 82)]
}

test "a call of the top can't have had its approach well beyond the fence" {
  // It puts step 11 at 170 m past the fence, with a reach of 154 m, and step 12 within reach of it.
  plane = hills.plane(10, 20)
  entries = northward(plane, 500, 500, 30)
  expect against(plane, entries, mark_at(30, 500, 400)).is_empty()
  clues = against(plane, entries, Mark { ..mark_at(30, 500, 400), is_top: true })
  expect clues.size == 1 and clues[0].step == 11 and clues[0].sign is :rim(_, _, _)
  expect clues[0].objection == :not_on_map(Spot { east: 500, north: -170 }, 154)
}

test "a fence in sight is a clue against a mark that's 100 m from that side, but not 80 m" {
  plane = hills.plane(10, 20)
  (side, stood, near, far) = each(
    (Side.north, (500, 1550), (500, 1520), (500, 1500)),
    (Side.east, (1950, 500), (1920, 500), (1900, 500)),
    (Side.south, (500, 49), (500, 80), (500, 100)),
    (Side.west, (49, 500), (80, 500), (100, 500)),
  )
  entries = northward(plane, stood.0, stood.1, 0)
  expect against(plane, entries, mark_at(0, near.0, near.1)).is_empty()
  expect against(plane, entries, mark_at(0, far.0, far.1)).map(clue => clue.sign) == [:fence(side)]
}

test "small differences aren't clues" {
  reading = Reading { slope: Slope { falls: :north, degrees: 10 }, rim: [-10, 0, 0, 0, 0, 0, 0, 0] }
  expect could_pass_for(reading, :slope(Slope {
    falls: each(:north_west, :north_east),
    degrees: each(6, 14),
  }))

  expect not could_pass_for(reading, :slope(Slope { falls: :north, degrees: each(5, 15) }))
  expect not could_pass_for(reading, :slope(Slope {
    falls: each(:east, :south, :west),
    degrees: 10,
  }))

  expect could_pass_for(reading, :rim(:north, -6, 4))
    and not could_pass_for(reading, :rim(:north, -5, 0))
  expect not could_pass_for(reading, :rim(:north, -10, 5))
}

test "higher ground in sight is a clue only against calling this the top" {
  cone = hills.cone()
  entries = northward(cone, 1000, 680, 4)
  top = Mark { ..mark_at(0, 1000, 800), is_top: true }
  expect higher_ground(entries, top)?.sign == :rim(:north, 18, -18)
  expect higher_ground(entries, Mark { ..top, is_top: false }) is none
  expect higher_ground(entries, Mark { ..top, step: 4 }) is none
}

test "a mark that's made before the figures are shown has only its slopes cited" {
  cone = hills.cone()
  entries = northward(cone, 600, 500, 12)
  mark = mark_at(12, 1400, 860)
  expect against(cone, entries, Mark { ..mark, were_figures_shown: false })
    == against(cone, entries, mark)[..8]
}

test "a call of the top passes over steps whose figures were hidden, to the latest that wasn't" {
  // Steps 7 to 11 are the ones that it puts too far past the fence.
  plane = hills.plane(10, 20)
  var entries = northward(plane, 500, 500, 30)
  top = Mark { ..mark_at(30, 500, 400), is_top: true }
  for step in reverse 7..12 {
    expect against(plane, entries, top).map(clue => clue.step) == [step]
    entries[step].were_figures_shown = false
  }

  expect against(plane, entries, top).is_empty()
}

test "higher ground isn't a clue if its figure was hidden" {
  top = Mark { ..mark_at(0, 1000, 800), is_top: true, were_figures_shown: false }
  expect higher_ground(northward(hills.cone(), 1000, 680, 0), top) is none
}
