// The review's summary, as it's seen on a terminal of 80 by 24.
import ./app
import ./geometry
import ./hills
import ./screens { Screen, after, expect_symbol }
import ./walks {
  astray, astray_mark, by_false_top_1, false_top_1, false_top_200, legs_up_1, near_107, near_446,
  near_910, track_of,
}

// How the walk ended.

test "the real top can be reached" {
  expect after(1, legs_up_1(5) + "dwwwwty")
    .summary()
    .starts_with("THE TOP! You found the summit in 44 steps.")
}

// This is the walk that README.md shows.
test "a false top is named, with the clues that gave it away" {
  summary = after(1, by_false_top_1 + "ty").summary()
  expect summary.starts_with(
    "NOT THE TOP YET You stopped on a false top, 459 m west of the summit and 84 m below it."
  )
  expect summary.ends_with(
    "1 27 m right 2 55 m no clear clue 3 86 m contradicted 4 459 m contradicted"
  )

  screen = after(1, by_false_top_1 + "tya")
  expect screen.verdict().ends_with(
    "Mark 4: contradicted You were 459 m W of it. Clue 1 of 4, at step 22 "
      + "You were on a spur, and saw the ground fall W at 9°. "
      + "At the ?, where your mark puts that step, it would fall SW at 20°. Nowhere within 76 m fits."
  )

  expect ["X", "@", "!", "?"].all(symbol => screen.map().has(symbol))
}

test "giving up shows the tracks and calls nothing contradicted" {
  screen = after(1, "Dwwwgy")
  expect screen.has("WALK ENDED") and screen.has("You made no marks.")
  expect screen.has("Red is where you walked")
}

test "a walk that ends 40 m from the summit reached it" {
  expect after(910, near_910 + "aaawty").ending() == "THE TOP! You found the summit in 34 steps"
  expect after(910, near_910 + "aaawgy").ending()
    == "WALK ENDED You were on the summit, and didn't say so"
}

test "a walk that ends 41 to 60 m from the summit stopped just short" {
  expect after(910, near_910 + "wty").ending()
    == "NOT THE TOP YET You stopped just short, 51 m west of the summit and 7 m below it"
  expect after(910, near_910 + "wty").summary().ends_with(" 5 51 m contradicted")
  expect after(910, near_910 + "wgy").ending()
    == "WALK ENDED You stopped just short, 51 m west of the summit and 7 m below it"
  expect after(910, near_910 + "Adddwty").ending()
    == "NOT THE TOP YET You stopped just short, 41 m north-west of the summit and 7 m below it"
  expect after(910, near_910 + "wdwaaawty").ending()
    == "NOT THE TOP YET You stopped just short, 60 m south of the summit and 9 m below it"
  expect after(446, near_446 + "ty").ending()
    == "NOT THE TOP YET You stopped just short, 41 m north of the summit and 5 m below it"
}

test "a walk that ends more than 60 m from the summit has its landform named" {
  expect after(910, near_910 + "ddwty").ending()
    == "NOT THE TOP YET You stopped on a spur, 61 m west of the summit and 10 m below it"
  expect after(1, false_top_1 + "ty").ending()
    == "NOT THE TOP YET You stopped on a false top, 458 m west of the summit and 86 m below it"
}

test "near the summit, the summary goes by the distance that it prints, whatever the landform" {
  cone = hills.cone()
  shape = each(Shape.all)
  landform = if shape is :top { "on a false top" } else { shape.phrase }
  for east in -62..=62 {
    for north in -62..=62 {
      metres = geometry.rounded(F64(east * east + north * north).sqrt())
      said = where_she_stopped(cone, Place { east: 1000 + east, north: 800 + north }, shape)
      expect said.cut_text(" m ").0 == match metres {
        0..=40 => "You were on the summit, and didn't say so."
        41..=60 => "You stopped just short, {metres}"
        else => "You stopped {landform}, {metres}"
      }
    }
  }
}

test "giving up a descent names the ground as the notebook does, and measures from the hut" {
  expect after(3, "tygy", :descent).summary()
    == "WALK ENDED You stopped on a top, 1278 m east of the hut. You made no marks."
  expect after(107, near_107 + "gy", :descent)
    .summary()
    .starts_with("WALK ENDED You stopped on a spur, 61 m north-east of the hut.")

  // On the way up, this would be "just short".
  expect after(3, "wwgy", :descent).summary().starts_with("WALK ENDED You stopped on a spur, 12")
}

// Her marks, and the map.

test "only a mark with a clue is counted as contradicted, and only a right one is praised" {
  summary = after(1, false_top_1 + "ty").summary()
  expect summary.contains("2 of 4 marks contradicted.") and summary.count("m contradicted") == 2
  expect after(1, false_top_1 + "tyd").verdict().ends_with("That's within 40 m. Well done.")
  expect after(1, false_top_1 + "tydd").verdict().contains("The review found nothing on this leg")
}

test "the summary says that something should have warned her only if it has a clue to show" {
  expect after(1, false_top_1 + "ty").summary().contains("should have warned you")
  expect after(910, near_910 + "wty").summary().contains("should have warned you")
  expect not after(200, false_top_200 + "wty").summary().contains("should have warned you")
}

test "a summary with no room for every mark ends with the last" {
  expect after(1, "mm".repeat(30) + "ty").summary().ends_with("30 0 m right 31 1252 m contradicted")
}

test "the summary has good news in bold green, bad news in bold red, and no clear clue in yellow" {
  (green, red) = (Style { bold: true, color: :green }, Style { bold: true, color: :red })
  side = after(1, legs_up_1(5) + "dwwwwty").side()
  expect side.style_of("THE TOP!") == green
  expect after(3, "Awwwwmmgy").side().style_of("WALK ENDED") == red

  (_, heading) = side.find("mark     out")
  findings = [("right", green), ("no clear clue", Style { color: :yellow }), ("contradicted", red)]
  for index, (finding, style) in findings {
    line = Screen { rows: [side.rows[heading + 1 + index]] }
    expect line.words().starts_with("{index + 1} ") and line.style_of(finding) == style
  }
}

test "the summary shows the start, the summit, her marks and where she ended" {
  state = app.replay(1, astray)
  map = screens.of(state).map()
  expect_symbol(map, 'S', Place { east: 140, north: 600 }, :other)
  expect_symbol(map, '▲', Place { east: 1360, north: 880 }, :other)
  expect_symbol(map, '1', astray_mark, :blue)
  expect_symbol(map, '@', track_of(state.walk)[14], :red)
}
