import ./geometry { Node }
import ./ground
import ./hills
import ./mists { expect_view_from }
import ./mountain
import ./screens { Screen, after }
import ./terrain { Terrain }

fn mist_at(terrain: Terrain, node: Node, route: Route = :ascent) -> Screen {
  var frame = Frame.new((width, mist_rows))
  draw_mist(edit frame, ground.look(terrain, node), route, none)
  Screen(frame)
}

test "just north-east of a cone's top, the arrows run away from a level spot to the south-west" {
  expect mist_at(hills.cone(), Node { column: 51, row: 41 }).lines() == [
    "mist: 60 m  N -16",
    "    NW -10  ↑ ↑ ↗   NE -17",
    "          ↑ ↑ ↑ ↗ ↗",
    "        ↖ ↖ ↑ ↗ ↗ ↗ ↗",
    " W -5   ↖ ↖ ↑ @ ↗ → →  E -16",
    "        ← ← · → → → →",
    "          ↙ ↓ ↘ ↘ →",
    "    SW 0    ↓ ↘ ↘   SE -10",
    "            S -5",
  ]
}

test "all over a mountain, the mist's arrows, shades and figures agree with the map" {
  terrain = mountain.invent(u64(each(1, 2))).terrain
  route = each(Route.all)
  for column in 4..=96 by 7 {
    for row in 4..=76 by 6 {
      node = Node { column, row }
      expect_view_from(mist_at(terrain, node, route), terrain, node.place(), route)
    }
  }
}

test "the mist agrees with the map on level ground, and on ground too steep for its shades" {
  plane = hills.plane(each(-40, 0, 4, 5), each(0, 3, 40))
  node = Node { column: 50, row: 40 }
  expect_view_from(mist_at(plane, node), plane, node.place())
}

test "the fence is drawn on the side where it is" {
  node = Node { column: each(0, 2, 50, 99, 100), row: each(0, 1, 40, 78, 80) }
  mist = mist_at(hills.cone(), node)
  (her_column, her_row) = mist.find("@")
  for east in -3..=3 {
    for north in -3..=3 {
      is_in_mist = F64(20 * east).hypot(F64(20 * north)) < 64.0
      is_on_map = 0 <= node.column + east <= 100 and 0 <= node.row + north <= 80
      is_fenced = mist.at(her_column + 2 * east, her_row - north).char == '#'
      expect is_fenced == (is_in_mist and not is_on_map)
    }
  }
}

test "a crag's ^ takes the place of its arrow, but not of the @ or the fence's #" {
  corner = Node { column: 1, row: 0 }
  expect mist_at(hills.plane(42, 0), corner, :descent).lines()[1..8] == [
    "    NW -17  ^ ^ ^   NE +17",
    "          # ^ ^ ^ ^",
    "        # # ^ ^ ^ ^ ^",
    " W -25  # # ^ @ ^ ^ ^  E +25",
    "        # # # # # # #",
    "          # # # # #",
    "    SW -17  # # #   SE +17",
  ]

  expect mist_at(hills.plane(41, 0), corner, :descent).find_all("^").is_empty()
}

fn compass_on(heading: Bearing) -> Screen {
  var frame = Frame.new((width, 2))
  draw_compass(edit frame, 0, heading)
  Screen(frame)
}

test "facing north, the compass has north-west on the left and north-east on the right" {
  expect compass_on(0).lines() == ["  ·  NW ·  ·  N  ·  ·  NE ·", "      heading ▲ 000°"]
}

test "each point is as far to the right on the compass as she'd have to turn right to face it" {
  heading = 10 * each(0..36)
  strip = compass_on(heading)
  (pointer, _) = strip.find("▲ {heading.zero_pad(3)}°")
  for eighths, name in ["N", "NE", "E", "SE", "S", "SW", "W", "NW"] {
    turn = (45 * eighths - heading + 180).floor_mod(360) - 180
    expect strip.line(0).words().list().count(word => word == name)
      == if turn.abs() <= 70 { 1 } else { 0 }
    if turn.abs() <= 70 {
      expect strip.find_all(name).has((pointer + turn / 5, 0))
      expect (strip.at(pointer + turn / 5, 0).style.color is :red) == (name == "N")
    }
  }
}

test "the notebook's newest row is bold, and those up to her last mark are faint" {
  notebook = after(1, "Dwwmmww").below_mist()
  for age, style in [Style { bold: true }, Style {}] + List.filled(3, Style { dim: true }) {
    line = notebook.lines()[4 + age]
    expect line.starts_with("   {4 - age} ") and notebook.style_of(line) == style
  }
}
