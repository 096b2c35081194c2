import ./hills
import ./mountain
import ./screens { after }
import ./walks { false_top_1, near_446, near_910 }

const middle = Node { column: 50, row: 40 }

// The shape in the middle of the map, given heights in centimetres for nodes east and north of it.
fn shape_of(height: fn(Int, Int) -> Int) -> Shape {
  look(
    Terrain.new(
      (column, row) => 100_000 + height((column - 50).clamp(-5, 5), (row - 40).clamp(-5, 5))
    ),
    middle,
  ).shape()
}

test "a plane that rises to the east falls to the west, wherever you stand" (node: Node) {
  reading = read(hills.plane(20, 0), node)
  expect reading.slope == Slope { falls: :west, degrees: 11 }
  expect reading.rim == [0, 8, 12, 8, 0, -8, -12, -8]
}

test "a cone falls away from its top on every side" {
  point = each(Point.all)
  node = Node { column: 50 + 4 * point.across, row: 40 + 4 * point.up }
  expect read(hills.cone(), node).slope == Slope { falls: point, degrees: 17 }
}

test "a very gentle slope looks level" {
  expect read(hills.plane(0, 4), middle).slope == Slope { falls: none, degrees: 2 }
  expect read(hills.plane(0, 5), middle).slope == Slope { falls: :south, degrees: 3 }
}

test "landforms have their usual names" {
  expect shape_of((x, y) => -100 * (x * x + y * y)) == :top
  expect shape_of((x, y) => 100 * (x * x - y * y)) == :saddle
  expect shape_of((x, y) => 100 * y - 100 * x * x) == :shoulder
  expect shape_of((x, y) => 600 * y - 100 * x * x) == :spur
  expect shape_of((x, y) => 600 * y + 100 * x * x) == :re_entrant
  expect shape_of((x, y) => 400 * (x + y)) == :hillside
  expect shape_of((_, _) => 0) == :flat
}

test "every patch in the mist is nearby, and is as high as the map says" {
  terrain = mountain.invent(3).terrain
  node = Node { column: each(3, 41, 97), row: each(3, 58, 77) }
  patches = look(terrain, node).patches
  expect patches.size == 37
  for patch in patches {
    there = Node { column: node.column + patch.east, row: node.row + patch.north }
    on_map = terrain.height_at(there.place()) - terrain.height_at(node.place())
    expect (100 * patch.rise - on_map).abs() <= 50 and patch.slope == read(terrain, there).slope
    expect node.place().distance_to(there.place()) <= 63 and not patch.is_past_fence
  }
}

test "the fence can be seen from a corner of the map" {
  for patch in look(hills.cone(), Node { column: 100, row: 0 }).patches {
    expect patch.is_past_fence == (patch.east > 0 or patch.north < 0)
  }
}

// A dome whose edges fall on every side, with one knoll that's this many centimetres above its
// middle.
fn shape_with_knoll(east: Int, north: Int, centimetres: Int) -> Shape {
  shape_of((x, y) => if (x, y) == (east, north) { centimetres } else { -100 * (x * x + y * y) })
}

test "a knoll anywhere in the mist rules out a top, once it's 4 m up to the nearest metre" {
  set_time_limit(120s)
  for east in -4..=4 {
    for north in -4..=4 {
      if (east, north) == (0, 0) { continue }
      is_in_mist = F64(20 * east).hypot(F64(20 * north)) < 64.0
      has_figure = Point.all.any(point => (point.across, point.up) == (east, north))
      expect (shape_with_knoll(east, north, 350) is :top) == not is_in_mist
      expect (shape_with_knoll(east, north, 349) is :top) == not has_figure
    }
  }
}

test "higher ground in the mist rules out a top even if it's past the fence" {
  beyond = each(-1000, 400)
  terrain = Terrain.new((column, row) => match (column, row) {
    (50, 40) => 120_000
    (100, 40) => 100_000
    (101, 40) => 100_000 + beyond
    else => 99_000
  })

  expect (look(terrain, Node { column: 100, row: 40 }).shape() is :top) == (beyond < 0)
}

test "a mountain's summit is a top, and is out of sight of the fence" {
  terrain = mountain.invent(u64(each(0..20))).terrain
  sighting = look(terrain, terrain.summit)
  expect sighting.shape() == :top and not sighting.patches.any(patch => patch.is_past_fence)
}

test "a shoulder becomes a spur above 8°, and a slight bulge or hollow is open hillside" {
  expect shape_of((x, y) => 280 * y - 100 * x * x) == :shoulder
  expect shape_of((x, y) => 320 * y - 100 * x * x) == :spur
  expect shape_of((x, y) => 600 * y - 40 * x * x) == :spur
  expect shape_of((x, y) => 600 * y - 30 * x * x) == :hillside
  expect shape_of((x, y) => 600 * y + 20 * x * x) == :hillside
  expect shape_of((x, y) => 600 * y + 30 * x * x) == :re_entrant
}

fn has_newest_row(seed: u64, keys: Str, row: Str) -> Bool {
  after(seed, keys).side().words().contains("falls ground {row} ")
}

test "the notebook says top with ground 3 m higher in the mist, but not 4 m" {
  expect has_newest_row(1, false_top_1, "29 160° SE 10° top")
  expect has_newest_row(910, near_910 + "w", "34 140° W 14° spur")
  expect has_newest_row(446, near_446, "37 230° N 14° spur")
  expect has_newest_row(910, near_910 + "aaaw", "34 110° W 14° spur")
}
