// What a walker can see of the ground through the mist. Nothing here says where she is.
import ./compass { Point, bearing_of, nearest_point }
import ./geometry { Column, Node, Row, Side, last_column, last_row, rounded, spacing }
import ./terrain { GridColumn, GridRow, Height, Terrain }

// She can see this many nodes, which is 60 m.
pub const sight = 3

// Ground that's gentler than this looks level.
const least_degrees = 3

// No ground in sight of a top is more than this many metres above it.
const max_rise_from_top = 3

// A height above the walker's feet, in metres.
pub type Rise = Int where -2000 <= it <= 2000
pub type Degrees = Int where 0 <= it <= 90

// `falls` is none on level ground.
pub data Slope { falls: Point?, degrees: Degrees }

// The slope underfoot, the rise to the edge of the mist at each point of the compass, and whether
// each side of the fence is in sight.
pub data Reading { slope: Slope, rim: [Rise; 8], fences: [Bool; 4] = [false; 4] }

// The ground at a node that's `east` and `north` nodes from the walker.
pub data Patch { east: Int, north: Int, rise: Rise, slope: Slope, is_past_fence: Bool }

pub data Sighting { reading: Reading, patches: List<Patch> }

pub table Shape | word: Str    | phrase: Str {
  top           | "top"        | "on a top"
  saddle        | "saddle"     | "in a saddle"
  shoulder      | "shoulder"   | "on a shoulder"
  spur          | "spur"       | "on a spur"
  re_entrant    | "re-entrant" | "in a re-entrant"
  flat          | "flat"       | "on flat ground"
  hillside      | "hillside"   | "on an open hillside"
}

// Whether a sighting is the whole view from this node, and holds nothing else.
pub spec fn is_view_from(terrain: Terrain, node: Node, sighting: Sighting) -> Bool {
  opaque
  read(terrain, node) returns _
    and sighting.reading == read(terrain, node)
    and has_fences_in_sight(sighting.reading, node)
    and every patch in sighting.patches { is_true_patch(terrain, node, patch) }
    and every east in -3..=3 {
      every north in -3..=3 {
        if is_in_mist(east, north) { has_patch(sighting.patches, east, north) }
      }
    }
}

// A side of the fence is in sight just when the edge of the mist is past it.
spec fn has_fences_in_sight(reading: Reading, node: Node) -> Bool {
  reading.has_fence(:north) == (20 * (node.row + 3) > 1600)
    and reading.has_fence(:east) == (20 * (node.column + 3) > 2000)
    and reading.has_fence(:south) == (node.row - 3 < 0)
    and reading.has_fence(:west) == (node.column - 3 < 0)
}

// The mist shows the nodes that are less than 64 m away.
pub spec fn is_in_mist(east: Int, north: Int) -> Bool {
  claim result == (20 * 20 * (east * east + north * north) < 64 * 64)

  east.abs() <= 3 and north.abs() <= 3 and 20 * 20 * (east * east + north * north) < 64 * 64
}

spec fn has_patch(patches: [Patch], east: Int, north: Int) -> Bool {
  any patch in patches { patch.east == east and patch.north == north }
}

// The nearer ground is measured as the figures at the edge and the slope underfoot are.
spec fn is_true_patch(terrain: Terrain, node: Node, patch: Patch) -> Bool {
  column = node.column + patch.east
  row = node.row + patch.north
  feet = terrain.node_height(node.column, node.row)
  is_in_mist(patch.east, patch.north)
    and -50 < 100 * patch.rise + feet - terrain.node_height(column, row) <= 50
    and patch.slope == slope_at(terrain, column, row)
    and patch.is_past_fence == not (0 <= 20 * column <= 2000 and 0 <= 20 * row <= 1600)
}

pub fn look(terrain: Terrain, node: Node) -> Sighting {
  claim is_view_from(terrain, node, result)

  feet = terrain.node_height(node.column, node.row)
  var patches = List<Patch>()
  for north in -sight..sight + 1 {
    invariant every patch in patches { is_true_patch(terrain, node, patch) }

    for east in -sight..sight + 1 {
      invariant has_patches_before(patches, east, north)

      if east * east + north * north > sight * sight + 1 { continue }
      column = node.column + east
      row = node.row + north
      patches.push(Patch {
        east,
        north,
        rise: rise(feet, terrain.node_height(column, row)),
        slope: slope_at(terrain, column, row),
        is_past_fence: not (0 <= column <= last_column and 0 <= row <= last_row),
      })
    }
  }

  Sighting { reading: read(terrain, node), patches }
}

// Whether nothing is missing so far, going from west to east along each row from the south.
spec fn has_patches_before(patches: [Patch], next_east: Int, next_north: Int) -> Bool {
  every east in -3..=3 {
    every north in -3..=3 {
      is_done = north < next_north or (north == next_north and east < next_east)
      if is_done and is_in_mist(east, north) { has_patch(patches, east, north) }
    }
  }
}

pub fn read(terrain: Terrain, node: Node) -> Reading {
  // Each figure at the edge of the mist is the map's difference in height, to the nearest metre.
  claim every point: Point {
    (
      100 * result.rise_to(point)
        + terrain.node_height(node.column, node.row)
        - terrain.node_height(node.column + point.across, node.row + point.up)
    ).abs() <= 50
  }

  claim has_fences_in_sight(result, node)
  claim result.slope == slope_at(terrain, node.column, node.row)

  feet = terrain.node_height(node.column, node.row)
  var rim: [Rise; 8] = [0; 8]
  for point in Point.all {
    rim[Int(point)] =
      rise(feet, terrain.node_height(node.column + point.across, node.row + point.up))
  }

  var fences = [false; 4]
  for side in Side.all {
    fences[Int(side)] = node.place().metres_to(side) < sight * spacing
  }

  Reading { slope: slope_at(terrain, node.column, node.row), rim, fences }
}

fn rise(from: Height, to: Height) -> Rise { (to - from + 50).floor_div(100) }

pub fn slope_at(terrain: Terrain, column: GridColumn, row: GridRow) -> Slope {
  drop_east = terrain.node_height(column - 1, row) - terrain.node_height(column + 1, row)
  drop_north = terrain.node_height(column, row - 1) - terrain.node_height(column, row + 1)
  gradient = F64(drop_east * drop_east + drop_north * drop_north).sqrt() / F64(200 * spacing)
  degrees = rounded(gradient.atan().to_degrees())
  if degrees < least_degrees { return Slope { falls: none, degrees } }
  Slope { falls: nearest_point(bearing_of(drop_east, drop_north)), degrees }
}

pub fn Reading.rise_to(self, point: Point) -> Rise { @rim[Int(point)] }

pub fn Reading.has_fence(self, side: Side) -> Bool { @fences[Int(side)] }

// Names the landform, going only by what the walker sees.
pub fn Sighting.shape(self) -> Shape {
  // The harm that must never happen: reading "top" with plainly higher ground in sight.
  claim if result is :top {
    every patch in @patches { patch.rise <= 3 } and every rise in @reading.rim { rise <= 3 }
  }

  // A pointed summit can stand inside the figures at the edge, or between two of them.
  is_overlooked = @patches.any(patch => patch.rise > max_rise_from_top)
  if @reading.is_falling_away() and not is_overlooked { :top } else { @reading.other_shape() }
}

// A view leaves nothing out, so that holds of the ground itself, even past the fence.
pub proof fn top_is_not_overlooked(
  terrain: Terrain,
  node: Node,
  sighting: Sighting,
  east: Int,
  north: Int,
) {
  require is_view_from(terrain, node, sighting), is_in_mist(east, north)
  claim if sighting.shape() is :top {
    terrain.node_height(node.column + east, node.row + north)
      < terrain.node_height(node.column, node.row) + 350
  }

  // That ground has a patch in the view, and `shape` looks at every patch.
  prove has_patch(sighting.patches, east, north)
}

// The mist gives nearby ground on the map the slope that she'd find underfoot if she went there.
pub proof fn slope_is_foreseen(
  terrain: Terrain,
  from: Node,
  before: Sighting,
  to: Node,
  after: Sighting,
) {
  spec east = to.column - from.column
  spec north = to.row - from.row

  require is_view_from(terrain, from, before), is_view_from(terrain, to, after)
  require is_in_mist(east, north)

  claim any patch in before.patches {
    patch.east == east
      and patch.north == north
      and patch.slope == after.reading.slope
      and not patch.is_past_fence
  }
}

// The opposite harm: the summit losing its name. Ground past the fence could be higher than it.
pub proof fn summit_is_a_top(terrain: Terrain, sighting: Sighting) {
  spec summit = terrain.summit

  require is_clear_of_fence(summit), is_view_from(terrain, summit, sighting)

  claim if read(terrain, summit) returns _ {
    (sighting.shape() is :top) == (sighting.reading.rim.count(rise => rise < 0) >= 6)
  }

  prove every patch in sighting.patches { patch.rise <= 0 } by {
    no_higher_than_summit(terrain, summit.column + patch.east, summit.row + patch.north)
  }

  if read(terrain, summit) returns reading {
    prove every point: Point { reading.rise_to(point) <= 0 } by {
      no_higher_than_summit(terrain, summit.column + point.across, summit.row + point.up)
    }
  }
}

// Whether all the ground in sight of this node is on the map.
pub fn is_clear_of_fence(node: Node) -> Bool {
  sight <= node.column <= last_column - sight and sight <= node.row <= last_row - sight
}

proof fn no_higher_than_summit(terrain: Terrain, column: Column, row: Row) {
  claim terrain.node_height(column, row)
    <= terrain.node_height(terrain.summit.column, terrain.summit.row)

  spec node = Node { column, row }
  prove terrain.node_height(node.column, node.row)
    <= terrain.node_height(terrain.summit.column, terrain.summit.row)
}

fn Reading.is_falling_away(self) -> Bool {
  @rim.all(rise => rise <= 0) and @rim.count(rise => rise < 0) >= 6
}

// Names ground that isn't a top.
fn Reading.other_shape(self) -> Shape {
  rises_both_ways = Point.all.any(way => @rise_to(way) > 0 and @rise_to(way.turned(4)) > 0)
  falls_both_ways = Point.all.any(way => @rise_to(way) < 0 and @rise_to(way.turned(4)) < 0)
  is_gentle = @slope.degrees <= 8
  if is_gentle and rises_both_ways and falls_both_ways { return :saddle }
  if is_gentle and Point.all.any(way => @bend(way) <= -8) { return :shoulder }

  falls = @slope.falls else return :flat
  across = @bend(falls.turned(2))
  if across <= -8 { :spur } else if across >= 5 { :re_entrant } else { :hillside }
}

// This is below zero if the ground bulges along a line through the walker, and above if it sags.
fn Reading.bend(self, way: Point) -> Int { @rise_to(way) + @rise_to(way.turned(4)) }
