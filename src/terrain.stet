// The one set of heights from which both the map and the view in the mist are made.
import ./geometry { Easting, Node, Place, Row, last_column, last_row, spacing }

// Centimetres above the sea.
pub type Height = Int where 0 <= it <= 200_000

// A lesser top is higher than all the other ground for this many nodes each way, which is 80 m.
const top_reach = 4

// The grid goes this many nodes past each edge of the map. A walker at the fence sees three nodes
// past it, and the slope there takes one more. A top at the fence needs its whole reach too.
pub const margin = 4
expect margin >= top_reach

pub const grid_columns = last_column + 1 + 2 * margin
pub const grid_rows = last_row + 1 + 2 * margin

pub type GridColumn = Int where -margin <= it <= last_column + margin
pub type GridRow = Int where -margin <= it <= last_row + margin

// The rows run from south to north.
type Heights = List<Height> where it.size == grid_columns * grid_rows

pub type Terrain { heights: Heights, pub readonly summit: Node }
  // No node on the map is higher than the summit.
  claim every node: Node { height_of(@heights, node) <= height_of(@heights, @summit) }

fn index(column: GridColumn, row: GridRow) -> Int {
  (row + margin) * grid_columns + column + margin
}

fn height_of(heights: Heights, node: Node) -> Height { heights[index(node.column, node.row)] }

pub fn Terrain.new(survey: fn(GridColumn, GridRow) -> Height) -> Terrain {
  heights: Heights = List.filled_by(grid_columns * grid_rows, at => {
    survey(at % grid_columns - margin, at / grid_columns - margin)
  })

  Terrain { summit: highest_node(heights), heights }
}

fn highest_node(heights: Heights) -> Node {
  claim every node: Node { height_of(heights, node) <= height_of(heights, result) }

  var best = Node { column: 0, row: 0 }
  for row in 0..last_row + 1 {
    invariant every node: Node {
      if node.row < row { height_of(heights, node) <= height_of(heights, best) }
    }

    for column in 0..last_column + 1 {
      here = Node { column, row }
      if height_of(heights, here) > height_of(heights, best) { best = here }
    }
  }

  best
}

pub fn Terrain.node_height(self, column: GridColumn, row: GridRow) -> Height {
  @heights[index(column, row)]
}

// Blends the heights of the four nodes around a place.
pub fn Terrain.height_at(self, place: Place) -> Height {
  // Nowhere on the map is higher than the summit.
  claim result <= @node_height(@summit.column, @summit.row)

  // The map's dots mostly fall between nodes. There it's no higher or lower than those around it.
  claim @heights_around(place).any(height => height <= result)
    and @heights_around(place).any(height => height >= result)

  south = @height_on_row(place.east, place.north / spacing)
  north = @height_on_row(place.east, place.north.ceil_div(spacing))
  blend(south, north, place.north % spacing)
}

// The heights at the corners of its square. On a line of the grid, two corners are the same node.
spec fn Terrain.heights_around(self, place: Place) -> [Height; 4] {
  (west, east) = (place.east / 20, (place.east + 19) / 20)
  (south, north) = (place.north / 20, (place.north + 19) / 20)
  [
    @node_height(west, south),
    @node_height(east, south),
    @node_height(west, north),
    @node_height(east, north),
  ]
}

fn Terrain.height_on_row(self, east: Easting, row: Row) -> Height {
  claim result <= height_of(@heights, @summit)

  from = Node { column: east / spacing, row }
  to = Node { column: east.ceil_div(spacing), row }
  blend(height_of(@heights, from), height_of(@heights, to), east % spacing)
}

fn blend(from: Height, to: Height, metres: Int) -> Height {
  require 0 <= metres < spacing
  claim min(from, to) <= result <= max(from, to)

  from + (to - from) * metres / spacing
}

// The map, which samples the ground anywhere, agrees with the mist, which looks at nodes.
pub proof fn map_passes_through_nodes(terrain: Terrain, node: Node) {
  claim terrain.height_at(node.place()) == terrain.node_height(node.column, node.row)
}

// Returns the nodes, apart from the summit, that are higher than all the others in a square that
// reaches 80 m each way. The notebook sees less far, so it also says "top" of some smaller ones.
pub fn Terrain.lesser_tops(self) -> List<Node> {
  var tops = List<Node>()
  for column in 0..=last_column {
    for row in 0..=last_row {
      node = Node { column, row }
      if node != @summit and @is_top(node) { tops.push(node) }
    }
  }

  tops
}

fn Terrain.is_top(self, node: Node) -> Bool {
  height = @node_height(node.column, node.row)
  for east in -top_reach..=top_reach {
    for north in -top_reach..=top_reach {
      is_other = east != 0 or north != 0
      if is_other and @node_height(node.column + east, node.row + north) >= height { return false }
    }
  }

  true
}
