// Places on the map, and the grid on which its heights are kept. Distances are in metres.

pub const map_width = 2000
pub const map_height = 1600

// The distance between two neighbouring nodes of the grid.
pub const spacing = 20
pub const last_column = map_width / spacing
pub const last_row = map_height / spacing

pub type Easting = Int where 0 <= it <= map_width
pub type Northing = Int where 0 <= it <= map_height
pub type Column = Int where 0 <= it <= last_column
pub type Row = Int where 0 <= it <= last_row

// A place on the map, measured from its south-west corner.
pub data Place { east: Easting, north: Northing }

// Like a Place, but it may be off the map, as a walker's beliefs can be.
pub data Spot { east: Int, north: Int }

pub data Node { column: Column, row: Row }

// The four sides of the fence round the map.
pub type Side = north | east | south | west

// Returns none for a point that's off the map.
pub fn place_at(east: Int, north: Int) -> Place? {
  Place { east: try Easting.of(east), north: try Northing.of(north) }
}

pub fn Spot.on_map(self) -> Place? { place_at(@east, @north) }

pub fn Place.spot(self) -> Spot { Spot { east: @east, north: @north } }

pub fn Node.place(self) -> Place { Place { east: @column * spacing, north: @row * spacing } }

pub fn Place.nearest_node(self) -> Node {
  Node { column: (@east + spacing / 2) / spacing, row: (@north + spacing / 2) / spacing }
}

// Returns the north-west and south-east corners of the ground whose nearest node this is.
pub fn Node.corners(self) -> (Place, Place) {
  claim every place: Place {
    (place.nearest_node() == self)
      == (result.0.east <= place.east <= result.1.east
        and result.1.north <= place.north <= result.0.north)
  }

  Place { east, north } = @place()
  half = spacing / 2
  (
    Place { east: max(east - half, 0), north: min(north + half - 1, map_height) },
    Place { east: min(east + half - 1, map_width), north: max(north - half, 0) },
  )
}

pub fn Place.distance_to(self, other: Place) -> Int {
  // It's the straight distance, to the nearest metre.
  claim result >= 0 and 4 * @squared_distance_to(other) < (2 * result + 1) * (2 * result + 1)
  claim result == 0 or 4 * @squared_distance_to(other) >= (2 * result - 1) * (2 * result - 1)

  east = other.east - @east
  north = other.north - @north
  half_metres = (4 * (east * east + north * north)).isqrt()
  (half_metres + 1) / 2
}

pub spec fn Place.squared_distance_to(self, other: Place) -> Int {
  (other.east - @east) * (other.east - @east) + (other.north - @north) * (other.north - @north)
}

pub fn Place.metres_to(self, side: Side) -> Int {
  match side {
    :north => map_height - @north
    :east => map_width - @east
    :south => @north
    :west => @east
  }
}

pub fn rounded(value: F64) -> Int { value.round().to_int() else panic("a measure isn't finite") }

expect place_at(2000, 0) == Place { east: 2000, north: 0 }
expect place_at(2001, 0) is none and place_at(0, -1) is none
expect Place { east: 29, north: 30 }.nearest_node() == Node { column: 1, row: 2 }
