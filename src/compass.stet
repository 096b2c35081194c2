// Bearings, and the eight points of the compass.
import ./geometry { Place, rounded }

// Degrees clockwise from north.
pub type Bearing = Int where 0 <= it < 360

// `across` and `up` count the nodes east and north from the walker to the edge of the mist in that
// direction.
pub table Point | letters: Str | words: Str   | arrow: Str | across: Int | up: Int {
  north         | "N"          | "north"      | "↑"        | 0           | 3
  north_east    | "NE"         | "north-east" | "↗"        | 2           | 2
  east          | "E"          | "east"       | "→"        | 3           | 0
  south_east    | "SE"         | "south-east" | "↘"        | 2           | -2
  south         | "S"          | "south"      | "↓"        | 0           | -3
  south_west    | "SW"         | "south-west" | "↙"        | -2          | -2
  west          | "W"          | "west"       | "←"        | -3          | 0
  north_west    | "NW"         | "north-west" | "↖"        | -2          | 2
}

// Returns the point that's this many eighths of a turn clockwise.
pub fn Point.turned(self, eighths: Int) -> Point { Point.all[(Int(self) + eighths).floor_mod(8)] }

pub fn nearest_point(bearing: Bearing) -> Point { Point.all[(bearing + 22) / 45 % 8] }

pub fn bearing_of(east: Int, north: Int) -> Bearing {
  rounded(F64(east).atan2(F64(north)).to_degrees()).floor_mod(360)
}

pub fn bearing_between(from: Place, to: Place) -> Bearing {
  bearing_of(to.east - from.east, to.north - from.north)
}

expect bearing_of(0, 5) == 0 and bearing_of(5, 0) == 90 and bearing_of(-5, -5) == 225
expect bearing_of(-1, 1000) == 0
expect nearest_point(22) == :north and nearest_point(23) == :north_east
expect nearest_point(337) == :north_west and nearest_point(338) == :north
expect Point.north.turned(-2) == :west
expect Point.all.all(point => nearest_point(bearing_of(point.across, point.up)) == point)
