// Simple ground for tests, whose slopes can be worked out by hand.
import ./geometry { Place, rounded }
import ./mountain { Mountain }
import ./terrain { Terrain }

// A flat slope that's 900 m high in the south-west corner. The rises are in percent.
pub fn plane(rise_east: Int, rise_north: Int) -> Terrain {
  Terrain.new((column, row) => 90_000 + 20 * (column * rise_east + row * rise_north))
}

// A 900 m cone in the middle of the map, at (1000, 800), whose sides fall by 30%.
pub fn cone() -> Terrain {
  Terrain.new((column, row) => 90_000 - rounded(600.0 * F64(column - 50).hypot(F64(row - 40))))
}

// Its foot is 400 m south of the middle of the map.
pub fn mountain_of(terrain: Terrain) -> Mountain {
  Mountain { terrain, foot: Place { east: 1000, north: 400 }, lesser_tops: [] }
}
