// Where each place on the map goes on the screen. A cell is a Braille character, which is two dots
// wide and four dots high. Dots and cells are counted from the top left, and may be out of view.
import ./geometry { Northing, Place, Spot, map_height, map_width, place_at, rounded }

const zoom = 2.5

// A point on the very edge of the view is half a dot from the outermost dot, so it could round to
// the next one, which is out of view. The extra thousandth allows for the error in floating point.
const edge_reach = 0.501

pub type Projection {
  pub readonly columns: Size,
  pub readonly rows: Size,
  pub readonly metres_per_dot: F64,
  // Where the top left dot is.
  west: F64,
  north: F64,
  // The first and last rows that have some of the map in them, and so have paper. A view that's
  // taller than the map has blank rows above and below these.
  first_paper_row: Int,
  last_paper_row: Int,
}

// Fits the whole map into this many cells, or with `zoom_on`, the part of it around that place.
pub fn Projection.new(columns: Size, rows: Size, zoom_on: Place? = none) -> Projection {
  require columns > 0, rows > 0

  fit = max(F64(map_width) / F64(2 * columns), F64(map_height) / F64(4 * rows))
  metres_per_dot = if zoom_on is none { fit } else { fit / zoom }
  middle = zoom_on else Place { east: map_width / 2, north: map_height / 2 }
  width = metres_per_dot * F64(2 * columns)
  height = metres_per_dot * F64(4 * rows)
  west = window_start(middle.east, width, map_width) + metres_per_dot / 2.0
  north = window_start(middle.north, height, map_height) + height - metres_per_dot / 2.0

  northings = List.filled_by(4 * rows, y => Northing.of(rounded(north - F64(y) * metres_per_dot)))
  (some(first), some(last)) = (
    northings.find_where(metres => metres is not none),
    northings.find_last_where(metres => metres is not none),
  ) else panic("some of the map is always in view")

  Projection {
    columns,
    rows,
    metres_per_dot,
    west,
    north,
    first_paper_row: first / 4,
    last_paper_row: last / 4,
  }
}

// Centres a window on `middle` as far as the map's edges allow.
fn window_start(middle: Int, window: F64, whole: Int) -> F64 {
  spare = F64(whole) - window
  if spare <= 0.0 { spare / 2.0 } else { (F64(middle) - window / 2.0).clamp(0.0, spare) }
}

// Returns how many columns the whole map needs, if it's to fill this many rows.
pub fn columns_for(rows: Size) -> Int { (2 * rows * map_width).ceil_div(map_height) }

pub fn Projection.metres_per_column(self) -> F64 { 2.0 * @metres_per_dot }

// This is none for a dot that's past the fence.
pub fn Projection.place_of_dot(self, x: Int, y: Int) -> Place? {
  place_at(rounded(@west + F64(x) * @metres_per_dot), rounded(@north - F64(y) * @metres_per_dot))
}

// Returns the nearest dot, but keeps a place that's on the map on the paper. The dot that's nearest
// to a place on the fence can be just past it, in a blank row.
pub fn Projection.dot_at(self, spot: Spot) -> (Int, Int) {
  x = nearest_dot((F64(spot.east) - @west) / @metres_per_dot, 2 * @columns)
  y = nearest_dot((@north - F64(spot.north)) / @metres_per_dot, 4 * @rows)
  needs_paper = spot.on_map() is not none and 0 <= y < 4 * @rows
  (x, if needs_paper { y.clamp(4 * @first_paper_row, 4 * @last_paper_row + 3) } else { y })
}

// `position` is measured in dots, along a line that has `count` of them in view.
fn nearest_dot(position: F64, count: Int) -> Int {
  is_in_view = -edge_reach <= position <= F64(count - 1) + edge_reach
  if is_in_view { rounded(position).clamp(0, count - 1) } else { rounded(position) }
}

// Returns the column and the row.
pub fn Projection.cell_at(self, place: Place) -> (Int, Int) {
  (x, y) = @dot_at(place.spot())
  (x.floor_div(2), y.floor_div(4))
}

// Like `cell_at`, but it's none for a place that's out of view.
pub fn Projection.cell_in_view(self, place: Place) -> (Int, Int)? {
  (column, row) = @cell_at(place)
  if 0 <= column < @columns and 0 <= row < @rows { (column, row) } else { none }
}
