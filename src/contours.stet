// Finds which dots the contours pass through, and draws and labels them.
import ./ink { Ink, tint }
import ./projection { Projection }
import ./sheet { Sheet }
import ./terrain { Height, Terrain }

// The height between contours, in metres.
pub type Interval = Int where 5 <= it <= 100

pub type Contours {
  projection: Projection,
  pub readonly interval: Interval,
  summit_height: Height,
  // The height under each dot, row by row. It's none off the map.
  heights: List<Height?>,
}

pub fn Contours.new(terrain: Terrain, projection: Projection) -> Contours {
  var heights = List<Height?>()
  for y in 0..4 * projection.rows {
    for x in 0..2 * projection.columns {
      heights.push(projection.place_of_dot(x, y).map(place => terrain.height_at(place)))
    }
  }

  Contours {
    projection,
    interval: interval_for(projection.metres_per_dot),
    summit_height: terrain.height_at(terrain.summit.place()),
    heights,
  }
}

fn interval_for(metres_per_dot: F64) -> Interval {
  if metres_per_dot > 14.0 { 25 } else if metres_per_dot > 9.0 { 20 } else { 10 }
}

// Draws the contours, and tints the paper between them.
pub fn Contours.draw(self, edit sheet: Sheet) {
  for y in 0..4 * @projection.rows {
    for x in 0..2 * @projection.columns {
      height = @height_of_dot(x, y) else continue
      contour = @contour_on_dot(x, y).map(level => @ink_of(level))
      sheet.draw_ground(x, y, tint(@summit_height - height), contour)
    }
  }
}

// Writes heights on the index contours where they run across the page, well clear of other text.
// A label sits best on a contour that runs through the middle two dots of its row.
pub fn Contours.label(self, edit sheet: Sheet) {
  for (first_dot, last_dot) in [(1, 2), (0, 3)] {
    for row in 0..@projection.rows {
      top = 4 * row + first_dot
      bottom = 4 * row + last_dot
      for column in 2..@projection.columns - 2 {
        level = @index_level(2 * column, top, bottom) else continue
        runs_across = [-2, 3].all(x => @index_level(2 * column + x, top, bottom) == level)
        if runs_across and sheet.is_clear_around(column, row) {
          sheet.write_number(column - 1, row, "{level}", :index_contour)
        }
      }
    }
  }
}

// Returns the height of an index contour that crosses this short column of dots.
fn Contours.index_level(self, x: Int, top: Int, bottom: Int) -> Int? {
  for y in top..=bottom {
    if @contour_on_dot(x, y) is some(level) and @is_index(level) { return level }
  }

  none
}

// An index contour is darker than the rest, and has its height written on it.
fn Contours.is_index(self, level: Int) -> Bool {
  every_metres = if @interval <= 10 { 50 } else { 100 }
  level % every_metres == 0
}

fn Contours.ink_of(self, level: Int) -> Ink {
  if @is_index(level) { :index_contour } else { :contour }
}

// A contour is drawn on the dots that are at or above it, and have a neighbour below it.
fn Contours.contour_on_dot(self, x: Int, y: Int) -> Int? {
  height = try @height_of_dot(x, y)
  var lowest = height
  for (across, down) in [(1, 0), (-1, 0), (0, 1), (0, -1)] {
    if @height_of_dot(x + across, y + down) is some(beside) { lowest = min(lowest, beside) }
  }

  contour_between(height, lowest, @interval)
}

// Returns the height in metres of the highest contour that lies between two heights, if one does.
fn contour_between(high: Height, low: Height, interval: Interval) -> Int? {
  claim if result is some(level) { level % interval == 0 and low < 100 * level <= high }
  claim if result is none {
    every level: Int {
      if low < 100 * level <= high { level % interval != 0 }
    }
  }

  level = high / 100 / interval * interval
  if low < 100 * level { level } else { none }
}

fn Contours.height_of_dot(self, x: Int, y: Int) -> Height? {
  (across, down) = (2 * @projection.columns, 4 * @projection.rows)
  if 0 <= x < across and 0 <= y < down { @heights[y * across + x] } else { none }
}
