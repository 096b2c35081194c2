// Checks a drawing of the mist against the map's heights, going by what the help says it means.
// It uses nothing from ground, compass or panel, so that it can't share a mistake with them.
import ./geometry { Place, place_at }
import ./route { Route }
import ./screens { Cell, Screen, rgb }
import ./terrain { Terrain }

// Both go clockwise from north.
const names: List<Text> = ["N", "NE", "E", "SE", "S", "SW", "W", "NW"]
const arrows = "↑↗→↘↓↙←↖"

// `feet` is a grid point that's at least 80 m inside the fence, so all that's seen is on the map.
pub fn expect_view_from(mist: Screen, terrain: Terrain, feet: Place, route: Route = :ascent) {
  expect_figures(mist, terrain, feet)
  expect_patches(mist, terrain, feet, route)
}

// Returns the text that's drawn in reverse, which picks out one figure.
pub fn highlighted(mist: Screen) -> Text {
  mist.rows
    .flat_map(cells => cells.filter(cell => cell.style.reverse))
    .map(cell => "{cell.char}")
    .join("")
}

// Returns the figure that a clue's words quote, as the mist has it.
pub fn label_for(words: Str) -> Text {
  match words.words().list()[..] {
    ["rise", metres, "m", "to", "the", way] => "{way} +{metres}"
    ["fall", metres, "m", "to", "the", way] => "{way} -{metres}"
    ["stay", "level", "to", "the", way] => "{way} 0"
    else => panic("can't read {words}")
  }
}

pub fn without_highlight(take mist: Screen) -> Screen {
  for edit cells in mist.rows {
    for edit cell in cells {
      if not cell.style.reverse { continue }
      cell.style.reverse = false
      cell.style.bold = false
    }
  }

  mist
}

// The height in centimetres, this many grid points east and north of her feet.
fn height(terrain: Terrain, feet: Place, east: Int, north: Int) -> Int {
  place = place_at(feet.east + 20 * east, feet.north + 20 * north) else panic("it's off the map")
  terrain.height_at(place)
}

// How many degrees a direction is from the point of the compass that has this number.
fn degrees_off(east: Int, north: Int, point: Int) -> F64 {
  off = F64(east).atan2(F64(north)).to_degrees() - F64(45 * point)
  (off - 360.0 * (off / 360.0).round()).abs()
}

fn expect_figures(mist: Screen, terrain: Terrain, feet: Place) {
  (her_column, her_row) = mist.find("@")
  edges = [(0, 3), (2, 2), (3, 0), (2, -2), (0, -3), (-2, -2), (-3, 0), (-2, 2)]
  for point, (east, north) in edges {
    metres = (height(terrain, feet, east, north) - terrain.height_at(feet) + 50).floor_div(100)
    (before, row) = mist.find(" {names[point]} {if metres > 0 { "+" } else { "" }}{metres} ")

    // A figure's middle is about three columns on, and a row is as tall as two columns are wide.
    expect degrees_off(before + 3 - her_column, 2 * (her_row - row), point) < 15.0
  }
}

fn expect_patches(mist: Screen, terrain: Terrain, feet: Place, route: Route) {
  (her_column, her_row) = mist.find("@")
  var shades = List<(Int, Int)>()
  for east in -3..=3 {
    for north in -3..=3 {
      if F64(20 * east).hypot(F64(20 * north)) >= 64.0 { continue }
      cell = mist.at(her_column + 2 * east, her_row - north)
      (red, green, blue) = rgb(cell.style.background)
      shades.push((height(terrain, feet, east, north), red + green + blue))
      if (east, north) == (0, 0) { continue }
      expect_slope(
        cell,
        height(terrain, feet, east - 1, north) - height(terrain, feet, east + 1, north),
        height(terrain, feet, east, north - 1) - height(terrain, feet, east, north + 1),
        route,
      )
    }
  }

  // Higher ground is never darker, and within 20 m of her feet each metre up is lighter.
  level = terrain.height_at(feet)
  for (high, high_shade) in shades {
    for (low, low_shade) in shades {
      if high >= low { expect high_shade >= low_shade }
      if high >= low + 100 and level - 2000 <= low and high <= level + 2000 {
        expect high_shade > low_shade
      }
    }
  }
}

// The drops are in centimetres, over the 40 m between the grid points on either side.
fn expect_slope(cell: Cell, drop_east: Int, drop_north: Int, route: Route) {
  degrees = (F64(drop_east).hypot(F64(drop_north)) / 4000.0).atan().to_degrees().round()
  expect cell.style.bold == (degrees >= 15.0)
  expect (cell.char == '·') == (degrees < 3.0)
  expect (cell.char == '^') == (route is :descent and degrees >= 23.0)
  if degrees >= 3.0 and cell.char != '^' {
    point = arrows.char_list().find(cell.char) else panic("{cell.char} isn't an arrow")
    expect degrees_off(drop_east, drop_north, point) <= 22.5
  }
}
