// What's on the map, and where. The marks' numbers are in numbers.tests.
import ./app
import ./geometry { map_height, map_width }
import ./ground
import ./hills
import ./screens { Screen }
import ./terrain { Height }

test "north is up, and the summit, the start and the index contours are labelled" {
  lines = Screen(Chart(hills.mountain_of(hills.cone()), 50, 20).paint()).chars()
  expect lines[10][25..29] == "▲900".char_list() and lines[15][25] == 'S'

  // The 800 m contour is 333 m from the summit, and a cell is 40 m wide and 80 m high.
  var labels = 0
  for row, line in lines {
    for column in 1..49 {
      if line[column - 1..column + 2] != "800".char_list() { continue }
      label = Place { east: 40 * column + 20, north: 1560 - 80 * row }
      expect (label.distance_to(Place { east: 1000, north: 800 }) - 333).abs() <= 30
      labels += 1
    }
  }

  expect labels > 0
}

test "every corner of the map is on the chart, zoomed or not" {
  corner = Place { east: each(0, 2000), north: each(0, 1600) }
  var chart = Chart(hills.mountain_of(hills.cone()), 50, 20, each(none, corner))
  chart.draw_symbol(corner, :mark)
  row = if corner.north == 0 { 19 } else { 0 }
  expect Screen(chart.paint()).chars()[row][if corner.east == 0 { 0 } else { 49 }] == 'X'
}

test "a height is shown whole or not at all" {
  cone = hills.mountain_of(hills.cone())
  for east in 1000..=1160 by 40 {
    var numbered = Chart(cone, 50, 20), crossed = Chart(cone, 50, 20)
    numbered.number_mark(Place { east, north: 760 }, "7")
    expect Screen(numbered.paint()).chars()[10][22..32].filter(char => char.is_digit()) == ['7']
    crossed.cross(Place { east, north: 760 }, :pencil)
    expect Screen(crossed.paint()).chars()[10][22..32].count(char => char.is_digit()) is 0 | 3
  }

  // This summit is in the bottom right corner.
  corner = Screen(Chart(hills.mountain_of(hills.plane(10, -20)), 50, 20).paint()).chars()
  expect corner[19][45..] == "1100▲".char_list()
}

test "each track has its own colour, and a cell that both cross keeps the dots of both" {
  var chart = Chart(hills.mountain_of(hills.plane(0, 0)), 50, 20)
  chart.draw_track([Spot { east: -200, north: 1590 }, Spot { east: 70, north: 1590 }], :guess)
  chart.draw_track([Spot { east: 50, north: 1530 }, Spot { east: 110, north: 1530 }], :truth)
  expect Screen(chart.paint()).chars()[0][..4] == "⠉⣉⣀ ".char_list()
  expect Screen(chart.paint()).rows[0][..3].map(cell => cell.style.color)
    == [Ink.guess.color, Ink.both_tracks.color, Ink.truth.color]
}

// These are all near the summit and its height, so that they often run into each other.
type Across = Int where 0 <= it <= 7
type Down = Int where 0 <= it <= 1
data Near { across: Across, down: Down }
type Overlay = number(Near) | letter(Near) | cross(Near) | believed(Near, Near) | walked(Near, Near)

fn Near.place(self) -> Place { Place { east: 960 + 40 * @across, north: 780 - 80 * @down } }

const cone_ground = hills.cone()
const cone_chart = Chart(hills.mountain_of(cone_ground), 50, 20)

test "whatever is drawn over the map, all that's left in brown is just as the map had it" (
  overlays: List<Overlay>,
) {
  var chart = copy cone_chart
  for overlay in overlays {
    match overlay {
      :number(at) => chart.number_mark(at.place(), "12")
      :letter(at) => chart.draw_symbol(at.place(), :walker)
      :cross(at) => chart.cross(at.place(), :pencil)
      :believed(from, to) => chart.draw_track([from.place().spot(), to.place().spot()], :guess)
      :walked(from, to) => chart.draw_track([from.place().spot(), to.place().spot()], :truth)
    }
  }

  var contours_only = Sheet(50, 20)
  Contours(cone_ground, cone_chart.projection).draw(edit contours_only)
  bare = Screen(contours_only.paint(:ascent, :true_color))
  for row, cells in Screen(chart.paint()).rows {
    for column, cell in cells {
      is_brown = [Ink.contour, :index_contour].any(ink => ink.color == cell.style.color)
      if is_brown and not cell.char.is_digit() { expect cell == bare.at(column, row) }
    }
  }
}

test "every number on a mountain's map is the height of the top beside it, or of a contour under it" {
  invented = mountain.invent(u64(each(1..5)))
  terrain = invented.terrain
  (columns, rows) = each((50, 21), (110, 46))
  chart = Chart(invented, columns, rows, each(none, terrain.summit.place()))
  var picture = Screen(chart.paint()).chars()
  for top in invented.lesser_tops + [terrain.summit] {
    (column, row) = chart.projection.cell_in_view(top.place()) else continue
    expect picture[row][column] == if top == terrain.summit { '▲' } else { '•' }
    digits = "{rounded(F64(terrain.height_at(top.place())) / 100.0)}".char_list()
    first = if column + digits.size < columns { column + 1 } else { column - digits.size }
    expect picture[row][first..first + digits.size] == digits
    for at in 0..digits.size { picture[row][first + at] = ' ' }
  }

  // The numbers that are left are on contours.
  var labels = 0
  for row, line in picture {
    var digits = "", under = List<Height>()
    for column, char in line + [' '] {
      if char.is_digit() {
        digits.push_char(char)
        under.append(heights_in_cell(chart, terrain, column, row))
      } else if digits.to_int() is some(metres) {
        expect metres % 50 == 0
        expect under.any(height => height < 100 * metres)
          and under.any(height => height >= 100 * metres)
        labels += 1
        digits.clear()
        under.clear()
      }
    }
  }

  expect labels > 0
}

// Returns the heights under a cell's dots, and under those that touch them.
fn heights_in_cell(chart: Chart, terrain: Terrain, column: Int, row: Int) -> List<Height> {
  var heights = List<Height>()
  for x in 2 * column - 1..=2 * column + 2 {
    for y in 4 * row - 1..=4 * row + 4 {
      if chart.projection.place_of_dot(x, y) is some(place) {
        heights.push(terrain.height_at(place))
      }
    }
  }

  heights
}

// A slow model of the grey cells, which tries every place on the map and asks the notebook's slope.
fn cells_with_crags(chart: Chart, terrain: Terrain) -> Set<(Int, Int)> {
  degrees = List.filled_by(101 * 81, at => {
    ground.read(terrain, Node { column: at % 101, row: at / 101 }).slope.degrees
  })

  var cells = Set<(Int, Int)>()
  for east in 0..=2000 {
    for north in 0..=1600 {
      place = Place { east, north }
      node = place.nearest_node()
      if degrees[101 * node.row + node.column] < 23 { continue }
      if chart.projection.cell_in_view(place) is some(cell) { cells.add(cell) }
    }
  }

  cells
}

fn expect_true_greys(hill: Mountain, columns: Size, rows: Size, zoom_on: Place?) {
  chart = Chart(hill, columns, rows, zoom_on, :descent)
  expect Set.of(Screen(chart.paint()).greys()) == cells_with_crags(chart, hill.terrain)
}

type Columns = Int where 50 <= it <= 150
type Rows = Int where 21 <= it <= 60

const craggy = mountain.invent(11)

test "at any size and zoom, a cell is grey just when some place in it is a crag" (
  columns: Columns,
  rows: Rows,
  zoom_on: Place?,
) {
  set_time_limit(120s)
  expect_true_greys(craggy, columns, rows, zoom_on)
}

test "a slope of 23° is grey right up to the fence, and one of 22° isn't grey at all" {
  (columns, rows) = each((50, 21), (50, 60), (115, 46))
  zoom_on = each(none, Place { east: 0, north: 0 }, Place { east: 2000, north: 1600 })
  expect_true_greys(hills.mountain_of(hills.plane(42, 0)), columns, rows, zoom_on)
  gentler = Chart(hills.mountain_of(hills.plane(41, 0)), columns, rows, zoom_on, :descent)
  expect Screen(gentler.paint()).greys().is_empty()
}

// Its sides are crags all the way out to the fence.
const steep_plane = hills.mountain_of(hills.plane(42, 0))

test "at any size and zoom, whatever is drawn for a place on the fence is on the paper" (
  width: Columns,
  rows: Rows,
  place: Place,
  is_zoomed: Bool,
) {
  set_time_limit(120s)

  // The view never makes a chart wider than the map needs.
  columns = min(width, projection.columns_for(rows))
  for on_fence in [
    Place { ..place, north: 0 },
    Place { ..place, north: map_height },
    Place { ..place, east: 0 },
    Place { ..place, east: map_width },
  ] {
    zoom_on = if is_zoomed { on_fence } else { none }
    paper = Screen(Chart(steep_plane, columns, rows, zoom_on).paint())
    var chart = Chart(steep_plane, columns, rows, zoom_on, :descent)
    chart.draw_track([place.spot(), on_fence.spot()], :truth)
    chart.draw_top(steep_plane.terrain, on_fence, :top)
    chart.number_mark(on_fence, "77")

    drawn = Screen(chart.paint())
    expect drawn.find_all("77").size == 1
    for row, cells in drawn.rows {
      for column, cell in cells {
        if paper.at(column, row).style.background is :usual {
          expect cell.char == ' ' and cell.style.background is :usual
        }
      }
    }
  }
}

test "a top or a mark on the south fence is in the paper's last row, with a blank row under it" {
  (seed, keys, text, size, bottom) = each(
    (220, "zz", "•1003", (80, 24), 21),
    (220, "zz", "•1003", (80, 25), 21),
    (1, "mSSSSSSm", "1", (80, 24), 21),
    (1, "mSSSSSSm", "1", (80, 25), 21),
    (1, "mSSSSSSm", "1", (80, 27), 22),
    (1, "mSSSSSSm", "1", (110, 37), 33),
  )
  screen = screens.of(app.replay(u64(seed), keys), size)
  (column, _) = screen.find_all(text).first_where(((_, row)) => row == bottom)
    else panic("{text} isn't in row {bottom}")

  expect screen.at(column, bottom).style.background != :usual
  if size != (80, 24) {
    under = screen.rows[bottom + 1][..size.0 - 30]
    expect under.all(cell => cell.char == ' ' and cell.style.background is :usual)
  }
}
