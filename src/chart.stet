// The map: what goes on it, where, and in what order. projection.stet finds the dots and cells, and
// sheet.stet holds what's drawn in them.
import colors { ColorSupport }
import extra/tui { Frame }
import ./contours { Contours, Interval }
import ./geometry { Node, Place, Spot, last_column, last_row, rounded }
import ./ground { slope_at }
import ./ink { Ink }
import ./mountain { Mountain }
import ./notebook { Mark }
import ./projection { Projection }
import ./route { Route }
import ./sheet { Sheet }
import ./symbol { Symbol, at_foot }
import ./terrain { Terrain }

pub type Chart {
  pub readonly projection: Projection,
  pub readonly interval: Interval,
  route: Route,
  sheet: Sheet,
}

// Returns the whole map, or with `zoom_on`, a closer look at the part of it around that place.
pub fn Chart.new(
  mountain: Mountain,
  columns: Size,
  rows: Size,
  zoom_on: Place? = none,
  route: Route = :ascent,
) -> Chart {
  terrain = mountain.terrain
  projection = Projection(columns, rows, zoom_on)
  contours = Contours(terrain, projection)
  var chart = Chart { projection, interval: contours.interval, route, sheet: Sheet(columns, rows) }
  contours.draw(edit chart.sheet)
  if route is :descent { chart.shade_crags(terrain) }
  for top in mountain.lesser_tops { chart.draw_top(terrain, top.place(), :top) }
  chart.draw_top(terrain, terrain.summit.place(), :summit)
  chart.draw_symbol(mountain.foot, at_foot(route))
  contours.label(edit chart.sheet)
  chart
}

// This goes by the nodes and not by the dots, since the corner of a crag can lie between two dots.
fn Chart.shade_crags(edit self, terrain: Terrain) {
  for row in 0..=last_row {
    for column in 0..=last_column {
      if @route.is_crag(slope_at(terrain, column, row)) { @shade_crag(Node { column, row }) }
    }
  }
}

fn Chart.shade_crag(edit self, node: Node) {
  (north_west, south_east) = node.corners()
  (left, top) = @projection.cell_at(north_west)
  (right, bottom) = @projection.cell_at(south_east)
  for row in top..=bottom {
    for column in left..=right { @sheet.shade_crag(column, row) }
  }
}

// A top's height goes to the right of its symbol, or to the left if the edge would cut it short.
fn Chart.draw_top(edit self, terrain: Terrain, place: Place, symbol: Symbol) {
  (column, row) = @projection.cell_in_view(place) else return
  metres = "{(terrain.height_at(place) + 50) / 100}"
  fits_on_right = column + metres.size < @projection.columns
  first = if fits_on_right { column + 1 } else { column - metres.size }
  @sheet.write_number(first, row, metres, :lettering)
  @sheet.put_symbol(column, row, symbol)
}

pub fn Chart.draw_symbol(edit self, place: Place, symbol: Symbol) {
  (column, row) = @projection.cell_at(place)
  @sheet.put_symbol(column, row, symbol)
}

// Returns the symbol that shows on this place, if it's in view and has one.
pub fn Chart.symbol_at(self, place: Place) -> Symbol? {
  (column, row) = @projection.cell_at(place)
  @sheet.symbol_at(column, row)
}

// Numbers her marks where there's room, latest first. Nothing may be drawn after this, since a
// number that was then covered would already have wiped out the lettering that it touched.
pub fn Chart.number_marks(edit self, marks: [Mark]) {
  for index, mark in reverse marks {
    digits = "{index + 1}"
    if not mark.is_top and @has_room_for(mark.place, digits) { @number_mark(mark.place, digits) }
  }
}

// This doesn't look for room first.
pub fn Chart.number_mark(edit self, place: Place, digits: Str) {
  (first, row) = @start_of(place, digits) else return
  @sheet.write_number(first, row, digits, :guess)
}

// A mark's number starts on its place, or as near to it as the edge allows. This is none if that's
// out of view.
fn Chart.start_of(self, place: Place, digits: Str) -> (Int, Int)? {
  (column, row) = try @projection.cell_in_view(place)
  (min(column, @projection.columns - digits.size), row)
}

fn Chart.has_room_for(self, place: Place, digits: Str) -> Bool {
  (first, row) = @start_of(place, digits) else return false
  @sheet.has_room_for_mark(first, row, digits.size)
}

// Draws a cross, which shows a place to the nearest dot, where a letter would show only its cell.
pub fn Chart.cross(edit self, place: Place, ink: Ink) {
  (x, y) = @projection.dot_at(place.spot())
  for offset in -2..=2 {
    @sheet.plot(x + offset, y, ink)
    @sheet.plot(x, y + offset, ink)
  }
}

// Joins each spot to the next.
pub fn Chart.draw_track(edit self, spots: [Spot], ink: Ink) {
  [first, ..] = spots else return
  var from = @projection.dot_at(first)
  for spot in spots[1..] {
    to = @projection.dot_at(spot)
    @draw_line(from, to, ink)
    from = to
  }
}

fn Chart.draw_line(edit self, from: (Int, Int), to: (Int, Int), ink: Ink) {
  (across, down) = (to.0 - from.0, to.1 - from.1)
  length = max(max(across.abs(), down.abs()), 1)
  for done in 0..=length {
    part = F64(done) / F64(length)
    @sheet.plot_track(from.0 + rounded(part * F64(across)), from.1 + rounded(part * F64(down)), ink)
  }
}

pub fn Chart.paint(self, palette: ColorSupport = :true_color) -> Frame {
  @sheet.paint(@route, palette)
}
