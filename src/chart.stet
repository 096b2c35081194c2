// Draws the contour map in Braille characters, each of which is two dots wide and four dots high.
import colors { ColorSupport }
import extra/tui { Color, Frame, Style }
import ./geometry { Node, Place, Spot, last_column, last_row, rounded }
import ./ground { slope_at }
import ./ink { Ink, background, tint }
import ./mountain { Mountain }
import ./notebook { Mark }
import ./projection { Projection }
import ./route { Route }
import ./symbol { Symbol, at_foot }
import ./terrain { Height, Terrain }

// The height between contours, in metres.
pub type Interval = Int where 5 <= it <= 100

// A letter hides a cell's dots, or its top's •. Those show again if it's erased, in their own ink.
type Cell {
  paper: Color = :usual,
  has_crag: Bool = false,
  ink: Ink = :contour,
  dots: u8 = 0,
  has_top: Bool = false,
  letter: Letter? = none,
}

type Letter = symbol(Symbol) | digit(Char, Ink)

// Returns the character that a cell shows, and its ink.
fn Cell.face(self) -> (Char, Ink) {
  match @letter {
    some(:symbol(symbol)) => (symbol.char, symbol.ink)
    some(:digit(digit, ink)) => (digit, ink)
    none => (braille(@dots), @ink)
  }
}

pub type Chart {
  columns: Size,
  rows: Size,
  pub readonly projection: Projection,
  route: Route,
  pub readonly interval: Interval,
  cells: List<Cell>,
  // The height under each dot, row by row. It's none off the map.
  heights: List<Height?> = [],
}

// Returns the whole map, or with `zoom_on`, a closer look at the part of it around that place.
pub fn Chart.new(
  mountain: Mountain,
  columns: Size,
  rows: Size,
  zoom_on: Place? = none,
  route: Route = :ascent,
) -> Chart {
  projection = Projection(columns, rows, zoom_on)
  metres_per_dot = projection.metres_per_dot
  var chart = Chart {
    columns,
    rows,
    projection,
    route,
    interval: if metres_per_dot > 14.0 { 25 } else if metres_per_dot > 9.0 { 20 } else { 10 },
    cells: List.filled(columns * rows, Cell {}),
  }

  terrain = mountain.terrain
  chart.survey(terrain)
  chart.draw_contours(terrain.height_at(terrain.summit.place()))
  if route is :descent { chart.shade_crags(terrain) }
  for top in mountain.lesser_tops { chart.draw_top(terrain, top.place()) }
  chart.spot_height(terrain, terrain.summit.place(), :summit)
  chart.draw_symbol(mountain.foot, at_foot(route))
  chart.label_contours()
  chart
}

// Returns the height in metres of the highest contour that lies between two heights, if one does.
fn contour_between(high: Height, low: Height, interval: Interval) -> Int? {
  claim if result is some(level) { level % interval == 0 and low < 100 * level <= high }
  claim if result is none {
    every level: Int {
      if low < 100 * level <= high { level % interval != 0 }
    }
  }

  level = high / 100 / interval * interval
  if low < 100 * level { level } else { none }
}

fn Chart.survey(edit self, terrain: Terrain) {
  for y in 0..4 * @rows {
    for x in 0..2 * @columns {
      @heights.push(@projection.place_of_dot(x, y).map(place => terrain.height_at(place)))
    }
  }
}

fn Chart.height_of_dot(self, x: Int, y: Int) -> Height? {
  if 0 <= x < 2 * @columns and 0 <= y < 4 * @rows { @heights[y * 2 * @columns + x] } else { none }
}

// A contour is drawn on the dots that are at or above it, and have a neighbour below it.
fn Chart.contour_on_dot(self, x: Int, y: Int) -> Int? {
  height = try @height_of_dot(x, y)
  var lowest = height
  for (across, down) in [(1, 0), (-1, 0), (0, 1), (0, -1)] {
    if @height_of_dot(x + across, y + down) is some(beside) { lowest = min(lowest, beside) }
  }

  contour_between(height, lowest, @interval)
}

// An index contour is darker than the rest, and has its height written on it.
fn Chart.is_index(self, level: Int) -> Bool {
  every_metres = if @interval <= 10 { 50 } else { 100 }
  level % every_metres == 0
}

fn Chart.draw_contours(edit self, top: Height) {
  for y in 0..4 * @rows {
    for x in 0..2 * @columns {
      height = @height_of_dot(x, y) else continue
      level = @contour_on_dot(x, y)
      is_index = level is some(metres) and @is_index(metres)
      edit cell = @cells[y / 4 * @columns + x / 2]
      cell.paper = tint(top - height)
      if level is not none { cell.dots |= dot_bit(x, y) }
      if is_index { cell.ink = :index_contour }
    }
  }
}

// This goes by the nodes and not by the dots, since the corner of a crag can lie between two dots.
fn Chart.shade_crags(edit self, terrain: Terrain) {
  for row in 0..=last_row {
    for column in 0..=last_column {
      if @route.is_crag(slope_at(terrain, column, row)) { @shade_crag(Node { column, row }) }
    }
  }
}

fn Chart.shade_crag(edit self, node: Node) {
  (north_west, south_east) = node.corners()
  (left, top) = @projection.cell_at(north_west)
  (right, bottom) = @projection.cell_at(south_east)
  for row in top..=bottom {
    for column in left..=right {
      index = @cell_index(column, row) else continue
      @cells[index].has_crag = true
    }
  }
}

const braille_bits: [[u8; 2]; 4] = [[0x01, 0x08], [0x02, 0x10], [0x04, 0x20], [0x40, 0x80]]

fn dot_bit(x: Int, y: Int) -> u8 { braille_bits[y % 4][x % 2] }

fn Chart.draw_top(edit self, terrain: Terrain, place: Place) {
  (column, row) = @projection.cell_at(place)
  index = @cell_index(column, row) else return
  @cells[index].has_top = true
  @spot_height(terrain, place, :top)
}

// The height goes to the right of its symbol, or to the left if the edge would cut it short.
fn Chart.spot_height(edit self, terrain: Terrain, place: Place, symbol: Symbol) {
  (column, row) = @projection.cell_in_view(place) else return
  metres = "{(terrain.height_at(place) + 50) / 100}"
  first = if column + metres.size < @columns { column + 1 } else { column - metres.size }
  @write_number(first, row, metres, :lettering)
  @put_symbol(column, row, symbol)
}

// Writes heights on the index contours where they run across the page, well clear of other text.
// A label sits best on a contour that runs through the middle two dots of its row.
fn Chart.label_contours(edit self) {
  for (first_dot, last_dot) in [(1, 2), (0, 3)] {
    for row in 0..@rows {
      top = 4 * row + first_dot
      bottom = 4 * row + last_dot
      for column in 2..@columns - 2 {
        level = @index_level(2 * column, top, bottom) else continue
        runs_across = [-2, 3].all(x => @index_level(2 * column + x, top, bottom) == level)
        if runs_across and @is_clear_around(column, row) {
          @write_number(column - 1, row, "{level}", :index_contour)
        }
      }
    }
  }
}

// Returns the height of an index contour that crosses this short column of dots.
fn Chart.index_level(self, x: Int, top: Int, bottom: Int) -> Int? {
  for y in top..=bottom {
    if @contour_on_dot(x, y) is some(level) and @is_index(level) { return level }
  }

  none
}

fn Chart.is_clear_around(self, column: Int, row: Int) -> Bool {
  for y in max(row - 2, 0)..min(row + 3, @rows) {
    for x in max(column - 12, 0)..min(column + 13, @columns) {
      if @cells[y * @columns + x].letter is not none { return false }
    }
  }

  true
}

pub fn Chart.draw_symbol(edit self, place: Place, symbol: Symbol) {
  (column, row) = @projection.cell_in_view(place) else return
  @put_symbol(column, row, symbol)
}

// Returns the symbol that shows on this place, if it's in view and has one.
pub fn Chart.symbol_at(self, place: Place) -> Symbol? {
  (column, row) = @projection.cell_at(place)
  if @cells[try @cell_index(column, row)].letter is some(:symbol(symbol)) { symbol } else { none }
}

fn Chart.put_symbol(edit self, column: Int, row: Int, symbol: Symbol) {
  index = @cell_index(column, row) else return
  @erase_number(column, row)
  @cells[index].letter = :symbol(symbol)
}

fn Chart.write_number(edit self, first: Int, row: Int, digits: Str, ink: Ink) {
  for column in first - 1..=first + digits.size { @erase_number(column, row) }
  for at, digit in digits.char_list() {
    index = @cell_index(first + at, row) else continue
    @cells[index].letter = :digit(digit, ink)
  }
}

// A number that's partly covered, or runs into another, would be misread, so all of it has to go.
fn Chart.erase_number(edit self, column: Int, row: Int) {
  index = @cell_index(column, row) else return
  if @cells[index].letter is not some(:digit(_, _)) { return }
  @cells[index].letter = if @cells[index].has_top { :symbol(:top) } else { none }
  @erase_number(column - 1, row)
  @erase_number(column + 1, row)
}

// Numbers her marks where there's room, latest first. Nothing may be drawn after this, since a
// number that was then covered would already have wiped out the lettering that it touched.
pub fn Chart.number_marks(edit self, marks: [Mark]) {
  for index, mark in reverse marks {
    digits = "{index + 1}"
    if not mark.is_top and @has_room_for(mark.place, digits) { @number_mark(mark.place, digits) }
  }
}

// This doesn't look for room first.
pub fn Chart.number_mark(edit self, place: Place, digits: Str) {
  (first, row) = @start_of(place, digits) else return
  @write_number(first, row, digits, :guess)
}

// A mark's number starts on its place, or as near to it as the edge allows. This is none if that's
// out of view.
fn Chart.start_of(self, place: Place, digits: Str) -> (Int, Int)? {
  (column, row) = try @projection.cell_in_view(place)
  (min(column, @columns - digits.size), row)
}

// A mark's number mustn't run into another's, or cover the pencil's cross or some of the symbols.
fn Chart.has_room_for(self, place: Place, digits: Str) -> Bool {
  (first, row) = @start_of(place, digits) else return false
  for column in first - 1..=first + digits.size {
    cell = @cells[@cell_index(column, row) else continue]
    is_covered = first <= column < first + digits.size
    if cell.has_mark_number() or (is_covered and not cell.may_go_under_number()) { return false }
  }

  true
}

fn Cell.has_mark_number(self) -> Bool { @letter is some(:digit(_, :guess)) }

fn Cell.may_go_under_number(self) -> Bool {
  if @letter is some(:symbol(symbol)) and not symbol.may_go_under_number { return false }
  @ink is not :pencil
}

// Draws a cross, which shows a place to the nearest dot, where a letter would show only its cell.
pub fn Chart.cross(edit self, place: Place, ink: Ink) {
  (x, y) = @projection.dot_at(place.spot())
  for offset in -2..=2 {
    @plot(x + offset, y, ink)
    @plot(x, y + offset, ink)
  }
}

// Joins each spot to the next. The line passes under a top's •.
pub fn Chart.draw_track(edit self, spots: [Spot], ink: Ink) {
  for at in 1..spots.size {
    (from_x, from_y) = @projection.dot_at(spots[at - 1])
    (to_x, to_y) = @projection.dot_at(spots[at])
    length = max(max((to_x - from_x).abs(), (to_y - from_y).abs()), 1)
    for done in 0..=length {
      part = F64(done) / F64(length)
      x = from_x + rounded(part * F64(to_x - from_x))
      y = from_y + rounded(part * F64(to_y - from_y))
      index = @cell_index(x.floor_div(2), y.floor_div(4)) else continue
      if not @cells[index].has_top { @plot(x, y, ink) }
    }
  }
}

// The first dot in a new ink wipes out what the cell held, which would otherwise take that colour.
// But a cell that both tracks cross keeps the dots of both.
fn Chart.plot(edit self, x: Int, y: Int, ink: Ink) {
  index = @cell_index(x.floor_div(2), y.floor_div(4)) else return
  @erase_number(x / 2, y / 4)
  edit cell = @cells[index]
  if cell.letter is none and cell.ink is :guess | :both_tracks and ink is :truth {
    cell.ink = :both_tracks
  } else if cell.ink != ink or cell.letter is not none {
    cell = Cell { paper: cell.paper, has_crag: cell.has_crag, ink }
  }

  cell.dots |= dot_bit(x, y)
}

fn Chart.cell_index(self, column: Int, row: Int) -> Int? {
  if 0 <= column < @columns and 0 <= row < @rows { row * @columns + column } else { none }
}

pub fn Chart.paint(self, palette: ColorSupport = :true_color) -> Frame {
  var frame = Frame.new((@columns, @rows))
  for index, cell in @cells {
    (char, ink) = cell.face()
    style = Style {
      color: ink.color_on(palette, cell.has_crag),
      background: background(cell.paper, cell.has_crag, @route, palette),
      bold: ink.is_bold,
    }

    frame.put(index % @columns, index / @columns, "{char}", style)
  }

  frame
}

fn braille(dots: u8) -> Char {
  if dots == 0 { return ' ' }
  Char.of(0x2800 + u32(dots)) else panic("every Braille pattern is a character")
}
