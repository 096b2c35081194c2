// The cells that a map is drawn in, and the rules for what hides what. It knows nothing of places:
// `x` and `y` count dots, and `column` and `row` count cells. What's out of view isn't drawn.
import colors { ColorSupport }
import extra/tui { Color, Frame, Style }
import ./ink { Ink, background }
import ./route { Route }
import ./symbol { Symbol }

pub type Sheet { columns: Size, rows: Size, cells: List<Cell> }

// A letter hides a cell's dots, or its top's •. Those show again if it's erased, in their own ink.
type Cell {
  paper: Color = :usual,
  has_crag: Bool = false,
  ink: Ink = :contour,
  dots: u8 = 0,
  has_top: Bool = false,
  letter: Letter? = none,
}

type Letter = symbol(Symbol) | digit(Char, Ink)

pub fn Sheet.new(columns: Size, rows: Size) -> Sheet {
  Sheet { columns, rows, cells: List.filled(columns * rows, Cell {}) }
}

fn Sheet.cell_index(self, column: Int, row: Int) -> Int? {
  if 0 <= column < @columns and 0 <= row < @rows { row * @columns + column } else { none }
}

// The ground.

// Tints the paper behind a dot that's in view, and inks the dot if it's on a contour. A cell with
// any dot of an index contour is all in that ink.
pub fn Sheet.draw_ground(edit self, x: Size, y: Size, paper: Color, contour: Ink?) {
  edit cell = @cells[y / 4 * @columns + x / 2]
  cell.paper = paper
  if contour is not none { cell.dots |= dot_bit(x, y) }
  if contour is some(:index_contour) { cell.ink = :index_contour }
}

pub fn Sheet.shade_crag(edit self, column: Int, row: Int) {
  index = @cell_index(column, row) else return
  @cells[index].has_crag = true
}

// Tracks, and the pencil's cross.

// The first dot in a new ink wipes out what the cell held, which would otherwise take that colour.
// But a cell that both tracks cross keeps the dots of both.
pub fn Sheet.plot(edit self, x: Int, y: Int, ink: Ink) {
  index = @cell_index(x.floor_div(2), y.floor_div(4)) else return
  @erase_number(x / 2, y / 4)
  edit cell = @cells[index]
  if cell.letter is none and cell.ink is :guess | :both_tracks and ink is :truth {
    cell.ink = :both_tracks
  } else if cell.ink != ink or cell.letter is not none {
    cell = Cell { paper: cell.paper, has_crag: cell.has_crag, ink }
  }

  cell.dots |= dot_bit(x, y)
}

// Like `plot`, but it passes under a top's •.
pub fn Sheet.plot_track(edit self, x: Int, y: Int, ink: Ink) {
  index = @cell_index(x.floor_div(2), y.floor_div(4)) else return
  if not @cells[index].has_top { @plot(x, y, ink) }
}

const braille_bits: [[u8; 2]; 4] = [[0x01, 0x08], [0x02, 0x10], [0x04, 0x20], [0x40, 0x80]]

fn dot_bit(x: Int, y: Int) -> u8 { braille_bits[y % 4][x % 2] }

// Lettering.

pub fn Sheet.put_symbol(edit self, column: Int, row: Int, symbol: Symbol) {
  index = @cell_index(column, row) else return
  @erase_number(column, row)
  @cells[index].letter = :symbol(symbol)
  if symbol is :top { @cells[index].has_top = true }
}

pub fn Sheet.symbol_at(self, column: Int, row: Int) -> Symbol? {
  if @cells[try @cell_index(column, row)].letter is some(:symbol(symbol)) { symbol } else { none }
}

pub fn Sheet.write_number(edit self, first: Int, row: Int, digits: Str, ink: Ink) {
  for column in first - 1..=first + digits.size { @erase_number(column, row) }
  for at, digit in digits.char_list() {
    index = @cell_index(first + at, row) else continue
    @cells[index].letter = :digit(digit, ink)
  }
}

// A number that's partly covered, or runs into another, would be misread, so all of it has to go.
fn Sheet.erase_number(edit self, column: Int, row: Int) {
  index = @cell_index(column, row) else return
  if @cells[index].letter is not some(:digit(_, _)) { return }
  @cells[index].letter = if @cells[index].has_top { :symbol(:top) } else { none }
  @erase_number(column - 1, row)
  @erase_number(column + 1, row)
}

// A mark's number mustn't run into another's, or cover the pencil's cross or some of the symbols.
pub fn Sheet.has_room_for_mark(self, first: Int, row: Int, width: Size) -> Bool {
  for column in first - 1..=first + width {
    cell = @cells[@cell_index(column, row) else continue]
    is_covered = first <= column < first + width
    if cell.has_mark_number() or (is_covered and not cell.may_go_under_number()) { return false }
  }

  true
}

fn Cell.has_mark_number(self) -> Bool { @letter is some(:digit(_, :guess)) }

fn Cell.may_go_under_number(self) -> Bool {
  if @letter is some(:symbol(symbol)) and not symbol.may_go_under_number { return false }
  @ink is not :pencil
}

// Whether there's no lettering for 12 columns and two rows each way.
pub fn Sheet.is_clear_around(self, column: Int, row: Int) -> Bool {
  for y in max(row - 2, 0)..min(row + 3, @rows) {
    for x in max(column - 12, 0)..min(column + 13, @columns) {
      if @cells[y * @columns + x].letter is not none { return false }
    }
  }

  true
}

// Painting.

pub fn Sheet.paint(self, route: Route, palette: ColorSupport) -> Frame {
  var frame = Frame.new((@columns, @rows))
  for index, cell in @cells {
    (char, ink) = cell.face()
    style = Style {
      color: ink.color_on(palette, cell.has_crag),
      background: background(cell.paper, cell.has_crag, route, palette),
      bold: ink.is_bold,
    }

    frame.put(index % @columns, index / @columns, "{char}", style)
  }

  frame
}

// Returns the character that a cell shows, and its ink.
fn Cell.face(self) -> (Char, Ink) {
  match @letter {
    some(:symbol(symbol)) => (symbol.char, symbol.ink)
    some(:digit(digit, ink)) => (digit, ink)
    none => (braille(@dots), @ink)
  }
}

fn braille(dots: u8) -> Char {
  if dots == 0 { return ' ' }
  Char.of(0x2800 + u32(dots)) else panic("every Braille pattern is a character")
}
