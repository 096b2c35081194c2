// The map's colours: its inks, its paper and the grey of its crags.
import colors { ColorSupport }
import extra/tui { Color }
import ./route { Route }

// What a cell is drawn in. A cell has only one colour, so a later ink hides an earlier one.
pub table Ink   | color: Color       | is_bold: Bool {
  contour       | :rgb(176, 112, 40) | false
  index_contour | :rgb(104, 52, 12)  | false
  lettering     | :rgb(0, 0, 0)      | true
  guess         | :rgb(0, 70, 225)   | true
  pencil        | :rgb(215, 0, 175)  | true
  truth         | :rgb(215, 0, 0)    | true
  both_tracks   | :rgb(125, 0, 160)  | true
}

const crag_grey: Color = :rgb(168, 168, 168)

// Of 16 colours, the nearest to a brown is the true track's red, or a yellow that's lost on the
// paper. On a crag, each brown has to be darker to show against the grey.
pub fn Ink.color_on(self, palette: ColorSupport, has_crag: Bool) -> Color {
  match self {
    :contour | :index_contour if palette is :ansi16 => :black
    :contour if has_crag => Ink.index_contour.color
    :index_contour if has_crag => :rgb(44, 24, 8)
    else => @color
  }
}

// The paper shades from cream on the summit to green in the valleys.
pub fn tint(centimetres_below_summit: Int) -> Color {
  depth = (centimetres_below_summit / 100).clamp(0, 360)
  :rgb(u8(255 - depth / 6), u8(246 - depth / 20), u8(226 - depth / 9))
}

// What's behind a cell whose paper has this tint.
pub fn background(paper: Color, has_crag: Bool, route: Route, palette: ColorSupport) -> Color {
  if has_crag { return crag_grey }

  // Of 256 colours, the nearest to some of the paper's tints is a grey, which would pass for a
  // crag.
  if route is :descent and palette is :ansi256 and paper is :rgb(red, green, _) {
    return :rgb(red, green, 175)
  }

  paper
}
