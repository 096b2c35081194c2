// The instruments beside the map: the view in the mist, the compass and the notebook.
import extra/tui { Color, Frame, Style }
import ./compass { Bearing, Point, nearest_point }
import ./geometry { spacing }
import ./ground { Patch, Sighting, Slope, sight }
import ./notebook { Notebook, steps_per_leg }
import ./route { Route }

pub const width = 29
pub const mist_rows = 9

// A slope of this many degrees is drawn in bold.
const steep = 15

const mist_color: Color = :rgb(198, 203, 208)
const faint = Style { dim: true }
const strong = Style { bold: true }

// What's picked out in the mist: a figure at its edge, or the ground this many nodes from her.
pub type Highlight = figure(Point) | patch(east: Int, north: Int)

// Draws the ground around her from above, with north up as on the map, in the frame's first rows.
pub fn draw_mist(
  edit frame: Frame,
  sighting: Sighting,
  route: Route,
  highlighted: Highlight?,
  are_figures_hidden: Bool = false,
) {
  style = Style { color: :rgb(20, 24, 30), background: mist_color }
  for row in 0..mist_rows { frame.put(0, row, " ".repeat(width), style) }
  frame.put(0, 0, "mist: {sight * spacing} m", Style { ..style, color: :rgb(90, 96, 104) })
  for patch in sighting.patches {
    (column, row) = (14 + 2 * patch.east, 4 - patch.north)
    frame.put(column, row, "{glyph(patch, route)} ", patch_style(patch))
    if highlighted == :patch(patch.east, patch.north) {
      frame.put(column, row, glyph(patch, route), lit(patch_style(patch)))
    }
  }

  for point in Point.all {
    (column, row) = label_position(point)
    label: Text = if are_figures_hidden {
      point.letters
    } else {
      rim_label(point, sighting.reading.rise_to(point))
    }

    frame.put(column, row, label, if highlighted == :figure(point) { lit(style) } else { style })
  }
}

fn lit(style: Style) -> Style { Style { ..style, bold: true, reverse: true } }

table label_position(point: Point) -> (Int, Int) {
  :north      => (12, 0)
  :north_east => (20, 1)
  :east       => (23, 4)
  :south_east => (20, 7)
  :south      => (12, 8)
  :south_west => (4, 7)
  :west       => (1, 4)
  :north_west => (4, 1)
}

fn rim_label(point: Point, rise: Int) -> Text {
  "{point.letters} {if rise > 0 { "+" } else { "" }}{rise}"
}

fn glyph(patch: Patch, route: Route) -> Str {
  claim (result == "^")
    == (route is :descent
      and patch.slope.degrees >= 23
      and not patch.is_past_fence
      and (patch.east, patch.north) != (0, 0))

  if patch.east == 0 and patch.north == 0 { return "@" }
  if patch.is_past_fence { return "#" }
  if route.is_crag(patch.slope) { return "^" }
  patch.slope.falls?.arrow else "·"
}

// Ground above her is lighter and warmer, and ground below her is darker and cooler.
fn patch_style(patch: Patch) -> Style {
  rise = patch.rise.clamp(-20, 20)
  Style {
    color: if rise < -6 { :rgb(240, 244, 248) } else { :rgb(0, 0, 0) },
    background: :rgb(u8(140 + 5 * rise), u8(160 + 4 * rise), u8(116 + 2 * rise)),
    bold: patch.slope.degrees >= steep,
  }
}

// Draws a strip of the compass card, at five degrees to a column, with the heading under it.
pub fn draw_compass(edit frame: Frame, top: Int, heading: Bearing) {
  middle = width / 2
  for column in 0..width {
    bearing = (heading + 5 * (column - middle)).floor_mod(360)
    if bearing % 15 == 0 { frame.put(column, top, "·", faint) }
    if bearing % 45 == 0 {
      style = Style { bold: true, color: if bearing == 0 { :red } else { :usual } }
      frame.put(column, top, nearest_point(bearing).letters, style)
    }
  }

  frame.put(middle - 8, top + 1, "heading", faint)
  frame.put(middle, top + 1, "▲ {degrees(heading)}", Style { bold: true, color: :yellow })
}

pub fn degrees(bearing: Bearing) -> Text { "{bearing.zero_pad(3)}°" }

// Lists the latest entries, newest first. Those from before her last mark are faint.
pub fn draw_notebook(edit frame: Frame, top: Int, notebook: Notebook) {
  frame.put(0, top, "step head  falls   ground", Style { dim: true, underline: true })
  for age in 0..min(steps_per_leg, notebook.entries.size) {
    step = notebook.steps() - age
    entry = notebook.entries[step]
    slope = entry.sighting.reading.slope
    heading = if entry.heading is some(bearing) { degrees(bearing) } else { "" }
    line = "{"{step}".pad_start(4)} {heading.pad_end(4)}  {slope_text(slope)}  {entry.sighting.shape().word}"
    style = if age == 0 {
      strong
    } else if step <= notebook.last_mark().step {
      faint
    } else {
      Style {}
    }

    frame.put(0, top + 1 + age, line, style)
  }
}

fn slope_text(slope: Slope) -> Text {
  "{(slope.falls?.letters else "-").pad_end(2)} {"{slope.degrees}".pad_start(2)}°"
}
