// The page of help that a new walker sees first. It has to fit in 80 columns and 24 rows.
import extra/tui { Frame, Style }
import ./route { Route }

// A line that starts with # is a heading.
const ascent_text = """
  #Not the Top Yet
  You start at S, in thick mist. Find the summit ▲. The map never shows where you
  are, your steps drift, and a shoulder can feel just like the top.

  #The map
  Each contour line joins points of equal height. The closer together they are,
  the steeper the ground. Contours that bulge downhill show a spur, and those that
  bend uphill a re-entrant. A shoulder is a level step in a ridge.
  • is a top, but a small top may have no •.

  #The mist
  You are the @, and north is up. Arrows point downhill, and # is the fence. The
  figures are metres above or below your feet, 60 m away. Under the compass is a
  notebook of the slope at each step. Compare it with the contours as you go.

  #Keys
    ↑ or w       step 30 m             m or Enter   mark where you think you are,
    ←→ or a d    turn 10°                           at least every eight steps
    with Shift   turn 90°              t            say that this is the top
    ↓ or s       turn round            g            give up, and see the review
    z            zoom the map          f            hide or show the figures
    h or ?       show this page
  The pencil also measures bearings: press m, move it, and then press Esc.
  #Press any key to go on, or q to quit.
  """

const descent_text = """
  #Not the Top Yet: the way down
  You start on the summit ▲, in thick mist. Find the hut H, by ending a step
  within 60 m of it. The map never shows where you are, your steps drift, and the
  mist hides the hut. End a step on a crag, and you're cragfast: the walk is over.

  #The map
  Each contour line joins points of equal height. The closer together they are,
  the steeper the ground. Contours that bulge downhill show a spur, and those that
  bend uphill a re-entrant. Grey has crags: slopes of 23° or more.
  • is a top, but a small top may have no •.

  #The mist
  You are the @, and north is up. Arrows point downhill, ^ is a crag, and # is the
  fence. The figures are metres above or below your feet, 60 m away. Under the
  compass is a notebook of the slope at each step. Compare it with the contours.

  #Keys
    ↑ or w       step 30 m             m or Enter   mark where you think you are,
    ←→ or a d    turn 10°                           at least every eight steps
    with Shift   turn 90°              g            give up, and see the review
    ↓ or s       turn round            f            hide or show the figures
    z            zoom the map          h or ?       show this page
  The pencil also measures bearings: press m, move it, and then press Esc.
  #Press any key to go on, or q to quit.
  """

table text_for(route: Route) -> Str {
  :ascent  => ascent_text
  :descent => descent_text
}

pub fn draw(edit frame: Frame, route: Route) {
  for row, line in text_for(route).lines() {
    frame.put(0, row, line.trim_prefix("#"), Style { bold: line.starts_with("#") })
  }
}

expect Route.all.all(route => text_for(route).lines().size <= 24)
expect Route.all.all(route => text_for(route).lines().all(line => line.char_count() <= 80))
