// The review's page about the crag that stopped her. It has the mist from the step before, with the
// ^ that she then stepped on lit.
import extra/tui { Frame }
import ./chart { Chart }
import ./compass { bearing_of, nearest_point }
import ./page { Page }
import ./panel
import ./review { Crag, Review }
import ./walk { Walk }
import ./wording { paragraph, review_keys, strong }

pub fn of(walk: Walk, finished: Review, crag: Crag, take map: Chart, rows: Size) -> Page {
  map.draw_symbol(finished.last_place(), :walker)
  Page {
    chart: map,
    side: side_of(walk, crag, rows),
    message: "@ is where you stopped.",
    keys: review_keys(),
  }
}

fn side_of(walk: Walk, crag: Crag, rows: Size) -> Frame {
  Crag { step, east, north, heading } = crag
  var side = Frame.new((panel.width, rows)), row = panel.mist_rows
  panel.draw_mist(edit side, walk.notebook.entries[step].sighting, walk.route, :patch(east, north))

  way = nearest_point(bearing_of(east, north)).letters
  words = "At step {step} it was in your mist, to the {way}. You headed {panel.degrees(heading)}."
  paragraph(edit side, edit row, "The crag", strong)
  paragraph(edit side, edit row, words)
  side
}
