// The review's screens. Each page starts from the same map of both tracks, and adds its own symbols
// and words.
import ./browser { Browser }
import ./chart { Chart }
import ./crag_page
import ./geometry { Place }
import ./mark_page
import ./page { Page }
import ./review { Review, believed_track }
import ./summary_page
import ./symbol
import ./walk { Walk }

pub fn of(walk: Walk, browser: Browser, is_zoomed: Bool, columns: Size, rows: Size) -> Page {
  finished = browser.review
  zoom_on = if is_zoomed { focus_of(browser) } else { none }
  map = map_of_tracks(walk, finished, columns, rows, zoom_on)
  match browser.page {
    :summary => summary_page.of(walk, finished, map, rows)
    :mark(index, clue) => mark_page.of(walk, finished, index, clue, map, rows)
    :crag(crag) => crag_page.of(walk, finished, crag, map, rows)
  }
}

// A zoomed map is centred on where she really was.
fn focus_of(browser: Browser) -> Place {
  match browser.page {
    :mark(index, _) => browser.review.verdicts[index].was_at
    :summary | :crag(_) => browser.review.last_place()
  }
}

fn map_of_tracks(
  walk: Walk,
  finished: Review,
  columns: Size,
  rows: Size,
  zoom_on: Place?,
) -> Chart {
  var map = Chart(walk.mountain, columns, rows, zoom_on, walk.route)
  map.draw_track(believed_track(walk.notebook), :guess)
  map.draw_track(finished.track.map(place => place.spot()), :truth)

  // The tracks may have covered these.
  map.draw_symbol(walk.mountain.foot, symbol.at_foot(walk.route))
  map.draw_symbol(walk.mountain.terrain.summit.place(), :summit)
  map
}
