import ./app
import ./route { Route }
import ./walks { cragfast_11 }

fn page_after(seed: u64, keys: Str, route: Route = :ascent) -> Topic {
  :reviewing(browser) = app.replay(seed, keys, route).mode else panic("the walk is over")
  browser.page
}

test "the pages go round both ways, through each mark and then the crag" {
  crag: Topic = :crag(Crag { step: 17, east: 2, north: 0, heading: 80 })
  for turns, page in [Topic.summary, :mark(0, 0), :mark(1, 0), crag, :summary] {
    expect page_after(11, cragfast_11 + "d".repeat(turns), :descent) == page
    expect page_after(11, cragfast_11 + "a".repeat(4 - turns), :descent) == page
  }
}

test "a mark's clues go round both ways, and its page always opens on the first" {
  three_clues = "DwwmDDDDWWWWWWWWmgyd"
  for turns, clue in [0, 1, 2, 0] {
    expect page_after(1, three_clues + "s".repeat(turns)) == :mark(0, clue)
    expect page_after(1, three_clues + "w".repeat(3 - turns)) == :mark(0, clue)
  }

  expect page_after(1, three_clues + each("sda", "sad")) == :mark(0, 0)
}
