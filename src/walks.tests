// The walks that several files of tests take, and ways to look behind the screen at how one went.
import ./app { App }
import ./geometry { Place }
import ./review { Review, Verdict }
import ./walk { Walk }

// Where she really was at each step, which a test can learn by ending a copy of the walk.
pub fn track_of(take walk: Walk) -> List<Place> {
  walk.give_up()
  copy (walk.true_track() else panic("she gave up"))
}

// Where she really is.
pub fn whereabouts(walk: Walk) -> Place { track_of(walk)[walk.notebook.steps()] }

pub fn review_of(state: App) -> Frozen<Review> {
  :reviewing(browser) = state.mode else panic("the walk is over")
  browser.review
}

// This is none unless a mark's page is open.
pub fn open_verdict(state: App) -> Verdict? {
  :reviewing(browser) = state.mode else panic("the walk is over")
  :mark(index, _) = browser.page else return none
  browser.review.verdicts[index]
}

// How many steps a leg may have.
pub type Paces = Int where 0 <= it <= 8

// Walks this many whole legs, and after each marks the same place as before.
pub fn legs(count: Size) -> Text { "wwwwwwwwmm".repeat(count) }

// Turns her, or moves the pencil, this many times to the right. Below zero it goes to the left.
pub fn rightward(times: Int) -> Text {
  (if times < 0 { "a" } else { "d" }).repeat(times.abs())
}

// Walks up mountain 1 on 070°, and marks each leg by reckoning alone.
pub fn legs_up_1(count: Size) -> Text { "Daa" + "wwwwwwwwmDDwwwwm".repeat(count) }

// This ends beside mountain 1's false top.
pub const by_false_top_1 = legs_up_1(3) + "wwww"

// This ends on that top, with ground 3 m higher in the mist.
pub const false_top_1 = by_false_top_1 + "Dw"

// This goes straight to mountain 3's false top. Only the figures at step 23 give it away.
pub const false_top_3 = to_step_23_on_3 + from_step_23_on_3
pub const to_step_23_on_3 = "Dawwwwwwwmmawwwwwwwmmdwwwwwwwmmww"
pub const from_step_23_on_3 = "wwwwmmDaaw"

// This goes straight to mountain 200's false top, and then paces to and fro.
pub const false_top_200 =
  "Addddwwwwwwwmmwwwwwwwmmawwwwwwwmmdwwwwwwwmmawwmmwswswswswswswswsmmwswswswswswsws"

// This climb of mountain 910 ends a step or two from the summit.
pub const near_910 = "AAwwwwwwwwmSSssmwwwwwwwwmSSssmwwwwwwwwmSSssmdwawdwawdwawwdwmaSSssmAddddw"

// This one goes up the north side of mountain 446's summit.
pub const near_446 =
  "DDaawwwwwwwwmddddSSsmwwwwwwwwmddddSSssmwwwwwwawwmDSSsmdwawdwawdwawdwawmDSSmdwawwDaww"

// This descent of mountain 11 has a right mark and a contradicted one, and ends on a crag.
pub const cragfast_11 = "DawwwwwwwwmDDddwwmwwwwwwwwmDDddWWmww"

// From (140, 600) on mountain 1, she walks 240 m east, marks (380, 1400), and walks 180 m further.
pub const astray = "DwwwwwwwwmDDddWWWWWWWWmwwwwwwgy"
pub const astray_mark = Place { east: 380, north: 1400 }

// This descent of mountain 107 ends a step from the hut.
pub const near_107 = "DDa" + legs(3) + "wwwww"

// This one finds mountain 19's hut, from 60 m away.
pub const down_19 = "A" + legs(4) + "wwwww"

// This one ends on mountain 3, a step above a crag.
pub const above_crag_3 = "Aaawwwww"

// This climbs mountain 1 to beside its false top, and puts mark 4 on that top's •.
pub const marked_false_top = by_false_top_1 + "mDdddssm"
