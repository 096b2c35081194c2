// The numbers of her marks, as they're seen on mountain 1 on a terminal of 80 by 24.
import ./app
import ./route { Route }
import ./screens { Screen }

fn map_after(keys: Str, route: Route = :ascent) -> Screen {
  screens.of(app.replay(1, keys, route)).map()
}

const start_row = 13

test "the S shows when the number of a mark on it gives way to the next" {
  expect map_after("mmDwmddm").line(start_row).starts_with("⠜  S2")
  expect map_after("mmDwmddmwwwwgy").line(start_row).contains("S2")
}

test "a number doesn't give way to one that's left out" {
  expect map_after("mmmddmmddm").line(start_row).starts_with("⠜  1⡄3")
}

test "a mark on the ▲ leaves the summit's height, and the number beside it" {
  expect map_after("mm" + each("", "z"), :descent).words().contains("▲999")
  expect map_after("maammddm", :descent).words().contains("1▲999")
}

test "a number that the @ or the pencil's cross is on takes nothing with it" {
  // She stops in the cell east of the S, where mark 2 is.
  expect map_after("mmDwmddmgy").line(start_row).starts_with("⠜  1@")

  // Mark 10 is on the S and the cell east of it, and the cross reaches only the second of those.
  expect map_after("mWWWm" + "mm".repeat(8) + "mSSSmmdddd").line(start_row).starts_with("⠜  S")
}
