// The review's page about a crag, as it's seen on a terminal of 80 by 24. route.tests has the rule
// that she's never cragfast without a warning.
import ./mists
import ./screens { after }
import ./walks { above_crag_3, cragfast_11, down_19, near_107 }

const warned = "Press ← to see what should have warned you at the end."

test "the crag's page has the mist from one step before, with the ^ that she stepped on lit" {
  expect after(3, above_crag_3 + "w", :descent).summary().ends_with("You made no marks. {warned}")

  screen = after(3, above_crag_3 + "wa", :descent)
  expect screen.verdict() == "The crag At step 5 it was in your mist, to the SW. You headed 250°."
  expect screen.message() == "@ is where you stopped."

  mist = screen.mist()
  (column, row) = mist.find("@")
  expect mists.highlighted(mist) == "^" and mist.at(column - 2, row + 1).style.reverse
  expect mist.words() == after(3, above_crag_3, :descent).mist().words()
}

test "the crag's page comes after the marks', and before the summary again" {
  expect after(11, cragfast_11, :descent).summary().contains("Press → to go through them. {warned}")
  expect after(11, cragfast_11 + "ddd", :descent).verdict()
    == "The crag At step 17 it was in your mist, to the E. You headed 080°."
  expect after(11, cragfast_11 + each("a", "aw", "as"), :descent)
    == after(11, cragfast_11 + "ddd", :descent)
  expect after(11, cragfast_11 + "dddd", :descent) == after(11, cragfast_11, :descent)
}

test "the crag's map has both tracks and an @ where she stopped, and zooms on that" {
  // With no marks to number, that's just what the summary's map has.
  keys = above_crag_3 + "w" + each("", "z")
  expect after(3, keys + "a", :descent).map() == after(3, keys, :descent).map()
  expect after(11, cragfast_11 + "a", :descent).map().find("@")
    == after(11, cragfast_11, :descent).map().find("@")

  (column, row) = after(11, cragfast_11 + "az", :descent).map().find("@")
  expect column is 24 | 25 and row == 10
}

test "no other ending has a page for a crag" {
  (seed, keys) = each((19, down_19), (107, near_107 + "gy"))
  expect not after(u64(seed), keys, :descent).summary().contains("warned")
  expect after(u64(seed), keys + "a", :descent).verdict().starts_with("Mark ")
  expect after(3, above_crag_3 + "gya", :descent) == after(3, above_crag_3 + "gy", :descent)
}
