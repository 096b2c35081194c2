// The contours, as they're read back from a painted map. chart.tests checks their labels.
import ./chart { Chart }
import ./hills
import ./mountain
import ./screens { Screen }

// Reads a dot back from the painted text, by Unicode's numbering. Lettering has no dots to read.
fn has_dot(picture: [List<Char>], x: Int, y: Int) -> Bool? {
  char = picture[y / 4][x / 2]
  if char == ' ' { return false }
  if char is not '\u{2800}'..='⣿' { return none }
  number = if y % 4 == 3 { 6 + x % 2 } else { y % 4 + 3 * (x % 2) }
  ((Int(char) >> number) & 1) == 1
}

test "a slope of 10% has straight contours 250 m apart" {
  picture = Screen(Chart(hills.mountain_of(hills.plane(10, 0)), 50, 20).paint()).chars()

  // Each dot is 20 m wide, and the first is centred 10 m in from the edge.
  inked = List.filled_by(100, x => x).filter(x => has_dot(picture, x, 30) == true)
  expect inked == [12, 25, 37, 50, 62, 75, 87]
  expect inked.all(x => every y in 8..56 { has_dot(picture, x, y) == true })
}

test "level ground has no contours" {
  picture = Screen(Chart(hills.mountain_of(hills.plane(0, 0)), 50, 20).paint()).chars()
  expect picture.all(row => row.all(char => char is not '\u{2800}'..='⣿'))
}

test "each dot of a contour is at that contour's height, and no crossing is left blank" {
  invented = mountain.invent(u64(each(1, 2)))
  (columns, rows) = each((50, 21), (110, 46))
  chart = Chart(invented, columns, rows, each(none, invented.foot))
  picture = Screen(chart.paint()).chars()
  band = 100 * chart.interval
  for y in 0..4 * rows - 1 {
    for x in 0..2 * columns - 1 {
      here = invented.terrain.height_at(chart.projection.place_of_dot(x, y) else continue)

      // No invented slope is steeper than 70%, so this is the most that one dot can climb.
      if has_dot(picture, x, y) == true {
        expect F64(here % band) <= 70.0 * chart.projection.metres_per_dot
      }

      for (next_x, next_y) in [(x + 1, y), (x, y + 1)] {
        next =
          invented.terrain.height_at(chart.projection.place_of_dot(next_x, next_y) else continue)
        if here / band != next / band {
          expect has_dot(picture, x, y) != false or has_dot(picture, next_x, next_y) != false
        }
      }
    }
  }
}
