// chart.tests checks that what's drawn for a place on the fence is on the paper.

test "at any size and zoom, a mark goes on the dot whose ground it's on, and the scale is true" {
  (columns, rows) = each((50, 21), (50, 60), (110, 46))
  view = Projection(columns, rows, each(none, Place { east: 1500, north: 300 }))

  (middle_x, middle_y) = (columns, 2 * rows)
  middle = view.place_of_dot(middle_x, middle_y) else panic("the middle is on the map")
  per_dot = view.metres_per_column() / 2.0
  for x in 0..2 * columns {
    for y in 0..4 * rows {
      place = view.place_of_dot(x, y) else continue
      expect view.dot_at(place.spot()) == (x, y)
      expect (F64(place.east - middle.east) - F64(x - middle_x) * per_dot).abs() <= 1.0
      expect (F64(place.north - middle.north) - F64(middle_y - y) * per_dot).abs() <= 1.0
    }
  }
}

test "a place on the fence gets a dot on the paper, but a spot just past it needn't" {
  // At this size a dot is 20 m, the south fence is between dots 83 and 84, and row 21 is blank.
  view = Projection(50, 22)
  expect view.dot_at(Spot { east: 1000, north: 0 }).1 == 83
  expect view.dot_at(Spot { east: 1000, north: -1 }).1 == 84
}
