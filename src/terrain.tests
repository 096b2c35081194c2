import ./hills

test "heights between the nodes of a plane are on that plane" (place: Place) {
  expect hills.plane(10, -20).height_at(place) == 90_000 + 10 * place.east - 20 * place.north
}

test "the summit is on the map, even if the ground goes on rising past its edge" {
  expect hills.cone().summit == Node { column: 50, row: 40 }
  expect hills.plane(10, -20).summit == Node { column: 100, row: 0 }
}

test "a knoll is a lesser top, and the summit isn't" {
  terrain = Terrain.new((column, row) => match (column, row) {
    (10, 10) => 500
    (12, 10) => 400  // This one is too near the summit to count.
    (30, 20) => 300
    else => 0
  })

  expect terrain.lesser_tops() == [Node { column: 30, row: 20 }]
}
