import ./hills

test "heights between the nodes of a plane are on that plane" (place: Place) {
  expect hills.plane(10, -20).height_at(place) == 90_000 + 10 * place.east - 20 * place.north
}

test "the summit is on the map, even if the ground goes on rising past its edge" {
  expect hills.cone().summit == Node { column: 50, row: 40 }
  expect hills.plane(10, -20).summit == Node { column: 100, row: 0 }
}

test "a knoll is a lesser top, and the summit isn't" {
  terrain = Terrain.new((column, row) => match (column, row) {
    (10, 10) => 500
    (12, 10) => 400  // This one is too near the summit to count.
    (30, 20) => 300
    else => 0
  })

  expect terrain.lesser_tops() == [Node { column: 30, row: 20 }]
}

// This is the rule that NOTES.md gives for which tops get a •.
test "a lesser top is higher than each other node up to 80 m off both ways, even past the fence" {
  knoll = each(Node { column: 30, row: 20 }, Node { column: 0, row: 0 })
  rival_height = each(299, 300, 301)
  for east in -5..=5 {
    for north in -5..=5 {
      terrain = Terrain.new((column, row) => match (column - knoll.column, row - knoll.row) {
        (0, 0) => 300
        (across, up) if (across, up) == (east, north) => rival_height
        else => if (column, row) == (80, 60) { 500 } else { 0 }
      })

      is_near = (east, north) != (0, 0) and (20 * east).abs() <= 80 and (20 * north).abs() <= 80
      expect terrain.lesser_tops().has(knoll) == (rival_height < 300 or not is_near)
    }
  }
}
