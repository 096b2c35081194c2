test "every distance on the map is what floating point gives, to the nearest metre" {
  corner = Place { east: 0, north: 0 }
  for east in 0..=map_width {
    expect every north in 0..=map_height {
      corner.distance_to(Place { east, north }) == rounded(F64(east).hypot(F64(north)))
    }
  }
}
