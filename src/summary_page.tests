import ./geometry
import ./hills

test "near the summit, the summary goes by the distance that it prints, whatever the landform" {
  cone = hills.cone()
  shape = each(Shape.all)
  landform = if shape is :top { "on a false top" } else { shape.phrase }
  for east in -62..=62 {
    for north in -62..=62 {
      metres = geometry.rounded(F64(east * east + north * north).sqrt())
      said = where_she_stopped(cone, Place { east: 1000 + east, north: 800 + north }, shape)
      expect said.cut_text(" m ").0 == match metres {
        0..=40 => "You were on the summit, and didn't say so."
        41..=60 => "You stopped just short, {metres}"
        else => "You stopped {landform}, {metres}"
      }
    }
  }
}
