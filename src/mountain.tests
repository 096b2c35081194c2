fn distance(a: Place, b: Place) -> Int {
  rounded(F64(a.east - b.east).hypot(F64(a.north - b.north)))
}

test "a seed always gives the same mountain, and the next seed gives another" {
  expect invent(7) == invent(7)
  expect invent(7) != invent(8)
}

test "the summit is a long climb from the foot, with a false top that's nearer" {
  Mountain { terrain, foot, lesser_tops } = invent(u64(each(0..60)))
  summit = terrain.summit.place()
  expect distance(foot, summit) >= 800
  expect terrain.height_at(summit) - terrain.height_at(foot) >= 12_000
  expect lesser_tops.any(top => {
    distance(foot, top.place()) < distance(foot, summit)
      and distance(top.place(), summit) >= 300
      and terrain.height_at(summit) - terrain.height_at(top.place()) >= 4000
  })
}

test "the largest seed gives a mountain" { expect invent(u64.max_value()).lesser_tops.size > 0 }
