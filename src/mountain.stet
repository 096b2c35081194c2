// Invents a mountain from a seed.
//
// Ridges run out from the summit, and the ground falls away on both sides of each. The ridge that
// leads to the foot is given a shoulder, which is the trap that the trainer is about.
import math { tau }
import random { Rng }
import ./geometry { Node, Place, map_height, map_width, rounded, spacing }
import ./ground { is_clear_of_fence }
import ./terrain { Terrain }

// `foot` is where an ascent starts, and where a descent has its hut.
pub data Mountain { terrain: Terrain, foot: Place, lesser_tops: List<Node> }

// A point on a ridge, with its depth below the summit. All three are in metres.
type Crest { east: F64, north: F64, depth: F64 }

// How far a ridge goes from one crest to the next, and how much height it loses on the way.
type Stretch { length: F64, drop: F64 }

// The gradient of a ridge's sides, and the distance over which its crest is rounded.
const side_gradient = 0.42
const crest_rounding = 45.0

// The ground levels out toward this depth below the summit.
const valley_depth = 400.0

pub fn invent(seed: u64) -> Mountain uses nothing {
  // Higher ground past the fence could cost the summit its name.
  claim is_clear_of_fence(result.terrain.summit)

  var rng = random.new(seed)

  // Now and then a neighbouring ridge swallows the shoulder. That mountain is passed over, unless a
  // top on another ridge will do.
  loop {
    mountain = propose(edit rng)
    if not is_clear_of_fence(mountain.terrain.summit) { continue }
    if mountain.lesser_tops.any(top => mountain.is_false_top(top.place())) { return mountain }
  }
}

// Whether a top is nearer to the foot than the summit is, and well below it and well away from it.
fn Mountain.is_false_top(self, top: Place) -> Bool {
  summit = @terrain.summit.place()
  @foot.distance_to(top) < @foot.distance_to(summit)
    and top.distance_to(summit) >= 300
    and @terrain.height_at(summit) - @terrain.height_at(top) >= 4000
}

fn propose(edit rng: Rng) -> Mountain {
  // The summit is a little past the middle of the map, as seen from the foot.
  outward = uniform(edit rng, 0.0, tau)
  summit = toward_edge(outward, -0.36)
  low_end = toward_edge(outward, 0.86)
  main_bearing = (low_end.east - summit.east).atan2(low_end.north - summit.north)

  var ridges: List<List<Crest>> = [ridge(edit rng, summit, main_bearing, shouldered(edit rng))]
  others = rng.between(2, 3)
  for number in 1..=others {
    bearing = main_bearing + tau * (F64(number) + uniform(edit rng, -0.15, 0.15)) / F64(others + 1)
    profile = if rng.chance(0.4) { shouldered(edit rng) } else { steady(edit rng, 5) }
    ridges.push(ridge(edit rng, summit, bearing, profile))
  }

  for main in copy ridges { ridges.append(spurs(edit rng, main)) }

  ripples = List.filled_by(10, _ => Ripple.new(edit rng))
  altitude = uniform(edit rng, 720.0, 1150.0)
  terrain = Terrain.new((column, row) => {
    east = F64(column * spacing)
    north = F64(row * spacing)
    depth = depth_at(ridges, east, north)

    // The high ground is kept smooth, so that the ripples don't wipe out the shoulder.
    roughness = (depth / 160.0).clamp(0.2, 1.0)
    ripple = ripples.sum(each => each.height_at(east, north))
    rounded(100.0 * (altitude - depth + roughness * ripple))
  })

  foot = Place { east: rounded(low_end.east), north: rounded(low_end.north) }.nearest_node().place()
  Mountain { foot, lesser_tops: terrain.lesser_tops(), terrain }
}

fn uniform(edit rng: Rng, low: F64, high: F64) -> F64 { low + (high - low) * rng.float() }

// Returns the point that's this fraction of the way from the middle of the map to its edge.
fn toward_edge(bearing: F64, fraction: F64) -> Crest {
  scale = fraction / max(bearing.sin().abs(), bearing.cos().abs())
  Crest {
    east: F64(map_width / 2) * (1.0 + scale * bearing.sin()),
    north: F64(map_height / 2) * (1.0 + scale * bearing.cos()),
    depth: 0.0,
  }
}

// From the summit: a steep descent, a slight rise to a false top, a level shoulder, and the rest.
fn shouldered(edit rng: Rng) -> List<Stretch> {
  descent = uniform(edit rng, 250.0, 330.0)
  [
    Stretch { length: descent, drop: descent * uniform(edit rng, 0.28, 0.33) },
    Stretch { length: uniform(edit rng, 80.0, 120.0), drop: 0.0 },
    Stretch { length: uniform(edit rng, 90.0, 130.0), drop: uniform(edit rng, -16.0, -9.0) },
    Stretch { length: uniform(edit rng, 130.0, 190.0), drop: uniform(edit rng, 10.0, 16.0) },
  ] + steady(edit rng, 3)
}

fn steady(edit rng: Rng, count: Size) -> List<Stretch> {
  List.filled_by(count, _ => {
    length = uniform(edit rng, 170.0, 250.0)
    Stretch { length, drop: length * uniform(edit rng, 0.17, 0.3) }
  })
}

fn ridge(edit rng: Rng, from: Crest, bearing: F64, profile: [Stretch]) -> List<Crest> {
  var crests: List<Crest> = [from], at = from
  for stretch in profile {
    heading = bearing + uniform(edit rng, -0.55, 0.55)
    at = Crest {
      east: at.east + stretch.length * heading.sin(),
      north: at.north + stretch.length * heading.cos(),
      depth: at.depth + stretch.drop,
    }

    crests.push(at)
  }

  crests
}

// Returns short ridges that branch off the sides of this one.
fn spurs(edit rng: Rng, main: [Crest]) -> List<List<Crest>> {
  var branches = List<List<Crest>>(), side = if rng.chance(0.5) { 1.0 } else { -1.0 }
  for at in 2..main.size by 2 {
    along = (main[at].east - main[at - 1].east).atan2(main[at].north - main[at - 1].north)
    root = Crest { ..main[at], depth: main[at].depth + 14.0 }
    bearing = along + side * uniform(edit rng, 1.0, 1.5)
    branches.push(ridge(edit rng, root, bearing, steady(edit rng, 3)))
    side = -side
  }

  branches
}

// Takes a soft minimum over the ridges and the valley floor, which rounds the hollows between them.
fn depth_at(ridges: [List<Crest>], east: F64, north: F64) -> F64 {
  var weight = 0.0
  for crests in ridges {
    var depth = F64.infinity()
    for at in 1..crests.size {
      depth = min(depth, flank_depth(crests[at - 1], crests[at], east, north))
    }

    weight += (-depth / 7.0).exp()
  }

  valley_depth * (-7.0 * weight.ln() / valley_depth).tanh()
}

// Returns the depth of a point on the side of the stretch of ridge between two crests.
fn flank_depth(from: Crest, to: Crest, east: F64, north: F64) -> F64 {
  run_east = to.east - from.east
  run_north = to.north - from.north
  along = (east - from.east) * run_east + (north - from.north) * run_north
  part = (along / (run_east * run_east + run_north * run_north)).clamp(0.0, 1.0)
  off_east = east - from.east - part * run_east
  off_north = north - from.north - part * run_north
  aside = (off_east * off_east + off_north * off_north + crest_rounding * crest_rounding).sqrt()
  from.depth + part * (to.depth - from.depth) + side_gradient * (aside - crest_rounding)
}

// A long, low wave. A few of them together make the slopes uneven.
type Ripple { per_metre_east: F64, per_metre_north: F64, phase: F64, height: F64 }

fn Ripple.new(edit rng: Rng) -> Ripple {
  length = uniform(edit rng, 260.0, 800.0)
  bearing = uniform(edit rng, 0.0, tau)
  Ripple {
    per_metre_east: tau * bearing.sin() / length,
    per_metre_north: tau * bearing.cos() / length,
    phase: uniform(edit rng, 0.0, tau),
    height: length / 260.0,
  }
}

fn Ripple.height_at(self, east: F64, north: F64) -> F64 {
  @height * (east * @per_metre_east + north * @per_metre_north + @phase).sin()
}
