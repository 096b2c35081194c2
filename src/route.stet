// Which way she crosses the mountain, and the rules that differ between the two.
import ./geometry { Place }
import ./ground { Slope }
import ./mountain { Mountain }

// On the way down, ground that's this steep or steeper is a crag.
const crag_degrees = 23

// A step that ends within this many metres of the hut has found it.
const hut_reach = 60

pub table Route | goal_name: Str {
  ascent        | "the summit"
  descent       | "the hut"
}

pub fn Route.start(self, mountain: Mountain) -> Place {
  match self {
    :ascent => mountain.foot
    :descent => mountain.terrain.summit.place()
  }
}

pub fn Route.goal(self, mountain: Mountain) -> Place {
  match self {
    :ascent => mountain.terrain.summit.place()
    :descent => mountain.foot
  }
}

// The map, the mist and the walk all ask this, so they agree on where the crags are.
pub fn Route.is_crag(self, slope: Slope) -> Bool {
  self is :descent and slope.degrees >= crag_degrees
}

// The two ways in which a step can end a descent.
pub type Halt = cragfast | down_safely

// Returns how a step that ends at this place, and on this slope, ends the walk, if it does.
pub fn Route.halt_at(self, mountain: Mountain, place: Place, slope: Slope) -> Halt? {
  claim (result is some(:down_safely))
    == (self is :descent
      and slope.degrees < 23
      and place.squared_distance_to(mountain.foot) <= 60 * 61)

  if @is_crag(slope) { return :cragfast }
  if self is :descent and place.distance_to(@goal(mountain)) <= hut_reach {
    :down_safely
  } else {
    none
  }
}
