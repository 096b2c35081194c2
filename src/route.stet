// Which way she crosses the mountain, and the rules that differ between the two.
import ./geometry { Place }
import ./ground { Slope }
import ./mountain { Mountain }

// On the way down, ground that's this steep or steeper is a crag.
const crag_degrees = 23

// `foot_symbol` stands where an ascent starts, which is where a descent has its hut.
pub table Route | goal_name: Str | foot_symbol: Str {
  ascent        | "the summit"   | "S"
  descent       | "the hut"      | "H"
}

pub fn Route.start(self, mountain: Mountain) -> Place {
  match self {
    :ascent => mountain.start
    :descent => mountain.terrain.summit.place()
  }
}

pub fn Route.goal(self, mountain: Mountain) -> Place {
  match self {
    :ascent => mountain.terrain.summit.place()
    :descent => mountain.start
  }
}

// The map, the mist and the walk all ask this, so they agree on where the crags are.
pub fn Route.is_crag(self, slope: Slope) -> Bool {
  self is :descent and slope.degrees >= crag_degrees
}
