// What the walker herself knows: where she steered, what she saw, and where she thought she was.
import ./compass { Bearing }
import ./geometry { Place, Spot }
import ./ground { Sighting }

// A step is this many metres, if it goes as she means it to.
pub const stride = 30

// A step ends up to this many metres east or west of where she meant, and as many north or south.
pub const max_drift = 6

// She has to mark the map after this many steps.
pub const steps_per_leg = 8

// Metres from the start, going by compass and pace alone.
pub data Reckoning { east: Int = 0, north: Int = 0 }

// Entry n is made after step n. Entry 0 is made at the start, so it has no heading.
pub data Entry {
  heading: Bearing?,
  reckoned: Reckoning,
  sighting: Frozen<Sighting>,
  // Whether the figures round the mist have been showing at any time while she stood there.
  were_figures_shown: Bool,
}

// A guess at where she was after a step. With `is_top`, she said that she was on the summit.
pub data Mark {
  step: Size,
  place: Place,
  is_top: Bool = false,
  // What its step's entry said when she made it. She may show the figures only afterwards.
  were_figures_shown: Bool,
}

// Where this mark puts another step, earlier or later, going by compass and pace alone.
pub fn Mark.reckon(self, entries: [Entry], step: Size) -> Spot {
  at_mark = entries[@step].reckoned
  at_step = entries[step].reckoned
  Spot {
    east: @place.east - (at_mark.east - at_step.east),
    north: @place.north - (at_mark.north - at_step.north),
  }
}

pub data Notebook { start: Place, entries: List<Entry>, marks: List<Mark> = [] }
  where entries.size > 0, every mark in marks { mark.step < entries.size }

pub fn Notebook.steps(self) -> Size { @entries.size - 1 }

// The mark that she would make by choosing this place now.
pub fn Notebook.mark_now(self, place: Place) -> Mark {
  Mark { step: @steps(), place, were_figures_shown: @entries[@steps()].were_figures_shown }
}

// The start stands in for a mark until she has made one.
pub fn Notebook.start_mark(self) -> Mark {
  Mark { step: 0, place: @start, were_figures_shown: @entries[0].were_figures_shown }
}

pub fn Notebook.last_mark(self) -> Mark { @marks.last() else @start_mark() }

pub fn Notebook.steps_since_mark(self) -> Int { @steps() - @last_mark().step }

pub fn Notebook.is_mark_due(self) -> Bool { @steps_since_mark() >= steps_per_leg }
