// The symbols that stand for places on the map.
import ./ink { Ink }
import ./route { Route }

// A clue from an earlier step has two: where her mark puts that step, and where she really was.
pub table Symbol | char: Char | ink: Ink   | may_go_under_number: Bool {
  summit         | '▲'        | :lettering | false
  top            | '•'        | :lettering | true
  start          | 'S'        | :lettering | true
  hut            | 'H'        | :lettering | false
  walker         | '@'        | :truth     | false
  mark           | 'X'        | :guess     | false
  clue_by_mark   | '?'        | :guess     | false
  clue_seen      | '!'        | :truth     | false
}

pub table at_foot(route: Route) -> Symbol {
  :ascent  => :start
  :descent => :hut
}
