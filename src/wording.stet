// The styles and the words that the review's pages share.
import extra/tui { Frame, Run, Style }
import ./review { Verdict }

pub const strong = Style { bold: true }
pub const good = Style { bold: true, color: :green }
pub const bad = Style { bold: true, color: :red }

// Wraps text to the panel, starting at `row`, and moves `row` on past it.
pub fn paragraph(edit side: Frame, edit row: Int, text: Str, style: Style = Style {}) {
  for line in tui.wrap([Run { text, style }], side.columns) {
    side.put_row(0, row, line)
    row += 1
  }
}

// This is the only place that calls a mark contradicted, or right.
pub fn finding_of(verdict: Verdict) -> (Text, Style) {
  claim (result.0 == "contradicted") == (verdict.clues.size > 0)

  // A distance rounds to 40 m or less if its square is at most 40 × 41.
  claim (result.0 == "right")
    == (verdict.clues.size == 0
      and verdict.mark.place.squared_distance_to(verdict.was_at) <= 40 * 41)

  if not verdict.clues.is_empty() { return ("contradicted", bad) }
  if verdict.is_right() { ("right", good) } else { ("no clear clue", Style { color: :yellow }) }
}

pub fn review_keys(has_several_clues: Bool = false) -> List<(Text, Text)> {
  var keys: List<(Text, Text)> = [("←→", "marks")]
  if has_several_clues { keys.push(("↑↓", "clues")) }
  keys + [("z", "zoom"), ("n", "next mountain"), ("q", "quit")]
}
