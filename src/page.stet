import extra/tui { Frame }
import ./chart { Chart }

// The parts of the screen that depend on what the walker is doing. `keys` pairs keys with actions.
pub data Page {
  chart: Chart,
  side: Frame,
  message: Text,
  is_urgent: Bool = false,
  keys: List<(Text, Text)>,
}
