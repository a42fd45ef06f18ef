// Reads the page's figures by their labels.
import test_tabs { BrowserTab, css }

pub data Readings { fuel: Text, sheep_below: Int, ground: Text, farmers_gate: Text }

pub fn instruments_in(tab: BrowserTab) -> Readings {
  [("Fuel", fuel), ("Sheep below", sheep), ("Ground", ground), ("Farmer's gate", farmers_gate)] =
    figures_in(tab, ".instruments") else panic("those aren't the four instruments")
  Readings {
    fuel,
    sheep_below: sheep.to_int() else panic("it isn't a count"),
    ground,
    farmers_gate,
  }
}

// This is for a gate that's still open.
pub fn Readings.tally(self) -> Int {
  @farmers_gate.strip_suffix(" of 200")?.to_int() else panic("it isn't a tally")
}

// Each label in a panel, and the figure that goes with it.
pub fn figures_in(tab: BrowserTab, panel: Str) -> List<(Text, Text)> {
  (labels, figures) = (tab.texts(css("{panel} dt")), tab.texts(css("{panel} dd")))
  List.filled_by(figures.size, k => (labels[k], figures[k]))
}

pub fn is_waiting(tab: BrowserTab) -> Bool {
  tab.is_visible("Take your time. To begin, press on the moor, steer, or press Space.")
}
