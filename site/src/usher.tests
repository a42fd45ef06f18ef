// What each press reaches, when the page changes under it.
import test_tabs { BrowserTab, css, wait }
import ./onlooker { Onlooker }

with test_tabs

fn phone(width: Int, height: Int) -> BrowserTab {
  tab = Onlooker(has_touch_screen: true).tab
  tab.resize(width, height)
  tab
}

// Touches whatever is at a point of the window, for a tenth of a second.
fn tap_at(tab: BrowserTab, x: F64, y: F64) {
  tab.finger_down(css("html"), x, y)
  wait(100ms)
  tab.finger_up()
}

test "the tap that takes over doesn't press Land or Shut gate as they appear, and a later one does" {
  set_time_limit(15m)
  (x, tab) = (each(285.0, 168.0), phone(360, 640))
  wait(2s)
  tap_at(tab, x, 600.0)
  wait(if x == 285.0 { 15s } else { 1s })
  expect tab.is_visible("Land") and tab.is_enabled("Shut gate")

  tab.tap("Shut gate")
  wait(1.5s)
  expect tab.has_text(css(".tally"), "shut")
}
