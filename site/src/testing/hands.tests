// The ways in which a test presses on the page. Places are in pixels, from the window's top left.
import test_tabs { BoundingBox, BrowserTab, css, wait }

pub fn point_at_moor(tab: BrowserTab, x: F64, y: F64) { tab.point_at(css("canvas"), x, y) }

// Clicks wherever the pointer is, whatever has come to be under it.
pub fn click_here(tab: BrowserTab) {
  tab.pointer_down()
  tab.pointer_up()
}

pub fn click_moor(tab: BrowserTab, x: F64, y: F64) {
  point_at_moor(tab, x, y)
  click_here(tab)
}

// `strays` is how far it goes before it comes back, in pixels.
pub table Gesture | lasts: Duration | strays: F64 | is_click: Bool {
  click           | 0s              | 0.0         | true
  thumb           | 200ms           | 12.0        | true
  hold            | 400ms           | 0.0         | false
  wiggle          | 100ms           | 40.0        | false
}

pub fn make_gesture(tab: BrowserTab, gesture: Gesture, x: F64, y: F64) {
  point_at_moor(tab, x, y)
  tab.pointer_down()
  for south in [gesture.strays, 0.0] { point_at_moor(tab, x, y + south) }
  wait(gesture.lasts)
  tab.pointer_up()
}

// The test's browser doesn't count these presses as a double click by itself.
pub fn count_as_a_double_click(tab: BrowserTab) { tab.fire_event(css("canvas"), "dblclick") }

// Puts a finger on whatever is at a point of the window.
pub fn touch_at(tab: BrowserTab, x: F64, y: F64) {
  top = css(if tab.count(css("dialog")) > 0 { "dialog" } else { "html" })
  box = tab.bounding_box(top)
  tab.finger_down(top, x - box.x, y - box.y)
}

pub fn tap_at(tab: BrowserTab, x: F64, y: F64) {
  touch_at(tab, x, y)
  wait(100ms)
  tab.finger_up()
}

pub fn middle_of(box: BoundingBox) -> (F64, F64) { (box.x + box.width / 2, box.y + box.height / 2) }

pub fn close_any_dialog(tab: BrowserTab) {
  if tab.count(css("dialog")) > 0 { tab.press("escape") }
}

// Gives each key time to work, which for L is until the booster has ditched.
pub fn press_keys(tab: BrowserTab, keys: Str) {
  close_any_dialog(tab)
  for key in keys.words() {
    tab.press(key)
    wait(if key == "l" { 8s } else { 200ms })
  }
}
