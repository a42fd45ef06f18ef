// Checks that what's on the page fits in its window.
import test_tabs { BoundingBox, BrowserTab, css }

pub const windows: List<(Int, Int)> = [360, 667, 844, 1280]
  .flat_map(width => [340, 480, 640, 800].map(height => (width, height)))
  .filter(((width, height)) => width > 360 or height >= 640)

pub fn is_in_window(box: BoundingBox, width: Int, height: Int) -> Bool {
  box.x >= 0
    and box.y >= 0
    and box.x + box.width <= F64(width)
    and box.y + box.height <= F64(height)
}

// It's large enough for a thumb, and its label isn't broken over two lines.
pub fn is_thumb_sized(button: BoundingBox) -> Bool {
  button.width >= 44 and 44 <= button.height < 50
}

pub fn expect_the_panels_to_fit(tab: BrowserTab, width: Int, height: Int) {
  panels = tab.bounding_boxes(css(".panel"))
  expect panels.all(it => is_in_window(it, width, height))
  expect panels.all(it => panels.count(other => other.overlaps(it)) == 1)
}

pub fn expect_a_clear_notice_in_any_window(tab: BrowserTab, words: Str) {
  for (width, height) in windows {
    tab.resize(width, height)
    expect tab.has_text(css(".panel.notice"), words)
    expect_the_panels_to_fit(tab, width, height)
  }
}
