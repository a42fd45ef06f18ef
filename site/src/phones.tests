// How the page fits on a phone, whose buttons are larger than a mouse's.
import shading { vec2 }
import test_tabs { BoundingBox, BrowserTab, css, wait }
import ./onlooker { Onlooker, is_in_window }
import ./scene/pose { Pose, hull_length }

with test_tabs

fn expect_every_button_to_show(tab: BrowserTab, width: Int, height: Int) {
  panels = tab.bounding_boxes(css(".panel"))
  expect panels.all(it => is_in_window(it, width, height))
  expect panels.all(it => panels.count(other => other.overlaps(it)) == 1)
  expect not tab.overflows_horizontally(css(".panel, .panel button"))

  // Each is large enough for a thumb, with no label broken over two lines.
  buttons = tab.bounding_boxes(css(".panel button"))
  expect buttons.all(it => is_in_window(it, width, height))
  expect buttons.all(it => it.width >= 44 and 44 <= it.height < 50)
}

// That's all of it, from its top down to the ground that it would stand on.
fn expect_the_booster_to_show(onlooker: Onlooker) {
  pose = Pose.of(onlooker.twin.mission)
  top = pose.along(hull_length)
  (left, y) = onlooker.pixel_of(top.min(pose.at) - vec2(2, 0))
  (right, bottom) = onlooker.pixel_of(top.max(pose.at) + vec2(2, 0))
  booster = BoundingBox { x: left, y, width: right - left, height: bottom - y }
  expect not onlooker.tab.bounding_boxes(css(".panel")).any(panel => panel.overlaps(booster))
}

test "on a small phone that's held sideways, the buttons and the booster show, and Shut gate works" {
  set_time_limit(15m)
  (width, height) = each((640, 360), (568, 320))
  var onlooker = Onlooker(has_touch_screen: true)
  tab = copy onlooker.tab
  onlooker.start_again_in(width, height)
  expect tab.texts(css(".actions button")) == ["Siren", "Shut gate", "Land"]
  expect_every_button_to_show(tab, width, height)
  expect_the_booster_to_show(onlooker)

  onlooker.click(onlooker.twin.mission.moor.flats[0].center)
  for _ in 0..12 {
    onlooker.wait(500ms)
    expect_every_button_to_show(tab, width, height)
    expect_the_booster_to_show(onlooker)
  }

  tab.tap("Shut gate")
  wait(1.5s)
  expect tab.has_text(css(".tally"), "shut")
  expect_every_button_to_show(tab, width, height)
}
