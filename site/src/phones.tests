// How the page fits on a phone, whose buttons are larger than a mouse's.
import shading { vec2 }
import test_tabs { BoundingBox, BrowserTab, css, wait }
import ./scene/pose { Pose, hull_length }
import ./testing/fit { expect_the_panels_to_fit, is_in_window, is_thumb_sized }
import ./testing/onlooker { Onlooker }

with test_tabs

fn expect_every_button_to_show(tab: BrowserTab, width: Int, height: Int) {
  expect_the_panels_to_fit(tab, width, height)
  expect not tab.overflows_horizontally(css(".panel, .panel button"))

  buttons = tab.bounding_boxes(css(".panel button"))
  expect buttons.all(it => is_in_window(it, width, height))
  expect buttons.all(is_thumb_sized)
}

// That's all of it, from its top down to the ground that it would stand on.
fn expect_the_booster_to_show(onlooker: Onlooker) {
  pose = Pose.of(onlooker.twin.mission)
  top = pose.along(hull_length)
  (left, y) = onlooker.pixel_of(top.min(pose.at) - vec2(2, 0))
  (right, bottom) = onlooker.pixel_of(top.max(pose.at) + vec2(2, 0))
  booster = BoundingBox { x: left, y, width: right - left, height: bottom - y }
  expect not onlooker.tab.bounding_boxes(css(".panel")).any(panel => panel.overlaps(booster))
}

test "on a small phone that's held sideways, the buttons and the booster show, and Shut gate works" {
  set_time_limit(15m)
  (width, height) = each((640, 360), (568, 320))
  var onlooker = Onlooker(has_touch_screen: true)
  tab = copy onlooker.tab
  onlooker.start_again_in(width, height)
  expect tab.texts(css(".actions button")) == ["Siren", "Shut gate", "Land"]
  expect_every_button_to_show(tab, width, height)
  expect_the_booster_to_show(onlooker)

  onlooker.click(onlooker.twin.mission.moor.flats[0].center)
  for _ in 0..12 {
    onlooker.wait(500ms)
    expect_every_button_to_show(tab, width, height)
    expect_the_booster_to_show(onlooker)
  }

  tab.tap("Shut gate")
  wait(1.5s)
  expect tab.has_text(css(".tally"), "shut")
  expect_every_button_to_show(tab, width, height)
}

const phones: List<(Int, Int)> = [
  (320, 568), (360, 640), (375, 667), (360, 740), (390, 844), (430, 932),
].flat_map(((short, long)) => [(short, long), (long, short)])

fn expect_every_button_to_show_on_any_phone(tab: BrowserTab) {
  for (width, height) in phones {
    tab.resize(width, height)
    expect_every_button_to_show(tab, width, height)
  }
}

test "every button shows on any phone, held either way, at every stage of a flight" {
  set_time_limit(60m)
  var onlooker = Onlooker(moor: 2, has_touch_screen: true)
  tab = copy onlooker.tab
  for (key, takes, words) in [
    ("h", 1s, "Fly it yourself"),
    ("r", 1s, "Land"),
    ("left", 5s, "Land"),
    ("g", 5s, "Land"),
    ("l", 0s, "Go around"),
    ("h", 8s, "The booster is in a pond"),
  ] {
    tab.press(key)
    wait(takes)
    expect tab.is_visible(words)
    expect_every_button_to_show_on_any_phone(tab)
  }

  // The instruments are at their tallest with some trouble to report.
  tab.set_storage_full(true)
  tab.resize(800, 500)
  onlooker.fly_and_land()
  wait(3s)
  expect tab.is_visible("Thrifty") and tab.is_visible("The logbook couldn't be saved.")
  expect_every_button_to_show_on_any_phone(tab)
}

test "on any phone, the help's and the logbook's buttons can be scrolled to and tapped" {
  set_time_limit(15m)
  tab = Onlooker(has_touch_screen: true).tab
  for (width, height) in phones {
    tab.resize(width, height)
    for opener in ["How to fly", "Open the logbook"] {
      tab.tap(opener)
      wait(500ms)
      tab.focus("Carry on")
      expect tab.bounding_boxes(css("dialog button:not(.link)"))
        .all(it => is_in_window(it, width, height))
      tab.tap("Carry on")
      wait(500ms)
      expect tab.count(css("dialog")) == 0
    }
  }
}

test "on any phone, no panel covers the booster as it waits, or as it flies across the moor" {
  set_time_limit(60m)
  var onlooker = Onlooker(has_touch_screen: true)
  for (width, height) in phones {
    onlooker.start_again_in(width, height)
    expect_the_booster_to_show(onlooker)
    for way in [vec2(-35, -10), vec2(35, 5)] {
      for _ in 0..3 {
        onlooker.click(onlooker.twin.mission.booster.at + way)
        onlooker.wait(1s)
        expect_the_booster_to_show(onlooker)
      }
    }
  }
}
