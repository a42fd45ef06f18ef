// How the page fits in a window of any shape, and on a phone, whose buttons are larger than a
// mouse's.
import shading { vec2 }
import test_tabs { BoundingBox, BrowserTab, css, wait }
import ./scene/pose { Pose, hull_length }
import ./testing/fit {
  expect_a_clear_notice_in_any_window, expect_the_panels_to_fit, is_in_window, is_thumb_sized,
  windows,
}
import ./testing/onlooker { Onlooker }

with test_tabs

fn expect_every_button_to_show(tab: BrowserTab, width: Int, height: Int) {
  expect_the_panels_to_fit(tab, width, height)
  expect not tab.overflows_horizontally(css(".panel, .panel button"))

  buttons = tab.bounding_boxes(css(".panel button"))
  expect buttons.all(it => is_in_window(it, width, height))
  expect buttons.all(is_thumb_sized)
}

// That's all of it, from its top down to the ground that it would stand on.
fn expect_the_booster_to_show(onlooker: Onlooker) {
  pose = Pose.of(onlooker.twin.mission)
  top = pose.along(hull_length)
  (left, y) = onlooker.pixel_of(top.min(pose.at) - vec2(2, 0))
  (right, bottom) = onlooker.pixel_of(top.max(pose.at) + vec2(2, 0))
  booster = BoundingBox { x: left, y, width: right - left, height: bottom - y }
  expect not onlooker.tab.bounding_boxes(css(".panel")).any(panel => panel.overlaps(booster))
}

test "on a small phone that's held sideways, the buttons and the booster show, and Shut gate works" {
  set_time_limit(15m)
  (width, height) = each((640, 360), (568, 320))
  var onlooker = Onlooker(has_touch_screen: true)
  tab = copy onlooker.tab
  onlooker.start_again_in(width, height)
  expect tab.texts(css(".actions button")) == ["Siren", "Shut gate", "Land"]
  expect_every_button_to_show(tab, width, height)
  expect_the_booster_to_show(onlooker)

  onlooker.click(onlooker.twin.mission.moor.flats[0].center)
  for _ in 0..12 {
    onlooker.wait(500ms)
    expect_every_button_to_show(tab, width, height)
    expect_the_booster_to_show(onlooker)
  }

  tab.tap("Shut gate")
  wait(1.5s)
  expect tab.has_text(css(".tally"), "shut")
  expect_every_button_to_show(tab, width, height)
}

const phones: List<(Int, Int)> = [
  (320, 568), (360, 640), (375, 667), (360, 740), (390, 844), (430, 932),
].flat_map(((short, long)) => [(short, long), (long, short)])

fn expect_every_button_to_show_on_any_phone(tab: BrowserTab) {
  for (width, height) in phones {
    tab.resize(width, height)
    expect_every_button_to_show(tab, width, height)
  }
}

test "every button shows on any phone, held either way, at every stage of a flight" {
  set_time_limit(60m)
  var onlooker = Onlooker(moor: 2, has_touch_screen: true)
  tab = copy onlooker.tab
  for (key, takes, words) in [
    ("h", 1s, "Fly it yourself"),
    ("r", 1s, "Land"),
    ("left", 5s, "Land"),
    ("g", 5s, "Land"),
    ("l", 0s, "Go around"),
    ("h", 8s, "The booster is in a pond"),
  ] {
    tab.press(key)
    wait(takes)
    expect tab.is_visible(words)
    expect_every_button_to_show_on_any_phone(tab)
  }

  // The instruments are at their tallest with some trouble to report.
  tab.set_storage_full(true)
  tab.resize(800, 500)
  onlooker.fly_and_land()
  wait(3s)
  expect tab.is_visible("Thrifty") and tab.is_visible("The logbook couldn't be saved.")
  expect_every_button_to_show_on_any_phone(tab)
}

test "on any phone, the help's and the logbook's buttons can be scrolled to and tapped" {
  set_time_limit(15m)
  tab = Onlooker(has_touch_screen: true).tab
  for (width, height) in phones {
    tab.resize(width, height)
    for opener in ["How to fly", "Open the logbook"] {
      tab.tap(opener)
      wait(500ms)
      tab.focus("Carry on")
      expect tab.bounding_boxes(css("dialog button:not(.link)"))
        .all(it => is_in_window(it, width, height))
      tab.tap("Carry on")
      wait(500ms)
      expect tab.count(css("dialog")) == 0
    }
  }
}

test "on any phone, no panel covers the booster as it waits, or as it flies across the moor" {
  set_time_limit(60m)
  var onlooker = Onlooker(has_touch_screen: true)
  for (width, height) in phones {
    onlooker.start_again_in(width, height)
    expect_the_booster_to_show(onlooker)
    for way in [vec2(-35, -10), vec2(35, 5)] {
      for _ in 0..3 {
        onlooker.click(onlooker.twin.mission.booster.at + way)
        onlooker.wait(1s)
        expect_the_booster_to_show(onlooker)
      }
    }
  }
}

test "in a short window, the help opens at its top" {
  set_time_limit(15m)
  tab = Onlooker().tab
  tab.press("?")
  expect tab.bounding_box(css("dialog h2")).y > 0
  expect tab.texts(css("dialog li b")) == ["Landed", "Thrifty", "Drover"]
}

test "on a phone that's held sideways, the notice says why the booster is in a pond" {
  set_time_limit(15m)
  tab = Onlooker().tab
  tab.resize(667, 320)
  tab.press("l")
  wait(8s)
  expect tab.has_text(css(".notice"), "There was a sheep.")
}

test "in a window of any shape, the cause of a ditching and the start of the help can be read" {
  set_time_limit(15m)
  tab = Onlooker().tab
  tab.press("l")
  wait(8s)
  expect_a_clear_notice_in_any_window(tab, "There was a sheep.")
  for (width, height) in windows {
    tab.resize(width, height)
    tab.press("?")
    expect is_in_window(tab.bounding_box(css("dialog ol li:first-child")), width, height)
    tab.press("escape")
  }
}

test "in a window of any shape, Siren, Shut gate and Land can be read, and so can a shut tally" {
  set_time_limit(15m)
  tab = Onlooker().tab
  for key in ["g", "l"] {
    tab.press(key)
    if key == "g" { wait(1.5s) }
    for (width, height) in windows {
      tab.resize(width, height)
      expect tab.texts(css(".actions button"))
        == ["Siren", "Shut gate", if key == "g" { "Land" } else { "Go around" }]
      expect_the_panels_to_fit(tab, width, height)

      // They're side by side in their panel.
      actions = tab.bounding_box(css(".actions"))
      buttons = tab.bounding_boxes(css(".actions button"))
      expect buttons.all(it => it.y == buttons[0].y and is_thumb_sized(it))
      expect buttons[2].x + buttons[2].width < actions.x + actions.width

      (flight, tally) = (tab.bounding_box(css(".flight")), tab.bounding_box(css(".tally dd")))
      expect tally.x + tally.width < flight.x + flight.width
    }
  }
}

test "signs count the sheep in the rings and point to what's out of sight, clear of the panels" {
  set_time_limit(15m)
  var onlooker = Onlooker()
  tab = copy onlooker.tab
  onlooker.wait(2s)
  mission = copy onlooker.twin.mission
  counts = mission.moor.flats.map(flat => "{mission.sheep_within(flat.center, 11)}")
  expect tab.texts(css(".sign")).map(text => text.replace(" sheep", ""))
    == ["Farmer's gate"] + counts

  // The gate is to the north, and y runs south.
  expect (tab.attribute(css(".farmers span"), "style") else "").contains("rotate: -1.")

  for is_mine in [false, true] {
    if is_mine { tab.press("left") }
    for (width, height) in windows {
      tab.resize(width, height)
      wait(200ms)
      (signs, panels) = (tab.bounding_boxes(css(".sign")), tab.bounding_boxes(css(".panel")))
      expect signs.size >= counts.size and tab.count(css(".pointer")) > 0
      for sign in signs {
        expect is_in_window(sign, width, height)
        expect (signs + panels).count(other => other.overlaps(sign)) == 1
      }
    }
  }
}
