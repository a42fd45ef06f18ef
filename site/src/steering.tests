// What a person's keys and pointers do to a flight.
import shading { vec2 }
import test_tabs { BrowserTab, css, wait }
import ./testing/colors { is_vermilion }
import ./testing/hands { point_at_moor }
import ./testing/onlooker { Onlooker, wide_window }
import ./testing/readings { instruments_in, is_waiting }
import ./rules/survey { MoorNumber }

with test_tabs

test "an address chooses the moor, and the keys steer, sound the siren, pause and start again" {
  set_time_limit(15m)
  tab = Onlooker().tab
  tab.visit("/?moor=5")
  wait(300ms)
  expect tab.is_visible("Woolly Bottom No. 5") and tab.is_visible("Fly it yourself")

  tab.press("left")
  tab.press("v")
  tab.press("h")
  wait(2s)
  expect tab.is_visible("Land") and not tab.is_visible("Fly it yourself")
  expect tab.is_visible("Siren confirmed. Effect on sheep: none.")

  tab.press("?")
  wait(3s)
  expect tab.is_visible("How to land on a sheep farm")
  tab.click("Carry on")
  expect tab.is_visible("48 s")

  tab.press("r")
  wait(300ms)
  expect tab.is_visible("50 s")
}

test "holding the pointer down thaws grass, and a double click lands" {
  set_time_limit(15m)
  tab = Onlooker().tab
  point_at_moor(tab, 420.0, 200.0)
  tab.pointer_down()
  point_at_moor(tab, 500.0, 100.0)
  wait(9s)
  tab.pointer_up()
  expect tab.is_visible("That's grass. You have made grass. With a rocket.")
    and tab.is_visible("Land")

  tab.double_click(css("canvas"))
  expect tab.is_visible("Go around")
}

test "a finger goes on thawing after another one brushes the screen" {
  set_time_limit(15m)
  tab = Onlooker().tab
  tab.finger_down(css("canvas"), 420.0, 200.0)
  tab.finger_down(css("canvas"), 600.0, 200.0, finger: 2)
  tab.finger_up(2)
  wait(9s)
  expect tab.is_visible("That's grass. You have made grass. With a rocket.")
}

test "letting go of Space after a ditching doesn't press the button that was last clicked" {
  set_time_limit(15m)
  tab = Onlooker().tab
  tab.click("Start this moor again")
  wait(300ms)
  tab.key_down("space")
  tab.press("l")
  wait(8s)
  tab.key_repeat("space")
  expect tab.is_visible("The booster is in a pond")

  tab.key_up("space")
  wait(300ms)
  expect tab.is_visible("The booster is in a pond")
}

test "once mission control has landed, Space presses a button and doesn't start a flight" {
  set_time_limit(15m)
  tab = Onlooker().tab
  wait(32s)
  tab.focus("Skip to the next moor")
  tab.key_down("space")
  wait(200ms)
  tab.key_up("space")
  wait(300ms)
  expect tab.is_visible("Nether Cud Fell No. 2") and tab.is_visible("Mission control is flying.")
}

table Meanwhile | hotkey: Str | takes: Duration {
  flies_on      | "h"         | 200ms
  veers_off     | "l"         | 4s
  starts_again  | "r"         | 0s
  skips_ahead   | "n"         | 0s
}

test "Space presses no button if it went down to fly low, whatever happens before it comes up" {
  set_time_limit(15m)
  (meanwhile, tab) = (each(Meanwhile.all), Onlooker().tab)
  tab.focus("How to fly")
  tab.key_down("space")
  tab.press(meanwhile.hotkey)
  wait(meanwhile.takes)
  tab.key_repeat("space")
  tab.key_up("space")
  expect not tab.is_visible("How to land on a sheep farm")

  // With nothing to fly, it does press one.
  if meanwhile is :veers_off {
    tab.press("space")
    expect tab.is_visible("How to land on a sheep farm")
  }
}

test "a click that begins a flight, on any ring of the first two moors, flies to that ring" {
  set_time_limit(60m)
  (moor, lasts) = (each(2, 1), each(100ms, 150ms))
  var onlooker = Onlooker(moor: MoorNumber(moor))
  tab = copy onlooker.tab
  for flat in copy onlooker.twin.mission.moor.flats {
    onlooker.start_again_in(1280, 720)
    tab.set_frame_rate(60)
    wait(200ms)
    (x, y) = onlooker.pixel_of(flat.center)
    point_at_moor(tab, x, y)
    tab.pointer_down()
    wait(lasts)
    tab.pointer_up()
    tab.set_frame_rate(10)
    wait(12s)
    expect tab.is_visible("Flat")
  }
}

test "a hold that begins a flight flies low, and follows the pointer as it's dragged" {
  set_time_limit(15m)
  var onlooker = Onlooker()
  onlooker.start_again()
  start = copy onlooker.twin.mission.booster.at
  _ = onlooker.hold(start)
  for _ in 0..3 {
    _ = onlooker.move_to(onlooker.twin.mission.booster.at + vec2(20, 0))
    onlooker.watch(1s)
  }

  // At this height, the hull runs from 7.5 to 22.5 meters up the screen.
  below = onlooker.twin.mission.booster.at
  expect below.x > start.x + 20 and is_vermilion(onlooker.color_at(below - vec2(0, 16)))
  expect instruments_in(onlooker.tab).sheep_below == onlooker.twin.mission.sheep_within(below, 4.5)
}

fn use_the_browsers_shortcuts(tab: BrowserTab) {
  for key in ["ctrl+d", "alt+w"] { tab.press(key) }
  tab.right_click(css("canvas"))
  wait(1s)
}

test "the browser's own shortcuts, and a right click, neither take over nor begin a flight" {
  set_time_limit(15m)
  tab = wide_window()
  use_the_browsers_shortcuts(tab)
  expect tab.is_visible("Mission control is flying.")

  tab.press("r")
  wait(300ms)
  use_the_browsers_shortcuts(tab)
  expect is_waiting(tab) and tab.is_visible("75 s")
}
