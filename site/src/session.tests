// What the page makes of a person's keys and pointers.
import shading { vec2 }
import test_tabs { BoundingBox, BrowserTab, css, wait }
import ./testing/colors { is_vermilion }
import ./testing/hands { Gesture, click_here, click_moor, count_as_a_double_click, make_gesture, point_at_moor }
import ./testing/onlooker { Onlooker, wide_window }
import ./testing/readings { instruments_in, is_waiting }

with test_tabs

test "a finger goes on thawing after another one brushes the screen" {
  set_time_limit(15m)
  tab = Onlooker().tab
  tab.finger_down(css("canvas"), 420.0, 200.0)
  tab.finger_down(css("canvas"), 600.0, 200.0, finger: 2)
  tab.finger_up(2)
  wait(9s)
  expect tab.is_visible("That's grass. You have made grass. With a rocket.")
}

test "letting go of Space after a ditching doesn't press the button that was last clicked" {
  set_time_limit(15m)
  tab = Onlooker().tab
  tab.click("Start this moor again")
  wait(300ms)
  tab.key_down("space")
  tab.press("l")
  wait(8s)
  tab.key_repeat("space")
  expect tab.is_visible("The booster is in a pond")

  tab.key_up("space")
  wait(300ms)
  expect tab.is_visible("The booster is in a pond")
}

test "once mission control has landed, Space presses a button and doesn't start a flight" {
  set_time_limit(15m)
  tab = Onlooker().tab
  wait(32s)
  tab.focus("Skip to the next moor")
  tab.key_down("space")
  wait(200ms)
  tab.key_up("space")
  wait(300ms)
  expect tab.is_visible("Nether Cud Fell No. 2") and tab.is_visible("Mission control is flying.")
}

table Meanwhile | hotkey: Str | takes: Duration {
  flies_on      | "h"         | 200ms
  veers_off     | "l"         | 4s
  starts_again  | "r"         | 0s
  skips_ahead   | "n"         | 0s
}

test "Space presses no button if it went down to fly low, whatever happens before it comes up" {
  set_time_limit(15m)
  (meanwhile, tab) = (each(Meanwhile.all), Onlooker().tab)
  tab.focus("How to fly")
  tab.key_down("space")
  tab.press(meanwhile.hotkey)
  wait(meanwhile.takes)
  tab.key_repeat("space")
  tab.key_up("space")
  expect not tab.is_visible("How to land on a sheep farm")

  // With nothing to fly, it does press one.
  if meanwhile is :veers_off {
    tab.press("space")
    expect tab.is_visible("How to land on a sheep farm")
  }
}

test "a double click on Fly it yourself doesn't send the new flight down onto the sheep" {
  set_time_limit(15m)
  tab = Onlooker().tab
  tab.double_click("Fly it yourself")
  wait(4s)
  expect tab.is_visible("75 s") and is_waiting(tab)

  tab.press("left")
  wait(4s)
  expect tab.is_visible("71 s") and tab.is_visible("Land")
}

test "a slower double click on a button doesn't begin the flight, and a third click does" {
  set_time_limit(15m)
  tab = Onlooker().tab
  tab.point_at("Fly it yourself", 20.0, 10.0)
  for still_waits in [true, true, false] {
    click_here(tab)
    wait(300ms)
    expect is_waiting(tab) == still_waits
  }
}

test "a person's own flight waits, whatever else they do, and then goes as if it hadn't" {
  set_time_limit(15m)
  var onlooker = Onlooker()
  onlooker.start_again()
  tab = copy onlooker.tab
  at_first = instruments_in(tab)
  onlooker.wait(30s)
  for key in ["i", "h", "l", "o"] { tab.press(key) }
  onlooker.wait(2s)
  expect at_first.fuel == "75 s" and instruments_in(tab) == at_first
  expect is_waiting(tab) and tab.is_disabled("Land")
  expect tab.has_text(css(".radio"), "We think one swallowed.")

  // The twin's mission has had no ticks yet.
  onlooker.click(vec2(190, 105))
  onlooker.watch(4s)
  twin = onlooker.twin.mission
  shown = instruments_in(tab)
  expect shown.fuel == "71 s" and shown.sheep_below == twin.sheep_within(twin.booster.at, 4.5)
  expect is_vermilion(onlooker.color_at(twin.booster.at + vec2(5, 0)))
  expect tab.is_enabled("Land") and not is_waiting(tab)
}

test "a press, a steering key or Space begins a waiting flight, and a double click doesn't land it" {
  set_time_limit(15m)
  tab = Onlooker().tab
  for way in ["left", "w", "space", "double click"] {
    tab.press("r")
    wait(600ms)
    expect is_waiting(tab)

    if way == "double click" { tab.double_click(css("canvas")) } else { tab.press(way) }
    wait(1.5s)
    expect tab.is_visible("74 s") and tab.is_enabled("Land") and not is_waiting(tab)
  }
}

test "the key that sets a flight up doesn't begin it as it repeats" {
  set_time_limit(15m)
  tab = Onlooker().tab
  wait(32s)
  tab.key_down("left")
  wait(500ms)
  tab.key_repeat("left")
  wait(300ms)
  expect is_waiting(tab)
}

test "no key that was down before a flight was set up begins it, until it's pressed again" {
  set_time_limit(15m)
  tab = Onlooker().tab
  for key in ["left", "right", "up", "down", "w", "a", "s", "d", "space"] {
    tab.key_down(key)
    tab.click("Start this moor again")
    wait(500ms)
    tab.key_repeat(key)
    tab.key_up(key)
    expect is_waiting(tab)

    tab.press(key)
    expect not is_waiting(tab)
  }
}

type Hurry = trying_again | moving_on | ordering_early | clicking_the_moor | ordering_late

test "a flight never begins with an order to land, however it's started, but it takes one later" {
  set_time_limit(15m)
  (hurry, tab) = (each(Hurry.all), Onlooker().tab)
  if hurry is :trying_again | :moving_on {
    tab.press("l")
    wait(8s)
  }

  // By then, mission control has landed.
  if hurry is :clicking_the_moor | :ordering_late { wait(32s) }
  match hurry {
    :trying_again => tab.double_click("Try again")
    :moving_on => tab.double_click("Next moor")
    :ordering_early => for key in ["n", "l"] { tab.press(key) }
    :clicking_the_moor => tab.double_click(css("canvas"))
    :ordering_late => tab.press("l")
  }

  wait(300ms)
  expect tab.is_visible("Land") and is_waiting(tab)

  tab.press("left")
  wait(300ms)
  expect tab.is_visible("Land")

  tab.double_click(css("canvas"))
  expect tab.is_visible("Go around")
}

fn flight_in_a_wide_window() -> BrowserTab {
  var onlooker = Onlooker()
  onlooker.start_again_in(1280, 720)
  onlooker.tab.press("left")
  wait(1s)
  onlooker.tab
}

test "a click and then at once a drag or a hold thaws a trail, and orders no landing" {
  set_time_limit(15m)
  (step, tab) = (each(8.0, 0.0), flight_in_a_wide_window())
  click_moor(tab, 640.0, 300.0)
  wait(150ms)
  tab.pointer_down()
  for k in 1..=30 {
    point_at_moor(tab, 640.0 + F64(k) * step, 300.0)
    wait(100ms)
  }

  tab.pointer_up()
  expect tab.is_visible("Land")
  count_as_a_double_click(tab)
  expect tab.is_visible("Land")
  wait(6s)
  expect tab.is_visible("Telemetry confirms a lawn.")
  wait(4s)
  expect tab.is_visible("Land")
}

test "two presses on the moor order a landing just when they're clicks, close in time and place" {
  set_time_limit(15m)
  tab = flight_in_a_wide_window()
  for (gap, apart, are_close) in [
    (50ms, 0.0, true),
    (150ms, 25.0, true),
    (700ms, 0.0, false),
    (50ms, 60.0, false),
  ] {
    // Each round has a full tank.
    tab.press("r")
    wait(200ms)
    tab.press("left")
    for first in Gesture.all {
      for second in Gesture.all {
        make_gesture(tab, first, 640.0, 300.0)
        wait(gap)
        make_gesture(tab, second, 640.0 + apart, 300.0)
        count_as_a_double_click(tab)
        is_order = are_close and first.is_click and second.is_click
        expect tab.is_visible(if is_order { "Go around" } else { "Land" })

        if is_order { tab.press("l") }
        wait(500ms)
      }
    }
  }
}

test "a click that begins a flight, on any ring of the first two moors, flies to that ring" {
  set_time_limit(60m)
  (moor, lasts) = (each(2, 1), each(100ms, 150ms))
  var onlooker = Onlooker(moor: survey.MoorNumber(moor))
  tab = copy onlooker.tab
  for flat in copy onlooker.twin.mission.moor.flats {
    onlooker.start_again_in(1280, 720)
    tab.set_frame_rate(60)
    wait(200ms)
    (x, y) = onlooker.pixel_of(flat.center)
    point_at_moor(tab, x, y)
    tab.pointer_down()
    wait(lasts)
    tab.pointer_up()
    tab.set_frame_rate(10)
    wait(12s)
    expect tab.is_visible("Flat")
  }
}

test "a hold that begins a flight flies low, and follows the pointer as it's dragged" {
  set_time_limit(15m)
  var onlooker = Onlooker()
  onlooker.start_again()
  start = copy onlooker.twin.mission.booster.at
  _ = onlooker.hold(start)
  for _ in 0..3 {
    _ = onlooker.move_to(onlooker.twin.mission.booster.at + vec2(20, 0))
    onlooker.watch(1s)
  }

  // At this height, the hull runs from 7.5 to 22.5 meters up the screen.
  below = onlooker.twin.mission.booster.at
  expect below.x > start.x + 20 and is_vermilion(onlooker.color_at(below - vec2(0, 16)))
  expect instruments_in(onlooker.tab).sheep_below == onlooker.twin.mission.sheep_within(below, 4.5)
}

test "the keys can zoom in close" {
  set_time_limit(15m)
  var onlooker = Onlooker()
  onlooker.click(vec2(208, 125))
  onlooker.zoom(-4)
  onlooker.watch(3s)
  expect is_vermilion(onlooker.color_at(onlooker.twin.mission.booster.at + vec2(5, 0)))
}

test "the wheel and the keys give the same views, in and out, and stop at the same close-up" {
  set_time_limit(60m)
  has_mouse = each(true, false)
  var onlooker = Onlooker()
  onlooker.click(vec2(208, 125))
  for (steps, pull_back) in [(-2, F32(-0.5)), (-5, -1), (5, 0.25)] {
    onlooker.zoom(steps, by_wheel: has_mouse)
    expect onlooker.twin.pull_back == pull_back

    onlooker.watch(2s)
    below = onlooker.twin.mission.booster.at
    expect [F32(-5), 5].all(east => is_vermilion(onlooker.color_at(below + vec2(east, 0))))
  }
}

test "G or the button shuts the gate on the tally, until the moor is started again" {
  set_time_limit(60m)
  is_on_a_phone = each(false, true)
  var onlooker = Onlooker()
  tab = copy onlooker.tab
  if is_on_a_phone { onlooker.start_again_in(360, 640) } else { onlooker.start_again() }
  onlooker.drive_through_the_gate()
  tally = instruments_in(tab).tally()
  expect 230 <= tally <= 250

  onlooker.shut_gate(by_button: is_on_a_phone)
  onlooker.wait(3s)
  expect instruments_in(tab).farmers_gate == "{tally} of 200, shut" and tab.is_disabled("Shut gate")
  expect instruments_in(tab).fuel == "43 s"
  onlooker.wait(2s)
  expect tab.has_text(css(".radio"), "Gate shut and latched.")

  // Asking again doesn't open it, and nor does a trail back over it.
  onlooker.shut_gate()
  onlooker.fly_low()
  gateway = onlooker.twin.mission.moor.farmers_gateway()
  onlooker.head_for(gateway.middle - gateway.arrow * 60, 25)
  expect onlooker.twin.mission.sheep_within(gateway.middle + gateway.arrow * 3, 3) > 28
  expect instruments_in(tab).farmers_gate == "{tally} of 200, shut"

  // A request that the old flight never heard isn't passed on to the new one.
  for key in ["g", "r"] { tab.press(key) }
  wait(300ms)
  expect instruments_in(tab).farmers_gate == "0 of 200"
  tab.press("left")
  wait(2s)
  expect not instruments_in(tab).farmers_gate.contains("shut") and tab.is_enabled("Shut gate")
}

test "asking does nothing while a flight waits or is paused, or after veering off" {
  set_time_limit(15m)
  tab = Onlooker().tab
  tab.press("r")
  wait(300ms)
  expect tab.is_disabled("Shut gate")
  tab.press("g")
  wait(2s)
  expect is_waiting(tab) and tab.is_visible("75 s")

  tab.press("left")
  tab.press("?")
  expect tab.has_text(css("dialog"), "To keep your tally, press G or Shut gate")
  tab.press("g")
  tab.press("escape")
  wait(5s)
  expect not instruments_in(tab).farmers_gate.contains("shut") and tab.is_enabled("Shut gate")

  tab.press("l")
  wait(4s)
  expect not tab.is_visible("Shut gate")
  tab.press("g")
  wait(5s)
  expect tab.is_visible("The booster is in a pond")
    and not instruments_in(tab).farmers_gate.contains("shut")
}

test "G takes over from mission control in midair, and does nothing once it has landed" {
  set_time_limit(15m)
  (has_landed, tab) = (each(false, true), Onlooker().tab)
  wait(if has_landed { 32s } else { 2s })
  tab.press("g")
  wait(3s)
  expect tab.is_visible("Mission control is flying.") == has_landed
  if has_landed {
    expect tab.is_visible("45 s") and instruments_in(tab).farmers_gate == "399 of 200"
  } else {
    expect tab.is_visible("70 s") and instruments_in(tab).farmers_gate.ends_with(" of 200, shut")
    tab.press("l")
    wait(9s)
    expect tab.is_visible("No rosettes, since you took over in midair.")
  }
}

test "of four quick clicks, the first begins the flight, and only the fourth orders a landing" {
  set_time_limit(15m)
  tab = wide_window()
  tab.press("r")
  wait(600ms)
  for label in ["Land", "Land", "Land", "Go around"] {
    click_moor(tab, 640.0, 300.0)
    expect tab.is_enabled(label) and not is_waiting(tab)
    wait(150ms)
  }
}

test "a double click takes over from mission control, and orders a landing too" {
  set_time_limit(15m)
  tab = wide_window()
  wait(2s)
  expect tab.is_visible("Mission control is flying.")

  click_moor(tab, 640.0, 300.0)
  wait(150ms)
  click_moor(tab, 640.0, 300.0)
  expect tab.is_visible("Go around") and not tab.is_visible("Mission control is flying.")
}

fn use_the_browsers_shortcuts(tab: BrowserTab) {
  for key in ["ctrl+d", "alt+w"] { tab.press(key) }
  tab.right_click(css("canvas"))
  wait(1s)
}

test "the browser's own shortcuts, and a right click, neither take over nor begin a flight" {
  set_time_limit(15m)
  tab = wide_window()
  use_the_browsers_shortcuts(tab)
  expect tab.is_visible("Mission control is flying.")

  tab.press("r")
  wait(300ms)
  use_the_browsers_shortcuts(tab)
  expect is_waiting(tab) and tab.is_visible("75 s")
}

test "the moor after the last is the first, and a person's flight waits there" {
  set_time_limit(15m)
  tab = wide_window(moor: 4_294_967_295)
  expect tab.is_visible("Mutton Rigg No. 4294967295")

  for key in ["r", "n"] { tab.press(key) }
  wait(1s)
  expect tab.address() == "/?moor=1" and tab.is_visible("Stubborn Moor No. 1")
  expect is_waiting(tab) and tab.is_visible("75 s")
}

test "the fuel turns red at 15 seconds" {
  set_time_limit(15m)
  tab = wide_window(moor: 9)
  tab.press("r")
  wait(300ms)
  tab.press("left")
  wait(24.5s)
  expect instruments_in(tab).fuel == "16 s" and tab.count(css(".fuel.bad")) == 0
  wait(1s)
  expect instruments_in(tab).fuel == "15 s" and tab.count(css(".fuel.bad")) == 1
}

// Where the signs are, 12 s into a flight that was zoomed in by this many steps while it waited.
fn signs_after_zooming(tab: BrowserTab, steps: Int) -> List<BoundingBox> {
  tab.press("r")
  for _ in 0..steps { tab.press("i") }
  wait(4s)
  expect tab.count(css(".sign.pointer")) == if steps == 0 { 0 } else { 5 }

  tab.press("space")
  wait(12s)
  expect tab.is_visible("63 s")
  tab.bounding_boxes(css(".sign"))
}

test "zooming while a flight waits doesn't carry over into it" {
  set_time_limit(15m)
  tab = wide_window()
  (plain, zoomed) = (signs_after_zooming(tab, 0), signs_after_zooming(tab, 8))
  expect zoomed.size == plain.size
  for k, sign in zoomed {
    expect sign.x.is_near(plain[k].x, 1) and sign.y.is_near(plain[k].y, 1)
  }
}
