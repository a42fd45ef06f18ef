// What each press reaches, when the page changes under it, and which presses order a landing.
import shading { vec2 }
import test_tabs { BrowserTab, css, wait }
import ./testing/hands {
  Gesture, click_here, click_moor, close_any_dialog, count_as_a_double_click, make_gesture,
  middle_of, point_at_moor, press_keys, tap_at, touch_at,
}
import ./testing/onlooker { Onlooker, phone, wide_window }
import ./testing/readings { is_waiting }

with test_tabs

test "the tap that takes over doesn't press Land or Shut gate as they appear, and a later one does" {
  set_time_limit(15m)
  (x, tab) = (each(285.0, 168.0), phone(360, 640))
  wait(2s)
  tap_at(tab, x, 600.0)
  wait(if x == 285.0 { 15s } else { 1s })
  expect tab.is_visible("Land") and tab.is_enabled("Shut gate")

  tab.tap("Shut gate")
  wait(1.5s)
  expect tab.has_text(css(".tally"), "shut")
}

// Pressing any of the buttons below would change this.
fn state_of(tab: BrowserTab) -> (List<Text>, Int, Bool) {
  has_siren = tab.has_text(css(".radio"), "Siren")
  (tab.texts(css("button")), tab.count(css("button:disabled")), has_siren)
}

// The ways in which buttons can arrive under a finger, and the ones that do.
table Arrival  | buttons: Str {
  taking_over  | ".actions button"
  beginning    | ".actions button:not(:first-of-type)"
  ditching     | ".notice button"
  opening_book | "dialog .link, dialog form [type=button]"
  closing_book | ".actions button"
}

fn lead_up_to(arrival: Arrival, tab: BrowserTab) {
  close_any_dialog(tab)
  if arrival is :taking_over { tab.reload() } else { tab.press("r") }
  wait(1s)
  if arrival is :ditching | :opening_book | :closing_book { tab.press("left") }
  if arrival is :ditching { tab.press("l") }
  if arrival is :closing_book { tab.press("b") }
}

fn bring_on(arrival: Arrival, tab: BrowserTab) {
  match arrival {
    :taking_over | :beginning => tab.press("left")
    :ditching => wait(8s)
    :opening_book => tab.press("b")
    :closing_book => tab.press("escape")
  }

  wait(100ms)
}

test "lifting a finger never presses a button that arrived after it went down" {
  set_time_limit(15m)
  (arrival, tab) = (each(Arrival.all), phone(360, 640))
  lead_up_to(arrival, tab)
  bring_on(arrival, tab)
  for (x, y) in tab.bounding_boxes(css(arrival.buttons)).map(middle_of) {
    lead_up_to(arrival, tab)
    touch_at(tab, x, y)
    bring_on(arrival, tab)
    before = state_of(tab)
    tab.finger_up()
    wait(200ms)
    expect state_of(tab) == before
  }
}

test "a double click on Carry on leaves the flight to carry on, and a later one on the moor lands" {
  set_time_limit(15m)
  opener = each("Open the logbook", "How to fly")
  var onlooker = Onlooker()
  tab = copy onlooker.tab
  onlooker.start_again_in(1280, 720)
  onlooker.click(vec2(200, 120))
  onlooker.wait(1s)
  onlooker.click(onlooker.twin.mission.moor.flats[0].center)
  tab.click(opener)
  tab.double_click("Carry on")
  expect tab.count(css("dialog")) == 0 and tab.is_visible("Land")

  wait(1s)
  expect tab.is_visible("Land")
  wait(7s)
  expect tab.is_visible("Flat")
  tab.double_click(css("canvas"))
  expect tab.is_visible("Go around")
}

// Each button that changes what's under it, after the keys that lead to it.
const changing_buttons: List<(Text, Text)> = [
  ("?", "Carry on"), ("b", "Carry on"), ("", "Open the logbook"), ("", "Fly it yourself"),
  ("r ?", "Carry on"), ("r b", "Carry on"), ("r left ?", "Carry on"), ("r left b", "Carry on"),
  ("r left b", "Fly Stubborn Moor, No. 1"), ("r left l", "Try again"), ("r left l", "Next moor"),
  ("r left l", "Show me how"),
]

// The second tap is 25 pixels from the first, as a thumb's may be.
fn expect_a_second_tap_to_do_nothing(tab: BrowserTab, x: F64, y: F64) {
  wait(500ms)
  tap_at(tab, x, y)
  wait(200ms)
  after_one = state_of(tab)
  tap_at(tab, x - 24.0, y + 7.0)
  wait(200ms)
  expect state_of(tab) == after_one
}

test "a double tap does no more than one tap, whatever the first half uncovers" {
  set_time_limit(15m)
  (width, height) = each((360, 640), (844, 390))
  tab = phone(width, height)
  for (keys, label) in changing_buttons {
    press_keys(tab, keys)
    tab.focus(label)
    box = tab.bounding_box(label)
    expect_a_second_tap_to_do_nothing(tab, box.x + box.width - 10, box.y + box.height / 2)
  }

  // Mission control is flying again. A tap outside the logbook closes it, and the next takes over.
  press_keys(tab, "b")
  expect_a_second_tap_to_do_nothing(tab, F64(width) - 20, F64(height) - 20)
  expect tab.is_visible("Mission control is flying.")
  expect_a_second_tap_to_do_nothing(tab, F64(width) - 50, F64(height) - 45)
  expect tab.is_visible("Land")
}

test "a double click that slips off a button doesn't reach the moor" {
  set_time_limit(15m)
  tab = Onlooker().tab
  press_keys(tab, "r")
  tab.point_at("Siren", 20.0, 5.0)
  click_here(tab)
  box = tab.bounding_box("Siren")
  point_at_moor(tab, box.x + 20, box.y - 10)
  for still_waits in [true, false] {
    wait(300ms)
    click_here(tab)
    expect tab.is_disabled("Land") == still_waits
  }
}

test "a button that stays takes both clicks, so two on Land are an order and a go-around" {
  set_time_limit(15m)
  tab = phone(360, 640)
  press_keys(tab, "left")
  (x, y) = middle_of(tab.bounding_box("Land"))
  for label in ["Go around", "Land"] {
    tap_at(tab, x, y)
    expect tab.is_visible(label)
  }

  // A key needs no press, and isn't half of anything.
  tab.press_in("Land", "enter")
  expect tab.is_visible("Go around")
}

fn flight_in_a_wide_window() -> BrowserTab {
  var onlooker = Onlooker()
  onlooker.start_again_in(1280, 720)
  onlooker.tab.press("left")
  wait(1s)
  onlooker.tab
}

test "a click and then at once a drag or a hold thaws a trail, and orders no landing" {
  set_time_limit(15m)
  (step, tab) = (each(8.0, 0.0), flight_in_a_wide_window())
  click_moor(tab, 640.0, 300.0)
  wait(150ms)
  tab.pointer_down()
  for k in 1..=30 {
    point_at_moor(tab, 640.0 + F64(k) * step, 300.0)
    wait(100ms)
  }

  tab.pointer_up()
  expect tab.is_visible("Land")
  count_as_a_double_click(tab)
  expect tab.is_visible("Land")
  wait(6s)
  expect tab.is_visible("Telemetry confirms a lawn.")
  wait(4s)
  expect tab.is_visible("Land")
}

test "two presses on the moor order a landing just when they're clicks, close in time and place" {
  set_time_limit(15m)
  tab = flight_in_a_wide_window()
  for (gap, apart, are_close) in [
    (50ms, 0.0, true),
    (150ms, 25.0, true),
    (700ms, 0.0, false),
    (50ms, 60.0, false),
  ] {
    // Each round has a full tank.
    tab.press("r")
    wait(200ms)
    tab.press("left")
    for first in Gesture.all {
      for second in Gesture.all {
        make_gesture(tab, first, 640.0, 300.0)
        wait(gap)
        make_gesture(tab, second, 640.0 + apart, 300.0)
        count_as_a_double_click(tab)
        is_order = are_close and first.is_click and second.is_click
        expect tab.is_visible(if is_order { "Go around" } else { "Land" })

        if is_order { tab.press("l") }
        wait(500ms)
      }
    }
  }
}

test "of four quick clicks, the first begins the flight, and only the fourth orders a landing" {
  set_time_limit(15m)
  tab = wide_window()
  tab.press("r")
  wait(600ms)
  for label in ["Land", "Land", "Land", "Go around"] {
    click_moor(tab, 640.0, 300.0)
    expect tab.is_enabled(label) and not is_waiting(tab)
    wait(150ms)
  }
}

test "a double click takes over from mission control, and orders a landing too" {
  set_time_limit(15m)
  tab = wide_window()
  wait(2s)
  expect tab.is_visible("Mission control is flying.")

  click_moor(tab, 640.0, 300.0)
  wait(150ms)
  click_moor(tab, 640.0, 300.0)
  expect tab.is_visible("Go around") and not tab.is_visible("Mission control is flying.")
}
