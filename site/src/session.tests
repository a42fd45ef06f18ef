// How a person's own flight is set up, waits and begins.
import shading { vec2 }
import test_tabs { css, wait }
import ./testing/colors { is_vermilion }
import ./testing/hands { click_here }
import ./testing/onlooker { Onlooker, wide_window }
import ./testing/readings { instruments_in, is_waiting }

with test_tabs

test "a double click on Fly it yourself doesn't send the new flight down onto the sheep" {
  set_time_limit(15m)
  tab = Onlooker().tab
  tab.double_click("Fly it yourself")
  wait(4s)
  expect tab.is_visible("75 s") and is_waiting(tab)

  tab.press("left")
  wait(4s)
  expect tab.is_visible("71 s") and tab.is_visible("Land")
}

test "a slower double click on a button doesn't begin the flight, and a third click does" {
  set_time_limit(15m)
  tab = Onlooker().tab
  tab.point_at("Fly it yourself", 20.0, 10.0)
  for still_waits in [true, true, false] {
    click_here(tab)
    wait(300ms)
    expect is_waiting(tab) == still_waits
  }
}

test "a person's own flight waits, whatever else they do, and then goes as if it hadn't" {
  set_time_limit(15m)
  var onlooker = Onlooker()
  onlooker.start_again()
  tab = copy onlooker.tab
  at_first = instruments_in(tab)
  onlooker.wait(30s)
  for key in ["i", "h", "l", "o"] { tab.press(key) }
  onlooker.wait(2s)
  expect at_first.fuel == "75 s" and instruments_in(tab) == at_first
  expect is_waiting(tab) and tab.is_disabled("Land")
  expect tab.has_text(css(".radio"), "We think one swallowed.")

  // The twin's mission has had no ticks yet.
  onlooker.click(vec2(190, 105))
  onlooker.watch(4s)
  twin = onlooker.twin.mission
  shown = instruments_in(tab)
  expect shown.fuel == "71 s" and shown.sheep_below == twin.sheep_within(twin.booster.at, 4.5)
  expect is_vermilion(onlooker.color_at(twin.booster.at + vec2(5, 0)))
  expect tab.is_enabled("Land") and not is_waiting(tab)
}

test "a press, a steering key or Space begins a waiting flight, and a double click doesn't land it" {
  set_time_limit(15m)
  tab = Onlooker().tab
  for way in ["left", "w", "space", "double click"] {
    tab.press("r")
    wait(600ms)
    expect is_waiting(tab)

    if way == "double click" { tab.double_click(css("canvas")) } else { tab.press(way) }
    wait(1.5s)
    expect tab.is_visible("74 s") and tab.is_enabled("Land") and not is_waiting(tab)
  }
}

test "the key that sets a flight up doesn't begin it as it repeats" {
  set_time_limit(15m)
  tab = Onlooker().tab
  wait(32s)
  tab.key_down("left")
  wait(500ms)
  tab.key_repeat("left")
  wait(300ms)
  expect is_waiting(tab)
}

test "no key that was down before a flight was set up begins it, until it's pressed again" {
  set_time_limit(15m)
  tab = Onlooker().tab
  for key in ["left", "right", "up", "down", "w", "a", "s", "d", "space"] {
    tab.key_down(key)
    tab.click("Start this moor again")
    wait(500ms)
    tab.key_repeat(key)
    tab.key_up(key)
    expect is_waiting(tab)

    tab.press(key)
    expect not is_waiting(tab)
  }
}

type Hurry = trying_again | moving_on | ordering_early | clicking_the_moor | ordering_late

test "a flight never begins with an order to land, however it's started, but it takes one later" {
  set_time_limit(15m)
  (hurry, tab) = (each(Hurry.all), Onlooker().tab)
  if hurry is :trying_again | :moving_on {
    tab.press("l")
    wait(8s)
  }

  // By then, mission control has landed.
  if hurry is :clicking_the_moor | :ordering_late { wait(32s) }
  match hurry {
    :trying_again => tab.double_click("Try again")
    :moving_on => tab.double_click("Next moor")
    :ordering_early => for key in ["n", "l"] { tab.press(key) }
    :clicking_the_moor => tab.double_click(css("canvas"))
    :ordering_late => tab.press("l")
  }

  wait(300ms)
  expect tab.is_visible("Land") and is_waiting(tab)

  tab.press("left")
  wait(300ms)
  expect tab.is_visible("Land")

  tab.double_click(css("canvas"))
  expect tab.is_visible("Go around")
}

test "the moor after the last is the first, and a person's flight waits there" {
  set_time_limit(15m)
  tab = wide_window(moor: 4_294_967_295)
  expect tab.is_visible("Mutton Rigg No. 4294967295")

  for key in ["r", "n"] { tab.press(key) }
  wait(1s)
  expect tab.address() == "/?moor=1" and tab.is_visible("Stubborn Moor No. 1")
  expect is_waiting(tab) and tab.is_visible("75 s")
}

test "the fuel turns red at 15 seconds" {
  set_time_limit(15m)
  tab = wide_window(moor: 9)
  tab.press("r")
  wait(300ms)
  tab.press("left")
  wait(24.5s)
  expect instruments_in(tab).fuel == "16 s" and tab.count(css(".fuel.bad")) == 0
  wait(1s)
  expect instruments_in(tab).fuel == "15 s" and tab.count(css(".fuel.bad")) == 1
}
