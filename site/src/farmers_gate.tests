// Asking the farmer to shut his gate, on the page.
import test_tabs { css, wait }
import ./testing/colors { is_pink, is_vermilion }
import ./testing/onlooker { Onlooker }
import ./testing/readings { instruments_in, is_waiting }

with test_tabs

test "G or the button shuts the gate on the tally, until the moor is started again" {
  set_time_limit(60m)
  is_on_a_phone = each(false, true)
  var onlooker = Onlooker()
  tab = copy onlooker.tab
  if is_on_a_phone { onlooker.start_again_in(360, 640) } else { onlooker.start_again() }
  onlooker.drive_through_the_gate()
  tally = instruments_in(tab).tally()
  expect 230 <= tally <= 250

  onlooker.shut_gate(by_button: is_on_a_phone)
  onlooker.wait(3s)
  expect instruments_in(tab).farmers_gate == "{tally} of 200, shut" and tab.is_disabled("Shut gate")
  expect instruments_in(tab).fuel == "43 s"
  onlooker.wait(2s)
  expect tab.has_text(css(".radio"), "Gate shut and latched.")

  // Asking again doesn't open it, and nor does a trail back over it.
  onlooker.shut_gate()
  onlooker.fly_low()
  gateway = onlooker.twin.mission.moor.farmers_gateway()
  onlooker.head_for(gateway.middle - gateway.arrow * 60, 25)
  expect onlooker.twin.mission.sheep_within(gateway.middle + gateway.arrow * 3, 3) > 28
  expect instruments_in(tab).farmers_gate == "{tally} of 200, shut"

  // A request that the old flight never heard isn't passed on to the new one.
  for key in ["g", "r"] { tab.press(key) }
  wait(300ms)
  expect instruments_in(tab).farmers_gate == "0 of 200"
  tab.press("left")
  wait(2s)
  expect not instruments_in(tab).farmers_gate.contains("shut") and tab.is_enabled("Shut gate")
}

test "asking does nothing while a flight waits or is paused, or after veering off" {
  set_time_limit(15m)
  tab = Onlooker().tab
  tab.press("r")
  wait(300ms)
  expect tab.is_disabled("Shut gate")
  tab.press("g")
  wait(2s)
  expect is_waiting(tab) and tab.is_visible("75 s")

  tab.press("left")
  tab.press("?")
  expect tab.has_text(css("dialog"), "To keep your tally, press G or Shut gate")
  tab.press("g")
  tab.press("escape")
  wait(5s)
  expect not instruments_in(tab).farmers_gate.contains("shut") and tab.is_enabled("Shut gate")

  tab.press("l")
  wait(4s)
  expect not tab.is_visible("Shut gate")
  tab.press("g")
  wait(5s)
  expect tab.is_visible("The booster is in a pond")
    and not instruments_in(tab).farmers_gate.contains("shut")
}

test "G takes over from mission control in midair, and does nothing once it has landed" {
  set_time_limit(15m)
  (has_landed, tab) = (each(false, true), Onlooker().tab)
  wait(if has_landed { 32s } else { 2s })
  tab.press("g")
  wait(3s)
  expect tab.is_visible("Mission control is flying.") == has_landed
  if has_landed {
    expect tab.is_visible("45 s") and instruments_in(tab).farmers_gate == "399 of 200"
  } else {
    expect tab.is_visible("70 s") and instruments_in(tab).farmers_gate.ends_with(" of 200, shut")
    tab.press("l")
    wait(9s)
    expect tab.is_visible("No rosettes, since you took over in midair.")
  }
}

test "a shut gate is timber from post to post close up, and pink from far off, with no arrow" {
  set_time_limit(15m)
  var onlooker = Onlooker()
  gateway = onlooker.twin.mission.moor.farmers_gateway()
  [left, right] = gateway.posts()
  gap = List.filled_by(9, k => left.mix(right, 0.18 + F32(k) * 0.08))
  onlooker.head_for(gateway.middle + gateway.arrow * 16, 4)
  onlooker.zoom(-4)
  onlooker.watch(2s)
  expect is_pink(onlooker.color_at(gateway.middle - gateway.arrow * 6))
  expect gap.count(place => is_vermilion(onlooker.color_at(place))) < 2

  onlooker.shut_gate()
  onlooker.watch(2s)
  expect gap.all(place => is_vermilion(onlooker.color_at(place)))
  expect not is_pink(onlooker.color_at(gateway.middle - gateway.arrow * 6))

  onlooker.see_the_whole_moor()
  onlooker.watch(4s)
  expect gap.all(place => is_pink(onlooker.color_at(place)))
  expect not is_pink(onlooker.color_at(gateway.middle - gateway.arrow * 6))
}
