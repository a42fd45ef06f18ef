// What a person's keys and pointers do to a flight.
import test_tabs { css, wait }
import ./testing/hands { point_at_moor }
import ./testing/onlooker { Onlooker }

with test_tabs

test "an address chooses the moor, and the keys steer, sound the siren, pause and start again" {
  set_time_limit(15m)
  tab = Onlooker().tab
  tab.visit("/?moor=5")
  wait(300ms)
  expect tab.is_visible("Woolly Bottom No. 5") and tab.is_visible("Fly it yourself")

  tab.press("left")
  tab.press("v")
  tab.press("h")
  wait(2s)
  expect tab.is_visible("Land") and not tab.is_visible("Fly it yourself")
  expect tab.is_visible("Siren confirmed. Effect on sheep: none.")

  tab.press("?")
  wait(3s)
  expect tab.is_visible("How to land on a sheep farm")
  tab.click("Carry on")
  expect tab.is_visible("48 s")

  tab.press("r")
  wait(300ms)
  expect tab.is_visible("50 s")
}

test "holding the pointer down thaws grass, and a double click lands" {
  set_time_limit(15m)
  tab = Onlooker().tab
  point_at_moor(tab, 420.0, 200.0)
  tab.pointer_down()
  point_at_moor(tab, 500.0, 100.0)
  wait(9s)
  tab.pointer_up()
  expect tab.is_visible("That's grass. You have made grass. With a rocket.")
    and tab.is_visible("Land")

  tab.double_click(css("canvas"))
  expect tab.is_visible("Go around")
}
