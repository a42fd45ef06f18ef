// What the page makes of a person's keys and pointers.
import test_tabs { css, wait }
import ./onlooker { Onlooker }

with test_tabs

test "a finger goes on thawing after another one brushes the screen" {
  set_time_limit(15m)
  tab = Onlooker().tab
  tab.finger_down(css("canvas"), 420.0, 200.0)
  tab.finger_down(css("canvas"), 600.0, 200.0, finger: 2)
  tab.finger_up(2)
  wait(9s)
  expect tab.is_visible("That's grass. You have made grass. With a rocket.")
}
