// What happens without a GPU.
import shading { vec2 }
import test_tabs { open_tab, wait }
import ./testing/onlooker { Onlooker, wide_window }
import ./testing/readings { instruments_in, is_waiting }

with test_tabs

test "a browser with no GPU is told so" {
  expect open_tab("/").is_visible("This page needs WebGPU.")
}

test "a lost GPU starts the moor again, even if it has been drawn and taken over" {
  set_time_limit(15m)
  var onlooker = Onlooker()
  onlooker.click(vec2(208, 125))
  onlooker.see_the_whole_moor()
  onlooker.watch(4s)
  onlooker.tab.lose_gpu(missing_for: 1s)
  wait(2.5s)
  expect onlooker.tab.is_visible("75 s")
}

test "after a lost GPU, a person's flight waits afresh, with a full tank and an open gate" {
  set_time_limit(15m)
  tab = wide_window()
  tab.press("r")
  wait(300ms)
  for key in ["left", "g"] { tab.press(key) }
  wait(3s)
  expect instruments_in(tab).farmers_gate == "0 of 200, shut"

  tab.lose_gpu(missing_for: 1s)
  wait(5s)
  expect is_waiting(tab)
    and tab.is_visible("75 s")
    and instruments_in(tab).farmers_gate == "0 of 200"
}
