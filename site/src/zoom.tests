// What the keys and the wheel do to the view.
import shading { vec2 }
import test_tabs { BoundingBox, BrowserTab, css, wait }
import ./testing/colors { is_vermilion }
import ./testing/onlooker { Onlooker, wide_window }

with test_tabs

test "the keys can zoom in close" {
  set_time_limit(15m)
  var onlooker = Onlooker()
  onlooker.click(vec2(208, 125))
  onlooker.zoom(-4)
  onlooker.watch(3s)
  expect is_vermilion(onlooker.color_at(onlooker.twin.mission.booster.at + vec2(5, 0)))
}

test "the wheel and the keys give the same views, in and out, and stop at the same close-up" {
  set_time_limit(60m)
  has_mouse = each(true, false)
  var onlooker = Onlooker()
  onlooker.click(vec2(208, 125))
  for (steps, pull_back) in [(-2, F32(-0.5)), (-5, -1), (5, 0.25)] {
    onlooker.zoom(steps, by_wheel: has_mouse)
    expect onlooker.twin.pull_back == pull_back

    onlooker.watch(2s)
    below = onlooker.twin.mission.booster.at
    expect [F32(-5), 5].all(east => is_vermilion(onlooker.color_at(below + vec2(east, 0))))
  }
}

// Where the signs are, 12 s into a flight that was zoomed in by this many steps while it waited.
fn signs_after_zooming(tab: BrowserTab, steps: Int) -> List<BoundingBox> {
  tab.press("r")
  for _ in 0..steps { tab.press("i") }
  wait(4s)
  expect tab.count(css(".sign.pointer")) == if steps == 0 { 0 } else { 5 }

  tab.press("space")
  wait(12s)
  expect tab.is_visible("63 s")
  tab.bounding_boxes(css(".sign"))
}

test "zooming while a flight waits doesn't carry over into it" {
  set_time_limit(15m)
  tab = wide_window()
  (plain, zoomed) = (signs_after_zooming(tab, 0), signs_after_zooming(tab, 8))
  expect zoomed.size == plain.size
  for k, sign in zoomed {
    expect sign.x.is_near(plain[k].x, 1) and sign.y.is_near(plain[k].y, 1)
  }
}
