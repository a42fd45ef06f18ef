import shading { Camera2d, Vec2, vec2 }
import test_tabs { BrowserTab, TestColor, css, open_blank_tab, open_tab, wait }
import ./rules/layout { lay_out }

with test_tabs

const window_size: Vec2 = vec2(640, 400)

fn open_with_gpu() -> BrowserTab {
  tab = open_blank_tab()
  tab.add_gpu()
  tab.resize(640, 400)
  tab.visit("/")
  wait(60ms)
  tab
}

fn color_of(tab: BrowserTab, view: Camera2d, place: Vec2) -> TestColor {
  pixel = (place - view.top_left) / view.size * window_size
  tab.color_at(css("canvas"), F64(pixel.x), F64(pixel.y))
}

test "a browser with no GPU is told so" {
  expect open_tab("/").is_visible("This page needs WebGPU.")
}

test "the moor is covered in wool, and its ponds are dark" {
  set_time_limit(120s)
  (tab, moor, view) = (open_with_gpu(), lay_out(13), Camera.whole_moor(1.6).view(1.6))
  row = List.filled_by(10, k => color_of(tab, view, moor.flats[0].center + vec2(F32(k), 0)))
  expect row.count(color => color.r > color.b > 140) >= 5

  water = color_of(tab, view, moor.ponds[0].center - vec2(4, 0))
  expect water.g < 110 and water.b > water.g + 20
}
