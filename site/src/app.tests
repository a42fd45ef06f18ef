import shading { vec2 }
import test_tabs { TestColor, open_tab }
import ./onlooker { Onlooker }
import ./rules/lattice { cells_within, center_of }

with test_tabs

fn is_wool(color: TestColor) -> Bool { color.r > 130 and color.r > color.b - 35 }

fn is_water(color: TestColor) -> Bool { color.g < 125 and color.b > color.g + 15 }

fn is_stone(color: TestColor) -> Bool { color.r < 150 and color.b < 130 }

test "a browser with no GPU is told so" {
  expect open_tab("/").is_visible("This page needs WebGPU.")
}

test "sheep, walls and ponds are drawn where the rules have them" {
  set_time_limit(120s)
  var onlooker = Onlooker()
  onlooker.watch(2s)
  mission = onlooker.twin.mission

  // A sheep is longer than its cell is wide, and leans into the free ones beside it.
  cells = cells_within(vec2(195, 115), 3)
  taken = cells.filter(cell => mission.field.flock.has_sheep_in(cell))
  free = cells.filter(cell => mission.field.flock.is_free(cell))
  expect taken.count(cell => is_wool(onlooker.color_at(center_of(cell)))) > taken.size * 3 / 4
  expect free.count(cell => is_wool(onlooker.color_at(center_of(cell)))) < free.size / 2

  wall = mission.moor.stones.filter(stone => (stone - vec2(185, 130)).length() < 4)
  expect wall.size > 5 and wall.all(stone => is_stone(onlooker.color_at(stone)))

  pond = mission.moor.pond_nearest(mission.booster.at)
  expect is_water(onlooker.color_at(pond.center - vec2(0, 13)))
}
