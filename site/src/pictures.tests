// What's drawn, checked against where the rules have things.
import shading { direction, vec2 }
import test_tabs
import ./rules/lattice { cells_within, center_of }
import ./scene/pose { Pose }
import ./testing/colors {
  is_autumnal, is_flame, is_frost, is_gold, is_grass, is_pink, is_stone, is_vermilion, is_water,
  is_wool,
}
import ./testing/onlooker { Onlooker }

with test_tabs

test "sheep, walls and ponds are drawn where the rules have them" {
  set_time_limit(15m)
  var onlooker = Onlooker()
  onlooker.watch(2s)
  mission = onlooker.twin.mission

  // A sheep is longer than its cell is wide, and leans into the free ones beside it.
  cells = cells_within(vec2(208, 100), 4)
  taken = cells.filter(cell => mission.field.flock.has_sheep_in(cell))
  free = cells.filter(cell => mission.field.flock.is_free(cell))
  expect taken.count(cell => is_wool(onlooker.color_at(center_of(cell)))) > taken.size * 3 / 4
  expect free.count(cell => is_wool(onlooker.color_at(center_of(cell)))) < free.size / 2

  wall = mission.moor.stones.filter(stone => (stone - vec2(185, 130)).length() < 4)
  expect wall.size > 5 and wall.all(stone => is_stone(onlooker.color_at(stone)))

  pond = mission.moor.pond_nearest(mission.booster.at)
  expect is_water(onlooker.color_at(pond.center - vec2(0, 13)))
}

test "a low pass has a booster and a flame, and leaves a green stripe" {
  set_time_limit(15m)
  var onlooker = Onlooker()
  fold = onlooker.twin.mission.moor.flats[0]
  start = fold.center - fold.facing * 7
  onlooker.watch(3s)
  expect not is_grass(onlooker.color_at(start))

  onlooker.watch(8s)
  expect is_grass(onlooker.color_at(start))
  expect is_frost(
    onlooker.color_at(fold.center - fold.facing * 5 - fold.facing.perpendicular() * 10)
  )

  // At this height, the hull runs from 7.5 to 22.5 meters up the screen.
  below = onlooker.twin.mission.booster.at
  expect is_vermilion(onlooker.color_at(below - vec2(0, 16)))
  expect is_flame(onlooker.color_at(below - vec2(0, 5)))
}

test "a click takes over and sends the booster there, and rings mark the flat and the sheep below" {
  set_time_limit(15m)
  var onlooker = Onlooker()
  onlooker.watch(1s)
  onlooker.click(vec2(190, 105))
  onlooker.watch(4s)

  below = onlooker.twin.mission.booster.at
  expect (below - vec2(190, 105)).length() < 2
  expect is_vermilion(onlooker.color_at(below - vec2(0, 29)))
  expect is_vermilion(onlooker.color_at(below + vec2(5, 0)))

  flat = onlooker.twin.mission.moor.flats[0]
  expect is_gold(onlooker.color_at(flat.center + vec2(11.45, -1)))

  // The sun is in the east. A hill's shade is broad, so it wouldn't have sunlight on both sides.
  shaded = List.filled_by(5, k => below + vec2(-0.93, 0.37) * (28 + F32(k) * 2))
  for side in [vec2(0, -4.5), vec2(0, 4.5)] {
    sunlit = shaded.sum(place => onlooker.redness_around(place + side))
    expect shaded.sum(place => onlooker.redness_around(place)) < sunlit * 3 / 4
  }

  // In half a second, the siren's first ring spreads 28.5 meters from the top of the booster.
  onlooker.tab.click("Siren")
  onlooker.watch(500ms)
  expect is_vermilion(onlooker.color_at(Pose.of(onlooker.twin.mission).along(25) - vec2(28.5, 0)))
}

test "the whole moor can be seen, with its trees and gates" {
  set_time_limit(15m)
  var onlooker = Onlooker()
  onlooker.click(vec2(208, 125))
  onlooker.see_the_whole_moor(by_button: true)
  onlooker.watch(4s)

  moor = onlooker.twin.mission.moor
  expect moor.trees.all(tree => is_autumnal(onlooker.color_at(tree)))
  timber = moor.gate_halves().map(half => half.hinge.mix(half.latch, 0.7))
  expect timber.count(place => is_autumnal(onlooker.color_at(place))) > timber.size / 2
}

test "a person's flight opens on the whole moor, whether the window is tall, square or wide" {
  set_time_limit(60m)
  var onlooker = Onlooker()
  for (width, height) in [(390, 800), (600, 600), (800, 500), (1100, 400)] {
    onlooker.start_again_in(width, height)
    onlooker.watch(100ms)
    for flat in onlooker.twin.mission.moor.flats {
      ring = List.filled_by(24, k => flat.center + direction(F32(k)) * 11.5)
      expect ring.count(place => is_gold(onlooker.color_at(place))) >= 6
    }

    // The arrow has barbs at its front end only.
    moor = onlooker.twin.mission.moor
    gateway = moor.farmers_gateway()
    reach = (onlooker.twin.view().size.x + onlooker.twin.view().size.y) / 57.5
    barb = gateway.arrow * (reach * 0.6) + gateway.arrow.perpendicular() * (reach * 0.27)
    expect [gateway.middle, gateway.middle + barb].all(place => is_pink(onlooker.color_at(place)))
    expect not is_pink(onlooker.color_at(gateway.middle - barb))
    for other in moor.gates.filter(it => it != moor.farmers_gate()) {
      expect other.gateway.posts().all(post => onlooker.color_at(post).g > 220)
    }

    // The sunrise is warm in the east, and has hardly reached the west.
    expect onlooker.warmth_along(380) > max(onlooker.warmth_along(25), 0) + 50
  }
}
