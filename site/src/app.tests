import shading { direction, vec2 }
import test_tabs { css, open_tab, wait }
import ./rules/lattice { cells_within, center_of }
import ./rules/legs { feet }
import ./rules/scratch { scratch_in }
import ./scene/pose { Pose }
import ./testing/colors {
  is_autumnal, is_black, is_flame, is_frost, is_gold, is_grass, is_pink, is_spray, is_stone,
  is_vermilion, is_water, is_white, is_wool,
}
import ./testing/fit {
  expect_a_clear_notice_in_any_window, expect_the_panels_to_fit, is_in_window, is_thumb_sized,
  windows,
}
import ./testing/hands { point_at_moor }
import ./testing/onlooker { Onlooker }
import ./testing/readings { Readings, figures_in, instruments_in }

with test_tabs

test "a browser with no GPU is told so" {
  expect open_tab("/").is_visible("This page needs WebGPU.")
}

test "sheep, walls and ponds are drawn where the rules have them" {
  set_time_limit(15m)
  var onlooker = Onlooker()
  onlooker.watch(2s)
  mission = onlooker.twin.mission

  // A sheep is longer than its cell is wide, and leans into the free ones beside it.
  cells = cells_within(vec2(208, 100), 4)
  taken = cells.filter(cell => mission.field.flock.has_sheep_in(cell))
  free = cells.filter(cell => mission.field.flock.is_free(cell))
  expect taken.count(cell => is_wool(onlooker.color_at(center_of(cell)))) > taken.size * 3 / 4
  expect free.count(cell => is_wool(onlooker.color_at(center_of(cell)))) < free.size / 2

  wall = mission.moor.stones.filter(stone => (stone - vec2(185, 130)).length() < 4)
  expect wall.size > 5 and wall.all(stone => is_stone(onlooker.color_at(stone)))

  pond = mission.moor.pond_nearest(mission.booster.at)
  expect is_water(onlooker.color_at(pond.center - vec2(0, 13)))
}

test "a low pass has a booster and a flame, and leaves a green stripe" {
  set_time_limit(15m)
  var onlooker = Onlooker()
  fold = onlooker.twin.mission.moor.flats[0]
  start = fold.center - fold.facing * 7
  onlooker.watch(3s)
  expect not is_grass(onlooker.color_at(start))

  onlooker.watch(8s)
  expect is_grass(onlooker.color_at(start))
  expect is_frost(
    onlooker.color_at(fold.center - fold.facing * 5 - fold.facing.perpendicular() * 10)
  )

  // At this height, the hull runs from 7.5 to 22.5 meters up the screen.
  below = onlooker.twin.mission.booster.at
  expect is_vermilion(onlooker.color_at(below - vec2(0, 16)))
  expect is_flame(onlooker.color_at(below - vec2(0, 5)))
}

test "a click takes over and sends the booster there, and rings mark the flat and the sheep below" {
  set_time_limit(15m)
  var onlooker = Onlooker()
  onlooker.watch(1s)
  onlooker.click(vec2(190, 105))
  onlooker.watch(4s)

  below = onlooker.twin.mission.booster.at
  expect (below - vec2(190, 105)).length() < 2
  expect is_vermilion(onlooker.color_at(below - vec2(0, 29)))
  expect is_vermilion(onlooker.color_at(below + vec2(5, 0)))

  flat = onlooker.twin.mission.moor.flats[0]
  expect is_gold(onlooker.color_at(flat.center + vec2(11.45, -1)))

  // The sun is in the east. A hill's shade is broad, so it wouldn't have sunlight on both sides.
  shaded = List.filled_by(5, k => below + vec2(-0.93, 0.37) * (28 + F32(k) * 2))
  for side in [vec2(0, -4.5), vec2(0, 4.5)] {
    sunlit = shaded.sum(place => onlooker.redness_around(place + side))
    expect shaded.sum(place => onlooker.redness_around(place)) < sunlit * 3 / 4
  }

  // In half a second, the siren's first ring spreads 28.5 meters from the top of the booster.
  onlooker.tab.click("Siren")
  onlooker.watch(500ms)
  expect is_vermilion(onlooker.color_at(Pose.of(onlooker.twin.mission).along(25) - vec2(28.5, 0)))
}

test "mission control lands with the fuel that its rehearsal had left, and goes on to the next moor" {
  set_time_limit(60m)
  var onlooker = Onlooker()
  tab = copy onlooker.tab
  expect tab.is_visible("Sheep Will Not Move") and tab.is_visible("Stubborn Moor No. 1")
  expect tab.is_visible("75 s")
  expect tab.is_visible("Booster, your landing field is nominal, apart from being sheep.")

  onlooker.wait(35s)
  expect tab.is_visible("45 s") and tab.is_visible("Flat")

  // The legs are out, with wool between them.
  onlooker.watch(14s)
  itch = scratch_in(onlooker.twin.mission) else panic("nobody is scratching")
  expect is_black(onlooker.color_at(itch.foot))

  // On the side that no leg hides, each foot has grass beside it, which is far less blue than wool.
  for foot in feet {
    outward = vec2(foot.x, 0).normalize_or_zero() * 0.62
    around = List.filled_by(9, k => foot + outward.rotate(direction(F32(k - 4) * 0.3)))
    expect around.all(it => onlooker.color_at(onlooker.twin.mission.booster.at + it).b < 110)
  }

  in_front = cells_within(onlooker.twin.mission.booster.at + vec2(0, 5), 2.5).map(center_of)
  expect in_front.count(place => is_wool(onlooker.color_at(place))) > in_front.size / 2

  // In a crush, some of the cells have a neighbor's black head over them.
  expect in_front.any(place => is_black(onlooker.color_at(place + vec2(9, 0))))

  // There are white arcs beside the one that's scratching.
  away = (
    center_of(onlooker.twin.mission.field.flock.places[itch.sheep]) - itch.foot
  ).normalize_or_zero()
  beside =
    List.filled_by(25, k => itch.foot + away * 1.25 + away.perpendicular() * (0.5 + F32(k) / 25))
  expect beside.any(place => is_white(onlooker.color_at(place)))
  expect tab.has_text(css(".radio"), "She's having a scratch.")

  wait(7s)
  expect tab.is_visible("Nether Cud Fell No. 2") and tab.address() == "/?moor=2"
  expect tab.stored_keys(:local).is_empty()
}

test "mission control lands in the open on moors with one fold and with none, as it rehearsed" {
  set_time_limit(15m)
  (number, par, tally) = each((2, 41, 231), (3, 25, 356))
  var onlooker = Onlooker(moor: survey.MoorNumber(number))
  tab = copy onlooker.tab
  onlooker.wait(30s)
  mission = copy onlooker.twin.mission
  expect mission.phase is :landed and not mission.moor.flat_nearest(mission.booster.at).is_fold
  expect tab.is_visible("{par} s") and tab.is_visible("Flat")

  // The flock fills all 52 of the cells between the legs.
  onlooker.wait(10s)
  expect instruments_in(tab)
    == Readings { fuel: "{par} s", sheep_below: 52, ground: "Flat", farmers_gate: "{tally} of 200" }
  expect tab.count(css(".instruments .bad")) == 0
  expect tab.has_text(css(".radio"), "She's having a scratch.")
}

fn figures_of_a_landing(left: Int, par: Int) -> List<(Text, Text)> {
  [
    ("Fuel to spare", "{left} s"),
    ("Mission control had", "{par} s"),
    ("Sheep harmed", "0"),
    ("Sheep that looked up", "0"),
  ]
}

test "a person can land in the open on moors with one fold and with none" {
  set_time_limit(60m)
  (number, left, par) = each((2, 36, 41), (3, 26, 25))
  var onlooker = Onlooker(moor: survey.MoorNumber(number))
  mission = copy onlooker.twin.mission
  expect not mission.moor.flat_nearest(mission.booster.at).is_fold

  onlooker.fly_and_land()
  onlooker.wait(3s)
  expect onlooker.tab.is_visible("The booster has landed")
  expect figures_in(onlooker.tab, ".notice") == figures_of_a_landing(left, par)

  thrifty = if number == 2 { "Thrifty 5 s short" } else { "Thrifty Won" }
  expect onlooker.tab.texts(css(".rosettes li")) == ["Landed Won", thrifty, "Drover Won"]
  expect_a_clear_notice_in_any_window(onlooker.tab, "Drover")
}

test "a person can lead the sheep out of a fold, and land in it" {
  set_time_limit(60m)
  var onlooker = Onlooker()
  (tab, fold) = (copy onlooker.tab, copy onlooker.twin.mission.moor.flats[0])
  onlooker.wait(2s)
  onlooker.click(fold.center - fold.facing * 7)
  onlooker.wait(3s)
  onlooker.fly_low()
  onlooker.wait(2s)
  onlooker.click(fold.center + fold.facing * 50)
  onlooker.wait(5s)
  onlooker.click(fold.center + fold.facing * 85)
  onlooker.wait(5s)
  onlooker.climb()
  onlooker.click(fold.center + fold.facing * 20)
  onlooker.wait(3s)
  onlooker.click(fold.center - fold.facing * 3)
  onlooker.land()
  onlooker.wait(11s)
  expect tab.is_visible("The booster has landed")
  expect figures_in(tab, ".notice")
    == figures_of_a_landing(onlooker.twin.mission.booster.seconds_of_fuel(), 45)
  expect tab.is_visible("No rosettes, since you took over in midair.")
  expect tab.count(css(".rosettes")) == 0 and tab.stored_keys(:local).is_empty()

  tab.click("Next moor")
  wait(300ms)
  expect tab.is_visible("Nether Cud Fell No. 2")
    and tab.is_visible("60 s")
    and tab.is_visible("Land")
}

test "landing on sheep ends in a pond, and trying again fills the tank" {
  set_time_limit(15m)
  var onlooker = Onlooker()
  onlooker.click(vec2(200, 120))
  onlooker.watch(2s)
  (tab, twin) = (onlooker.tab, onlooker.twin.mission)
  below = twin.field.flock.places.count(cell => (center_of(cell) - twin.booster.at).length() <= 4.5)
  expect instruments_in(tab) == Readings {
    fuel: "73 s",
    sheep_below: below,
    ground: "Unfit",
    farmers_gate: "{max(twin.tally, 0)} of 200",
  }

  expect tab.texts(css(".instruments .bad dt")) == ["Sheep below"]

  onlooker.land()
  expect tab.is_visible("Go around")
  tab.click("Turn the sound on or off")
  while onlooker.twin.mission.booster.height >= 0 { onlooker.wait(100ms) }
  onlooker.watch(500ms)
  south_side = List.filled_by(12, k => onlooker.twin.mission.booster.at + direction(F32(k) / 4) * 6)
  expect south_side.count(place => is_spray(onlooker.color_at(place))) >= 3

  onlooker.watch(3s)
  expect tab.is_visible("The booster is in a pond")
  expect tab.has_text(css(".notice"), "There was a sheep.")

  // It floats with its lower third under water.
  afloat = Pose.of(onlooker.twin.mission)
  expect afloat.at == twin.moor.pond_nearest(vec2(200, 120)).center
  expect is_vermilion(onlooker.color_at(afloat.along(16)))
  expect not is_stone(onlooker.color_at(afloat.along(1)))

  tab.click("Try again")
  wait(300ms)
  expect tab.is_visible("75 s") and tab.is_visible("Land")
}

test "coming down where it's bare but isn't flat is blamed on the ground" {
  set_time_limit(15m)
  var onlooker = Onlooker()
  mission = copy onlooker.twin.mission
  onlooker.head_for(mission.moor.pond_nearest(mission.booster.at).center, 4)
  shown = instruments_in(onlooker.tab)
  expect shown.fuel == "71 s" and shown.sheep_below == 0 and shown.ground == "Unfit"

  onlooker.land()
  onlooker.wait(8s)
  expect onlooker.tab.is_visible("The booster is in a pond")
  expect onlooker.tab.has_text(css(".notice"), "That wasn't flat.")
}

test "running dry over sheep is blamed on the tank, and not until it's empty" {
  set_time_limit(60m)
  tab = Onlooker(moor: 9).tab
  tab.press("r")
  wait(200ms)
  tab.press("left")
  wait(39.5s)
  expect tab.is_visible("1 s") and tab.is_visible("Land")

  wait(8s)
  expect tab.is_visible("0 s") and tab.is_visible("The booster is in a pond")
  expect tab.has_text(css(".notice"), "The tank ran dry.")
  expect tab.is_visible("A ditching wins no rosettes.") and tab.stored_keys(:local).is_empty()
}

test "an address chooses the moor, and the keys steer, sound the siren, pause and start again" {
  set_time_limit(15m)
  tab = Onlooker().tab
  tab.visit("/?moor=5")
  wait(300ms)
  expect tab.is_visible("Woolly Bottom No. 5") and tab.is_visible("Fly it yourself")

  tab.press("left")
  tab.press("v")
  tab.press("h")
  wait(2s)
  expect tab.is_visible("Land") and not tab.is_visible("Fly it yourself")
  expect tab.is_visible("Siren confirmed. Effect on sheep: none.")

  tab.press("?")
  wait(3s)
  expect tab.is_visible("How to land on a sheep farm")
  tab.click("Carry on")
  expect tab.is_visible("48 s")

  tab.press("r")
  wait(300ms)
  expect tab.is_visible("50 s")
}

test "the whole moor can be seen, with its trees and gates, and it outlasts a lost GPU" {
  set_time_limit(15m)
  var onlooker = Onlooker()
  onlooker.click(vec2(208, 125))
  onlooker.see_the_whole_moor(by_button: true)
  onlooker.watch(4s)

  moor = onlooker.twin.mission.moor
  expect moor.trees.all(tree => is_autumnal(onlooker.color_at(tree)))
  timber = moor.gate_halves().map(half => half.hinge.mix(half.latch, 0.7))
  expect timber.count(place => is_autumnal(onlooker.color_at(place))) > timber.size / 2

  onlooker.tab.lose_gpu(missing_for: 1s)
  wait(2.5s)
  expect onlooker.tab.is_visible("75 s")
}

test "holding the pointer down thaws grass, and a double click lands" {
  set_time_limit(15m)
  tab = Onlooker().tab
  point_at_moor(tab, 420.0, 200.0)
  tab.pointer_down()
  point_at_moor(tab, 500.0, 100.0)
  wait(9s)
  tab.pointer_up()
  expect tab.is_visible("That's grass. You have made grass. With a rocket.")
    and tab.is_visible("Land")

  tab.double_click(css("canvas"))
  expect tab.is_visible("Go around")
}

test "in a short window, the help opens at its top" {
  set_time_limit(15m)
  tab = Onlooker().tab
  tab.press("?")
  expect tab.bounding_box(css("dialog h2")).y > 0
  expect tab.texts(css("dialog li b")) == ["Landed", "Thrifty", "Drover"]
}

test "on a phone that's held sideways, the notice says why the booster is in a pond" {
  set_time_limit(15m)
  tab = Onlooker().tab
  tab.resize(667, 320)
  tab.press("l")
  wait(8s)
  expect tab.has_text(css(".notice"), "There was a sheep.")
}

test "in a window of any shape, the cause of a ditching and the start of the help can be read" {
  set_time_limit(15m)
  tab = Onlooker().tab
  tab.press("l")
  wait(8s)
  expect_a_clear_notice_in_any_window(tab, "There was a sheep.")
  for (width, height) in windows {
    tab.resize(width, height)
    tab.press("?")
    expect is_in_window(tab.bounding_box(css("dialog ol li:first-child")), width, height)
    tab.press("escape")
  }
}

test "a person's flight opens on the whole moor, whether the window is tall, square or wide" {
  set_time_limit(60m)
  var onlooker = Onlooker()
  for (width, height) in [(390, 800), (600, 600), (800, 500), (1100, 400)] {
    onlooker.start_again_in(width, height)
    onlooker.watch(100ms)
    for flat in onlooker.twin.mission.moor.flats {
      ring = List.filled_by(24, k => flat.center + direction(F32(k)) * 11.5)
      expect ring.count(place => is_gold(onlooker.color_at(place))) >= 6
    }

    // The arrow has barbs at its front end only.
    moor = onlooker.twin.mission.moor
    gateway = moor.farmers_gateway()
    reach = (onlooker.twin.view().size.x + onlooker.twin.view().size.y) / 57.5
    barb = gateway.arrow * (reach * 0.6) + gateway.arrow.perpendicular() * (reach * 0.27)
    expect [gateway.middle, gateway.middle + barb].all(place => is_pink(onlooker.color_at(place)))
    expect not is_pink(onlooker.color_at(gateway.middle - barb))
    for other in moor.gates.filter(it => it != moor.farmers_gate()) {
      expect other.gateway.posts().all(post => onlooker.color_at(post).g > 220)
    }

    // The sunrise is warm in the east, and has hardly reached the west.
    expect onlooker.warmth_along(380) > max(onlooker.warmth_along(25), 0) + 50
  }
}

test "signs count the sheep in the rings and point to what's out of sight, clear of the panels" {
  set_time_limit(15m)
  var onlooker = Onlooker()
  tab = copy onlooker.tab
  onlooker.wait(2s)
  mission = copy onlooker.twin.mission
  counts = mission.moor.flats.map(flat => "{mission.sheep_within(flat.center, 11)}")
  expect tab.texts(css(".sign")).map(text => text.replace(" sheep", ""))
    == ["Farmer's gate"] + counts

  // The gate is to the north, and y runs south.
  expect (tab.attribute(css(".farmers span"), "style") else "").contains("rotate: -1.")

  for is_mine in [false, true] {
    if is_mine { tab.press("left") }
    for (width, height) in windows {
      tab.resize(width, height)
      wait(200ms)
      (signs, panels) = (tab.bounding_boxes(css(".sign")), tab.bounding_boxes(css(".panel")))
      expect signs.size >= counts.size and tab.count(css(".pointer")) > 0
      for sign in signs {
        expect is_in_window(sign, width, height)
        expect (signs + panels).count(other => other.overlaps(sign)) == 1
      }
    }
  }
}

test "in a window of any shape, Siren, Shut gate and Land can be read, and so can a shut tally" {
  set_time_limit(15m)
  tab = Onlooker().tab
  for key in ["g", "l"] {
    tab.press(key)
    if key == "g" { wait(1.5s) }
    for (width, height) in windows {
      tab.resize(width, height)
      expect tab.texts(css(".actions button"))
        == ["Siren", "Shut gate", if key == "g" { "Land" } else { "Go around" }]
      expect_the_panels_to_fit(tab, width, height)

      // They're side by side in their panel.
      actions = tab.bounding_box(css(".actions"))
      buttons = tab.bounding_boxes(css(".actions button"))
      expect buttons.all(it => it.y == buttons[0].y and is_thumb_sized(it))
      expect buttons[2].x + buttons[2].width < actions.x + actions.width

      (flight, tally) = (tab.bounding_box(css(".flight")), tab.bounding_box(css(".tally dd")))
      expect tally.x + tally.width < flight.x + flight.width
    }
  }
}

test "a shut gate is timber from post to post close up, and pink from far off, with no arrow" {
  set_time_limit(15m)
  var onlooker = Onlooker()
  gateway = onlooker.twin.mission.moor.farmers_gateway()
  [left, right] = gateway.posts()
  gap = List.filled_by(9, k => left.mix(right, 0.18 + F32(k) * 0.08))
  onlooker.head_for(gateway.middle + gateway.arrow * 16, 4)
  onlooker.zoom(-4)
  onlooker.watch(2s)
  expect is_pink(onlooker.color_at(gateway.middle - gateway.arrow * 6))
  expect gap.count(place => is_vermilion(onlooker.color_at(place))) < 2

  onlooker.shut_gate()
  onlooker.watch(2s)
  expect gap.all(place => is_vermilion(onlooker.color_at(place)))
  expect not is_pink(onlooker.color_at(gateway.middle - gateway.arrow * 6))

  onlooker.see_the_whole_moor()
  onlooker.watch(4s)
  expect gap.all(place => is_pink(onlooker.color_at(place)))
  expect not is_pink(onlooker.color_at(gateway.middle - gateway.arrow * 6))
}
