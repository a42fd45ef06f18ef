// Whole flights, by mission control and by hand, from the start to the result.
import shading { direction, vec2 }
import test_tabs { css, wait }
import ./rules/lattice { cells_within, center_of }
import ./rules/legs { feet }
import ./rules/scratch { scratch_in }
import ./scene/pose { Pose }
import ./testing/colors { is_black, is_spray, is_stone, is_vermilion, is_white, is_wool }
import ./testing/fit { expect_a_clear_notice_in_any_window }
import ./testing/onlooker { Onlooker }
import ./testing/readings { Readings, figures_in, instruments_in }

with test_tabs

test "mission control lands with the fuel that its rehearsal had left, and goes on to the next moor" {
  set_time_limit(60m)
  var onlooker = Onlooker()
  tab = copy onlooker.tab
  expect tab.is_visible("Sheep Will Not Move") and tab.is_visible("Stubborn Moor No. 1")
  expect tab.is_visible("75 s")
  expect tab.is_visible("Booster, your landing field is nominal, apart from being sheep.")

  onlooker.wait(35s)
  expect tab.is_visible("45 s") and tab.is_visible("Flat")

  // The legs are out, with wool between them.
  onlooker.watch(14s)
  itch = scratch_in(onlooker.twin.mission) else panic("nobody is scratching")
  expect is_black(onlooker.color_at(itch.foot))

  // On the side that no leg hides, each foot has grass beside it, which is far less blue than wool.
  for foot in feet {
    outward = vec2(foot.x, 0).normalize_or_zero() * 0.62
    around = List.filled_by(9, k => foot + outward.rotate(direction(F32(k - 4) * 0.3)))
    expect around.all(it => onlooker.color_at(onlooker.twin.mission.booster.at + it).b < 110)
  }

  in_front = cells_within(onlooker.twin.mission.booster.at + vec2(0, 5), 2.5).map(center_of)
  expect in_front.count(place => is_wool(onlooker.color_at(place))) > in_front.size / 2

  // In a crush, some of the cells have a neighbor's black head over them.
  expect in_front.any(place => is_black(onlooker.color_at(place + vec2(9, 0))))

  // There are white arcs beside the one that's scratching.
  away = (
    center_of(onlooker.twin.mission.field.flock.places[itch.sheep]) - itch.foot
  ).normalize_or_zero()
  beside =
    List.filled_by(25, k => itch.foot + away * 1.25 + away.perpendicular() * (0.5 + F32(k) / 25))
  expect beside.any(place => is_white(onlooker.color_at(place)))
  expect tab.has_text(css(".radio"), "She's having a scratch.")

  wait(7s)
  expect tab.is_visible("Nether Cud Fell No. 2") and tab.address() == "/?moor=2"
  expect tab.stored_keys(:local).is_empty()
}

test "mission control lands in the open on moors with one fold and with none, as it rehearsed" {
  set_time_limit(15m)
  (number, par, tally) = each((2, 41, 231), (3, 25, 356))
  var onlooker = Onlooker(moor: survey.MoorNumber(number))
  tab = copy onlooker.tab
  onlooker.wait(30s)
  mission = copy onlooker.twin.mission
  expect mission.phase is :landed and not mission.moor.flat_nearest(mission.booster.at).is_fold
  expect tab.is_visible("{par} s") and tab.is_visible("Flat")

  // The flock fills all 52 of the cells between the legs.
  onlooker.wait(10s)
  expect instruments_in(tab)
    == Readings { fuel: "{par} s", sheep_below: 52, ground: "Flat", farmers_gate: "{tally} of 200" }
  expect tab.count(css(".instruments .bad")) == 0
  expect tab.has_text(css(".radio"), "She's having a scratch.")
}

fn figures_of_a_landing(left: Int, par: Int) -> List<(Text, Text)> {
  [
    ("Fuel to spare", "{left} s"),
    ("Mission control had", "{par} s"),
    ("Sheep harmed", "0"),
    ("Sheep that looked up", "0"),
  ]
}

test "a person can land in the open on moors with one fold and with none" {
  set_time_limit(60m)
  (number, left, par) = each((2, 36, 41), (3, 26, 25))
  var onlooker = Onlooker(moor: survey.MoorNumber(number))
  mission = copy onlooker.twin.mission
  expect not mission.moor.flat_nearest(mission.booster.at).is_fold

  onlooker.fly_and_land()
  onlooker.wait(3s)
  expect onlooker.tab.is_visible("The booster has landed")
  expect figures_in(onlooker.tab, ".notice") == figures_of_a_landing(left, par)

  thrifty = if number == 2 { "Thrifty 5 s short" } else { "Thrifty Won" }
  expect onlooker.tab.texts(css(".rosettes li")) == ["Landed Won", thrifty, "Drover Won"]
  expect_a_clear_notice_in_any_window(onlooker.tab, "Drover")
}

// These are README.md's steps, so change the two together. They're followed once exactly, and once
// by somebody who is slow and clicks three meters wide.
test "the first flight in README.md lands" {
  set_time_limit(60m)
  (delay, miss) = each((0s, vec2(0, 0)), (3s, vec2(2.1, -2.1)))
  var onlooker = Onlooker()
  tab = copy onlooker.tab
  onlooker.start_again_in(1280, 720)
  expect tab.texts(css(".sign"))[..2] == ["219", "218"]

  rings = onlooker.twin.mission.moor.flats.map(flat => flat.center + miss)
  onlooker.click(rings[0])
  onlooker.wait(500ms)
  onlooker.see_the_whole_moor()
  onlooker.wait(5s + delay)

  onlooker.fly_low()
  onlooker.wait(3s + delay)
  onlooker.click(rings[1])
  onlooker.wait(13s + delay)

  onlooker.climb()
  onlooker.click(rings[0])
  onlooker.wait(8s + delay)
  expect instruments_in(tab).sheep_below == 0 and instruments_in(tab).ground == "Flat"

  onlooker.land()
  onlooker.wait(8s)
  expect tab.is_visible("The booster has landed")
    and tab.texts(css(".rosettes .won b")) == ["Landed"]
}

test "a person can lead the sheep out of a fold, and land in it" {
  set_time_limit(60m)
  var onlooker = Onlooker()
  (tab, fold) = (copy onlooker.tab, copy onlooker.twin.mission.moor.flats[0])
  onlooker.wait(2s)
  onlooker.click(fold.center - fold.facing * 7)
  onlooker.wait(3s)
  onlooker.fly_low()
  onlooker.wait(2s)
  onlooker.click(fold.center + fold.facing * 50)
  onlooker.wait(5s)
  onlooker.click(fold.center + fold.facing * 85)
  onlooker.wait(5s)
  onlooker.climb()
  onlooker.click(fold.center + fold.facing * 20)
  onlooker.wait(3s)
  onlooker.click(fold.center - fold.facing * 3)
  onlooker.land()
  onlooker.wait(11s)
  expect tab.is_visible("The booster has landed")
  expect figures_in(tab, ".notice")
    == figures_of_a_landing(onlooker.twin.mission.booster.seconds_of_fuel(), 45)
  expect tab.is_visible("No rosettes, since you took over in midair.")
  expect tab.count(css(".rosettes")) == 0 and tab.stored_keys(:local).is_empty()

  tab.click("Next moor")
  wait(300ms)
  expect tab.is_visible("Nether Cud Fell No. 2")
    and tab.is_visible("60 s")
    and tab.is_visible("Land")
}

test "landing on sheep ends in a pond, and trying again fills the tank" {
  set_time_limit(15m)
  var onlooker = Onlooker()
  onlooker.click(vec2(200, 120))
  onlooker.watch(2s)
  (tab, twin) = (onlooker.tab, onlooker.twin.mission)
  below = twin.field.flock.places.count(cell => (center_of(cell) - twin.booster.at).length() <= 4.5)
  expect instruments_in(tab) == Readings {
    fuel: "73 s",
    sheep_below: below,
    ground: "Unfit",
    farmers_gate: "{max(twin.tally, 0)} of 200",
  }

  expect tab.texts(css(".instruments .bad dt")) == ["Sheep below"]

  onlooker.land()
  expect tab.is_visible("Go around")
  tab.click("Turn the sound on or off")
  while onlooker.twin.mission.booster.height >= 0 { onlooker.wait(100ms) }
  onlooker.watch(500ms)
  south_side = List.filled_by(12, k => onlooker.twin.mission.booster.at + direction(F32(k) / 4) * 6)
  expect south_side.count(place => is_spray(onlooker.color_at(place))) >= 3

  onlooker.watch(3s)
  expect tab.is_visible("The booster is in a pond")
  expect tab.has_text(css(".notice"), "There was a sheep.")

  // It floats with its lower third under water.
  afloat = Pose.of(onlooker.twin.mission)
  expect afloat.at == twin.moor.pond_nearest(vec2(200, 120)).center
  expect is_vermilion(onlooker.color_at(afloat.along(16)))
  expect not is_stone(onlooker.color_at(afloat.along(1)))

  tab.click("Try again")
  wait(300ms)
  expect tab.is_visible("75 s") and tab.is_visible("Land")
}

test "coming down where it's bare but isn't flat is blamed on the ground" {
  set_time_limit(15m)
  var onlooker = Onlooker()
  mission = copy onlooker.twin.mission
  onlooker.head_for(mission.moor.pond_nearest(mission.booster.at).center, 4)
  shown = instruments_in(onlooker.tab)
  expect shown.fuel == "71 s" and shown.sheep_below == 0 and shown.ground == "Unfit"

  onlooker.land()
  onlooker.wait(8s)
  expect onlooker.tab.is_visible("The booster is in a pond")
  expect onlooker.tab.has_text(css(".notice"), "That wasn't flat.")
}

test "running dry over sheep is blamed on the tank, and not until it's empty" {
  set_time_limit(60m)
  tab = Onlooker(moor: 9).tab
  tab.press("r")
  wait(200ms)
  tab.press("left")
  wait(39.5s)
  expect tab.is_visible("1 s") and tab.is_visible("Land")

  wait(8s)
  expect tab.is_visible("0 s") and tab.is_visible("The booster is in a pond")
  expect tab.has_text(css(".notice"), "The tank ran dry.")
  expect tab.is_visible("A ditching wins no rosettes.") and tab.stored_keys(:local).is_empty()
}
