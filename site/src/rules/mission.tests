import ./booster { Mode }
import ./helpers {
  Rehearsal, first_moor, first_moor_with_fuel, flown_to_the_end, hold, second_moor, third_moor,
}
import ./lattice { cell_at, center_of }
import ./scratch { scratch_in }

// On this moor, nothing dams a straight trail out of the first fold.
fn new_mission(seconds_of_fuel: u8 = 60) -> Mission {
  Mission(Briefing { seed: 2, seconds_of_fuel })
}

// Leads the sheep out of the first fold, and comes back to hover over it.
fn Mission.empty_the_fold(edit self) -> Vec2 {
  fold = copy @moor.flats[0]
  hold(edit self, :cruise, fold.center - fold.facing * 8, 9)
  hold(edit self, :skim, fold.center - fold.facing * 8, 2)
  hold(edit self, :skim, fold.center + fold.facing * 100, 10)
  hold(edit self, :cruise, fold.center - fold.facing * 3, 9)
  fold.center - fold.facing * 3
}

test "sheep ignore a booster that's too high to thaw anything" {
  var buzzed = new_mission(), left_alone = Field(lay_out(2, 2))
  hold(edit buzzed, :cruise, vec2(100, 100), 5)
  for _ in 0..5 * 60 { left_alone.step() }
  expect buzzed.field == left_alone
}

test "a settled flock stands still for five minutes, while a booster runs dry and ditches" {
  set_time_limit(2m)
  var mission = new_mission()
  hold(edit mission, :cruise, vec2(100, 100), 30)
  settled = copy mission.field.flock.places
  for _ in 0..300 {
    hold(edit mission, :cruise, vec2(300, 200), 1)
    expect mission.field.flock.places == settled
  }

  expect mission.phase is :ditching(Ditch { cause: :dry_tank, .. })
}

test "a low pass leaves a stripe of grass" {
  var mission = new_mission()
  hold(edit mission, :skim, extent / 2 + vec2(0, 60), 6)
  grass_at = [vec2(0, 30), vec2(10, 30), vec2(0, -10)].map(
    offset => mission.field.pasture.grass_in(cell_at(extent / 2 + offset))
  )
  expect grass_at[0] > 7000 and grass_at[1..] == [0, 0]
}

test "coming down over sheep ends in the nearest pond, without ever dipping among them" {
  var mission = new_mission()
  pond = mission.moor.pond_nearest(extent / 2)
  for _ in 0..15 * 60 {
    mission.step(Controls { target: extent / 2, mode: :land })
    is_over_water = pond.shore_distance(mission.booster.at) < -footprint_radius
    expect mission.booster.height > 0 or is_over_water
  }

  expect mission.phase is :ditching(Ditch { cause: :sheep, .. }) and mission.booster.height < -5
}

test "veering off from any of the first moor's rings ends in its nearest pond, clear of the sheep" {
  var mission = Mission(first_moor)
  ring = mission.moor.flats[each(0..mission.moor.flats.size)].center
  hold(edit mission, :cruise, ring, 10)
  for _ in 0..15 * 60 {
    mission.step(Controls { target: ring, mode: :land })
    expect mission.booster.height > 0 or mission.sheep_within(mission.booster.at, 4.5) == 0
  }

  splash = mission.booster.at
  expect mission.booster.height < -5 and mission.moor.ponds.any(pond => pond.center == splash)
  expect mission.moor.ponds.all(pond => (pond.center - ring).length() >= (splash - ring).length())
}

test "a place with no sheep won't do unless it's flat" {
  var mission = new_mission()
  pond = mission.moor.pond_nearest(extent / 2).center
  hold(edit mission, :cruise, pond, 8)
  hold(edit mission, :land, pond, 6)
  expect mission.phase is :ditching(Ditch { cause: :slope, .. })
}

test "a dry tank ends in a pond" {
  var mission = new_mission(seconds_of_fuel: 3)
  hold(edit mission, :cruise, extent / 2, 2)
  expect mission.phase is :flying
  hold(edit mission, :cruise, extent / 2, 1)
  expect mission.phase is :ditching(Ditch { cause: :dry_tank, .. })
}

test "a landing makes the tastiest patch on the hill, and the flock closes around the legs" {
  var mission = new_mission()
  spot = mission.empty_the_fold()
  hold(edit mission, :land, spot, 6)
  expect mission.phase is :landed

  pasture = copy mission.field.pasture
  tastiest = pasture.tufts.keys().max_by(cell => pasture.grass_in(cell)) else panic("there's grass")
  expect cells_within(mission.booster.at, 7).has(tastiest)

  hold(edit mission, :cruise, extent / 2, 20)
  expect mission.sheep_within(mission.booster.at, footprint_radius) > 30
  expect not underfoot(mission.booster.at).any(cell => mission.field.flock.has_sheep_in(cell))
}

test "once the flock has come back, one has a scratch on a foot" {
  var mission = new_mission()
  expect scratch_in(mission) is none

  spot = mission.empty_the_fold()
  hold(edit mission, :land, spot, 26)

  scratch = scratch_in(mission) else panic("nobody is scratching")
  expect (center_of(mission.field.flock.places[scratch.sheep]) - scratch.foot).length() < 2
}

test "dawdling low over a bare spot brings the sheep back" {
  var mission = new_mission()
  spot = mission.empty_the_fold()
  expect mission.hazard() is none
  hold(edit mission, :skim, spot, 9)
  expect mission.hazard() == :sheep
}

data Whim { mode: Mode, east: u8, south: u8 }

test "however it's flown, the booster is never down among sheep" (whims: [Whim; 3]) {
  var mission = new_mission(seconds_of_fuel: 5)
  for tick in 0..10 * 60 {
    whim = whims[min(tick / 45, 2)]
    mission.step(Controls {
      target: vec2(F32(whim.east), F32(whim.south)) / 255 * extent,
      mode: whim.mode,
    })

    is_clear = mission.sheep_within(mission.booster.at, footprint_radius) == 0
    expect mission.booster.height > 0 or is_clear
  }
}

test "the tally stops at touchdown or veering off, though sheep go on walking through the gate" {
  var rehearsal = Rehearsal(first_moor_with_fuel(each(75, 20)))
  rehearsal.fly_until(it => it.tally != it.field.tally)
  edit mission = rehearsal.mission
  expect mission.phase is not :flying and mission.tally == mission.field.tally

  at_the_end = mission.tally
  hold(edit mission, :cruise, extent / 2, 10)
  expect mission.tally == at_the_end and mission.field.tally != at_the_end
}

// It sums up every sheep, every smell, the tally and the fuel, once a second.
fn fingerprint_of_rehearsal(briefing: Briefing) -> u32 {
  var rehearsal = Rehearsal(briefing), print: u32 = 0
  for _ in 0..45 {
    for _ in 0..60 { rehearsal.step() }
    mission = rehearsal.mission
    for place in mission.field.flock.places { print = print *% 31 +% u32(place) }
    for strength in mission.field.scent { print = print *% 31 +% u32(strength) }
    print = print *% 31 +% u32.wrap(mission.tally + mission.booster.fuel)
  }

  print
}

// A change to the layouts, the sheep, the grass, the booster or the autopilot is likely to alter
// these. Take new fingerprints only if it was meant to change how flights go.
test "mission control's flights on the first three moors match their fingerprints" {
  set_time_limit(2m)
  (briefing, fingerprint) =
    each((first_moor, 129_471_556), (second_moor, 49_921_234), (third_moor, 1_754_491_167))

  expect fingerprint_of_rehearsal(briefing) == fingerprint
}

// On the first moor, it leads the sheep 100 m along the arrow, climbs, and hovers for 12 s.
fn drove_through_the_gate() -> Mission {
  var mission = Mission(first_moor)
  gateway = mission.moor.farmers_gateway()
  hold(edit mission, :cruise, gateway.middle, 5)
  hold(edit mission, :skim, gateway.middle, 2)
  hold(edit mission, :skim, gateway.middle + gateway.arrow * 100, 10)
  hold(edit mission, :cruise, gateway.middle + gateway.arrow * 100, 12)
  mission
}

test "a trail back over the shut gate brings sheep up to it, and none through" {
  set_time_limit(2m)
  var mission = drove_through_the_gate()
  (gateway, tally) = (mission.moor.farmers_gateway(), copy mission.tally)
  var left_open = copy mission
  mission.shut_gate()
  expect mission.booster == left_open.booster and tally == 240

  back = gateway.middle - gateway.arrow * 60
  for _ in 0..25 * 60 {
    earlier = copy mission.field.flock
    mission.step(Controls { target: back, mode: :skim })
    for cell in cells_within(gateway.middle, gateway.half_width) {
      :sheep(sheep) = earlier.occupants[cell] else continue
      (was, now) = (center_of(cell), center_of(mission.field.flock.places[sheep]))
      expect (gateway.arrow.dot(was - gateway.middle) > 0)
        == (gateway.arrow.dot(now - gateway.middle) > 0)
    }
  }

  expect mission.phase is :flying and mission.tally == tally
  expect mission.sheep_within(gateway.middle + gateway.arrow * 3, 3) > 28

  hold(edit left_open, :skim, back, 25)
  expect left_open.tally < tally - 100
}

test "asking again does nothing, and nor does asking after touchdown or veering off" {
  set_time_limit(2m)
  briefing = first_moor_with_fuel(each(75, 5))
  var asked = Mission(briefing)
  asked.shut_gate()
  hold(edit asked, :cruise, extent / 2, 1)
  mission = flown_to_the_end(briefing)
  expect asked.field.shut_at == 0 and mission.field.shut_at is none

  for earlier in [asked, mission] {
    var later = copy earlier
    later.shut_gate()
    expect later == earlier
  }
}
