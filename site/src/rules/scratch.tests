// What happens after touchdown, wherever and whenever that is.
import ./autopilot { Autopilot }
import ./booster { Controls }
import ./helpers { Rehearsal, flown_to_the_end, hold }
import ./legs { footprint }
import ./survey { MoorNumber, survey }

fn expect_a_welcome(take mission: Mission, within_seconds: Int) {
  expect mission.phase is :landed
  spot = mission.booster.at

  // Once it has come up, all the grass between the legs is sweeter than any beyond the flame.
  hold(edit mission, :land, spot, 1)
  pasture = copy mission.field.pasture
  least = footprint(spot).map(cell => pasture.grass_in(cell)).min() else panic("it has cells")
  expect least > 13_000
  expect pasture.tufts.all((cell, tuft) => {
    tuft.grass < least or (center_of(cell) - spot).length() <= 7
  })

  // Sheep fill at least nine tenths of the room between the legs.
  hold(edit mission, :land, spot, within_seconds - 1)
  flock = mission.field.flock
  sheep = footprint(spot).count(cell => flock.has_sheep_in(cell))
  expect sheep > 40 and footprint(spot).count(cell => flock.is_free(cell)) * 9 <= sheep

  scratch = scratch_in(mission) else panic("nobody is scratching")
  expect feet.any(foot => scratch.foot == spot + foot)
  expect (center_of(flock.places[scratch.sheep]) - scratch.foot).length() < 2
}

test "after a landing in the open, the flock closes in on the tastiest patch, and one scratches" {
  set_time_limit(3m)
  mission = flown_to_the_end(survey(each(2, 3, 7, 12)).briefing)
  expect not mission.moor.flat_nearest(mission.booster.at).is_fold
  expect scratch_in(mission) is none
  expect_a_welcome(mission, 10)
}

test "mission control wins all three rosettes on the first forty moors, and the flock closes in" {
  set_time_limit(10m)
  number = MoorNumber(each(1..=40))
  mission = flown_to_the_end(survey(number).briefing)
  expect mission.tally >= 200 and mission.booster.seconds_of_fuel() >= 10
  expect (mission.moor.seed == 13) == (number == 1)
  expect_a_welcome(mission, 15)
}

// Flies mission control's trail, and then hovers until the tank is nearly dry before it lands. By
// then the trail is stale or gone, and has left the sheep wherever it led them.
fn landed_late(number: MoorNumber, meters_from_middle: F32) -> Mission {
  var mission = Mission(survey(number).briefing)
  var autopilot = Autopilot(mission)
  flat = copy mission.moor.flat_nearest(mission.booster.at)
  loop {
    controls = autopilot.steer(mission)
    if controls.mode is :land { break }
    mission.step(controls)
  }

  target = flat.center - flat.facing * meters_from_middle
  while mission.phase is :flying {
    is_time = mission.booster.seconds_of_fuel() <= 6
    mission.step(Controls { target, mode: if is_time { :land } else { :cruise } })
  }

  mission
}

test "the flock comes back to a fold even if the trail that emptied it is stale or gone" {
  set_time_limit(3m)
  mission = landed_late(each(1, 4), F32(each(0, 4)))
  expect scratch_in(mission) is none
  expect_a_welcome(mission, 25)
}

// It asks at the last moment, since the autopilot doesn't allow for a shut gate, which dams the
// sheep and cuts them off from the sweet end of its trail.
test "the flock closes in on a booster that landed with the gate shut" {
  set_time_limit(10m)
  var rehearsal = Rehearsal(survey(MoorNumber(each(1..=20))).briefing)
  rehearsal.fly_until(mission => mission.booster.height < 0.1)
  rehearsal.mission.shut_gate()
  rehearsal.fly_to_the_end()
  expect rehearsal.mission.field.shut_at is not none
  expect_a_welcome(rehearsal.mission, 15)
}
