import ./rules/helpers { first_moor }

test "sirens do nothing" {
  var noisy = Flight(first_moor, 0), quiet = Flight(first_moor, 0)
  for _ in 0..8 {
    noisy.sound_siren()
    noisy.advance(1)
    quiet.advance(1)
  }

  expect noisy.mission == quiet.mission and noisy.radio.remark != quiet.radio.remark
}

test "the autopilot's flight is the same at any frame rate" {
  var smooth = Flight(first_moor, 0), jerky = Flight(first_moor, 0)
  for _ in 0..8 * 144 { smooth.advance(1.0 / 144.0) }
  for _ in 0..8 * 10 { jerky.advance(0.1) }
  expect smooth.mission == jerky.mission and smooth.mission.field.tick == 480
}

test "after a wait, the same controls give the same flight" {
  var patient = Flight(first_moor, 0), hasty = Flight(first_moor, 0)
  patient.sound_siren()
  for _ in 0..300 { patient.wait(0.1013) }
  expect patient.mission == hasty.mission and patient.siren_progress is none

  controls = Controls { target: hasty.mission.moor.flats[0].center, mode: :skim }
  for _ in 0..50 {
    patient.advance(0.11, by_hand: controls)
    hasty.advance(0.11, by_hand: controls)
  }

  expect patient.mission == hasty.mission
}

// Flies by hand with the controls that mission control would use, until the flight is over.
fn fly_by_hand(edit flight: Flight) {
  while flight.mission.phase is :flying {
    flight.advance(tick_seconds, by_hand: flight.autopilot.steer(flight.mission))
  }
}

test "a landing is a person's only if they flew every tick, and it doesn't change afterward" {
  var flight = Flight(first_moor, 0)
  helped_for = each(0, 1)
  flight.advance(F32(helped_for) * tick_seconds)
  expect flight.earned(45) is none

  fly_by_hand(edit flight)
  earned = flight.earned(45)
  expect flight.mission.phase is :landed
  expect earned == if helped_for == 0 { Landing { fuel: 45, tally: 399, par: 45 } } else { none }

  flight.advance(20, by_hand: flight.controls)
  expect flight.mission.field.tally != 399 and flight.earned(45) == earned
}

test "a ditching earns nothing, whatever its fuel and tally" {
  var flight = Flight(first_moor, 0)
  while flight.mission.tally < 260 {
    flight.advance(tick_seconds, by_hand: flight.autopilot.steer(flight.mission))
  }

  flight.advance(12, by_hand: Controls { target: flight.mission.moor.flats[1].center, mode: :land })
  expect flight.mission.phase is :ditching(_) and flight.mission.booster.seconds_of_fuel() >= 20
  expect flight.is_solo and flight.earned(14) is none
}
