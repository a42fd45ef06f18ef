const first_moor = Briefing { seed: 13, seconds_of_fuel: 75 }

test "sirens do nothing" {
  var noisy = Flight(first_moor, 0), quiet = Flight(first_moor, 0)
  for _ in 0..8 {
    noisy.sound_siren()
    noisy.advance(1)
    quiet.advance(1)
  }

  expect noisy.mission == quiet.mission and noisy.radio.remark != quiet.radio.remark
}

test "the autopilot's flight is the same at any frame rate" {
  var smooth = Flight(first_moor, 0), jerky = Flight(first_moor, 0)
  for _ in 0..8 * 144 { smooth.advance(1.0 / 144.0) }
  for _ in 0..8 * 10 { jerky.advance(0.1) }
  expect smooth.mission == jerky.mission and smooth.mission.field.tick == 480
}

test "after a wait, the same controls give the same flight" {
  var patient = Flight(first_moor, 0), hasty = Flight(first_moor, 0)
  patient.sound_siren()
  for _ in 0..300 { patient.wait(0.1013) }
  expect patient.mission == hasty.mission and patient.siren_progress is none

  controls = Controls { target: hasty.mission.moor.flats[0].center, mode: :skim }
  for _ in 0..50 {
    patient.advance(0.11, by_hand: controls)
    hasty.advance(0.11, by_hand: controls)
  }

  expect patient.mission == hasty.mission
}
