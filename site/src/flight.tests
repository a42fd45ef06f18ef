const first_moor = Briefing { seed: 13, seconds_of_fuel: 75 }

test "sirens do nothing" {
  var noisy = Flight(first_moor, 0), quiet = Flight(first_moor, 0)
  for _ in 0..8 {
    noisy.sound_siren()
    noisy.advance(1)
    quiet.advance(1)
  }

  expect noisy.mission == quiet.mission and noisy.radio.remark != quiet.radio.remark
}

test "the autopilot's flight is the same at any frame rate" {
  var smooth = Flight(first_moor, 0), jerky = Flight(first_moor, 0)
  for _ in 0..8 * 144 { smooth.advance(1.0 / 144.0) }
  for _ in 0..8 * 10 { jerky.advance(0.1) }
  expect smooth.mission == jerky.mission and smooth.mission.field.tick == 480
}
