import ../rules/booster { Controls }
import ../rules/helpers { first_moor_with_fuel }
import ../rules/mission { Mission }

// A sheep's back is this far above the ground.
const back: F32 = 1

test "the flame of a low pass doesn't touch the sheep below" {
  var mission = Mission(first_moor_with_fuel(60))
  for _ in 0..4 * 60 {
    mission.step(Controls { target: vec2(100, 100), mode: :skim })
  }

  pose = Pose.of(mission)
  expect mission.sheep_within(pose.at, 2) > 0
  expect flame_at(pose.along(back - pose.height - leg_height), pose, mission.seconds()).a == 0
}

test "wherever there may be a sheep below, the flame can be seen, and ends above its back" (
  rise: u8,
  throttle: u8,
  tip: (i8, i8),
  time: u16,
) {
  // A booster veers off 2 meters above a sheep, and can't fall more than 0.4 in that tick.
  pose = Pose {
    at: vec2(100, 100),
    height: back + 1.6 + F32(rise) / 8,
    tip: vec2(F32(tip.0) / 18, F32(tip.1) / 37),
    burn: 0.25 + F32(throttle) / 300,
    legs_out: 0,
  }

  expect flame_at(pose.along(-2), pose, F32(time) / 60).a > 0.9
  for tenths in 0..=20 {
    among_sheep = pose.along(back - F32(tenths) / 10 - pose.height - leg_height)
    expect flame_at(among_sheep, pose, F32(time) / 60).a == 0
  }
}
