import ../rules/booster { Controls }
import ../rules/mission { Briefing, Mission }

// A sheep's back is this far above the ground.
const back: F32 = 1

test "the flame of a low pass doesn't touch the sheep below" {
  var mission = Mission(Briefing { seed: 13, seconds_of_fuel: 60 })
  for _ in 0..4 * 60 {
    mission.step(Controls { target: vec2(100, 100), mode: :skim })
  }

  pose = Pose.of(mission)
  expect mission.sheep_within(pose.at, 2) > 0
  expect flame_at(pose.along(back - pose.height - leg_height), pose, mission.seconds()).a == 0
}
