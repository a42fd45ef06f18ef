import ../rules/booster { Controls, Mode }
import ../rules/helpers { first_moor_with_fuel }

test "a low pass steams, and the steam clears once the booster has climbed away" {
  var mission = Mission(first_moor_with_fuel(60)), steam = Steam()
  for mode in [Mode.skim, :cruise] {
    for _ in 0..5 * 60 {
      mission.step(Controls { target: mission.booster.at, mode })
      steam.follow(mission, 1.0 / 60.0)
    }

    expect if mode is :skim { steam.puffs.size > 50 } else { steam.puffs.is_empty() }
  }
}
