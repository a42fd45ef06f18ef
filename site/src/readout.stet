// What the instruments say about a mission.
import ./rules/ditch { Hazard }
import ./rules/legs { footprint_radius }
import ./rules/mission { Mission }

pub type Ending = landed | ditched(Hazard)

// There's no `ending` until a moment after the touchdown or the splash, so that it can be enjoyed.
pub data Readout {
  seconds_of_fuel: Int,
  sheep_below: Int,
  is_over_flat: Bool,
  is_flying: Bool,
  ending: Ending?,
}

pub fn Readout.of(mission: Mission) -> Readout {
  booster = mission.booster
  Readout {
    seconds_of_fuel: booster.seconds_of_fuel(),
    sheep_below: mission.sheep_within(booster.at, footprint_radius),
    is_over_flat: mission.moor.is_flat(booster.at, footprint_radius),
    is_flying: mission.phase is :flying,
    ending: ending_of(mission),
  }
}

fn ending_of(mission: Mission) -> Ending? {
  seconds = mission.seconds_since_flight()
  match mission.phase {
    :landed if seconds > 2 => :landed
    :ditching(ditch) if seconds > ditch.flight_seconds() + 1 => :ditched(ditch.cause)
    else => none
  }
}
