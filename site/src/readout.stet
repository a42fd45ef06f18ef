// What the instruments and the radio say about a flight.
import ./flight { Flight }
import ./radio { Nerves }
import ./rules/ditch { Hazard }
import ./rules/legs { footprint_radius }
import ./rules/mission { GateState, Mission }
import ./rules/rosettes { Landing }

pub type Ending = landed | ditched(Hazard)

// There's no `ending` until a moment after the touchdown or the splash, so that it can be enjoyed.
pub data Readout {
  seconds_of_fuel: Int,
  sheep_below: Int,
  is_over_flat: Bool,
  tally: Int,
  gate: GateState,
  is_flying: Bool,
  has_landed: Bool,
  is_solo: Bool,
  earned: Landing?,
  ending: Ending?,
  remark: Text,
  nerves: Nerves,
}

pub fn Readout.of(flight: Flight, par: Int) -> Readout {
  // The ending that's shown is the true one, and so is its cause.
  claim if result.ending is some(:landed) { flight.mission.phase is :landed }
  claim if result.ending is some(:ditched(cause)) {
    flight.mission.phase is :ditching(ditch) and ditch.cause == cause
  }

  claim result.tally == flight.mission.tally and result.earned == flight.earned(par)
  claim (result.gate is :open) == (flight.mission.field.shut_at is none)

  mission = flight.mission
  booster = mission.booster
  Readout {
    seconds_of_fuel: booster.seconds_of_fuel(),
    sheep_below: mission.sheep_within(booster.at, footprint_radius),
    is_over_flat: mission.moor.is_flat(booster.at, footprint_radius),
    tally: mission.tally,
    gate: mission.gate_state(),
    is_flying: mission.phase is :flying,
    has_landed: mission.phase is :landed,
    is_solo: flight.is_solo,
    earned: flight.earned(par),
    ending: ending_of(mission),
    remark: flight.radio.remark,
    nerves: flight.radio.nerves,
  }
}

fn ending_of(mission: Mission) -> Ending? {
  seconds = mission.seconds_since_flight()
  match mission.phase {
    :landed if seconds > 2 => :landed
    :ditching(ditch) if seconds > ditch.flight_seconds() + 1 => :ditched(ditch.cause)
    else => none
  }
}
