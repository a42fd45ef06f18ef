// Every moor can be won, because nobody is sent to one until mission control has rehearsed it
// and won all three rosettes, with the same sheep, wind and fuel.
import ./autopilot { Autopilot }
import ./mission { Briefing, Mission }
import ./rosettes { Landing, Rosette, drove }

const seeds_per_moor = 16

// A person isn't as tidy as an autopilot, so a rehearsal has to leave this many seconds of fuel.
const least_to_spare = 10

// The first moor, and where to go if every seed for another one fails. A test lands here.
const home = Briefing { seed: 13, seconds_of_fuel: 75 }

pub type MoorNumber = u32 where it >= 1

// `par` is the seconds of fuel that the rehearsal had left.
pub data Survey { briefing: Briefing, par: Int }

pub fn survey(number: MoorNumber) -> Survey {
  claim rehearse(result.briefing).phase is :landed
  claim rehearse(result.briefing).booster.seconds_of_fuel() == result.par >= 10
  claim Landing.of(rehearse(result.briefing), result.par) is some(landing)
    and every rosette: Rosette { landing.wins(rosette) }

  for k in 0..seeds_per_moor {
    seed = home.seed +% (number - 1) *% seeds_per_moor +% u32(k)
    briefing = Briefing { seed, seconds_of_fuel: ration(number), folds: folds_on(number) }
    if try_out(briefing) is some(found) { return found }
  }

  try_out(home) else panic("the home moor can be landed on")
}

// The seconds of fuel for each moor, which get scarcer.
table ration(number: MoorNumber) -> u8 {
  1     => 75
  2     => 60
  3..=5 => 50
  6..=8 => 45
  else  => 40
}

// A fold's wall keeps the sheep off while a booster brakes, so moors with fewer are harder.
fn folds_on(number: MoorNumber) -> u8 { u8(2 - (number - 1) % 3) }

fn try_out(briefing: Briefing) -> Survey? {
  flown = rehearse(briefing)
  par = flown.booster.seconds_of_fuel()
  if flown.phase is not :landed or par < least_to_spare or flown.tally < drove { return none }
  Survey { briefing, par }
}

// The mission as it stands when the autopilot's flight is over.
fn rehearse(briefing: Briefing) -> Mission {
  // It has the same moor and the same fuel as a person will.
  claim before Mission.new(flown) { flown == briefing }

  var mission = Mission(briefing)
  var autopilot = Autopilot(mission)
  while mission.phase is :flying { mission.step(autopilot.steer(mission)) }
  mission
}
