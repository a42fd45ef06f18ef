// The moors and the flying that the rules' tests share.
import shading { Vec2, vec2 }
import ./autopilot { Autopilot }
import ./booster { Controls, Mode }
import ./flock { Flock }
import ./gateway { Gateway }
import ./lattice { Cell, cell_at }
import ./mission { Briefing, Mission }
import ./moor { Gate, GateHalf, Moor }

// survey.tests checks that these are what a person is given as moors 1 to 3.
pub const first_moor = Briefing { seed: 13, seconds_of_fuel: 75, folds: 2 }
pub const second_moor = Briefing { seed: 29, seconds_of_fuel: 60, folds: 1 }
pub const third_moor = Briefing { seed: 45, seconds_of_fuel: 50, folds: 0 }

pub fn first_moor_with_fuel(seconds: u8) -> Briefing {
  Briefing { ..first_moor, seconds_of_fuel: seconds }
}

// Keeps the controls as they are.
pub fn hold(edit mission: Mission, mode: Mode, target: Vec2, seconds: Int) {
  for _ in 0..seconds * 60 { mission.step(Controls { target, mode }) }
}

// A mission that the autopilot is flying.
pub data Rehearsal { mission: Mission, autopilot: Autopilot }

pub fn Rehearsal.new(briefing: Briefing) -> Rehearsal {
  mission = Mission(briefing)
  Rehearsal { autopilot: Autopilot(mission), mission }
}

pub fn Rehearsal.step(edit self) { @mission.step(@autopilot.steer(@mission)) }

// It stops sooner if the flight is over.
pub fn Rehearsal.fly_until(edit self, is_time: fn(Mission) -> Bool) {
  while @mission.phase is :flying and not is_time(@mission) { @step() }
}

pub fn Rehearsal.fly_to_the_end(edit self) { @fly_until(_ => false) }

pub fn flown_to_the_end(briefing: Briefing) -> Mission {
  var rehearsal = Rehearsal(briefing)
  rehearsal.fly_to_the_end()
  rehearsal.mission
}

pub fn cell(x: F32, y: F32) -> Cell { cell_at(vec2(x, y)) }

// A bare moor with a wall down it at x = 200, which has a gate from y = 120 to y = 132. It's the
// farmer's, and its arrow points east. Its halves have no length, so they bar no cells.
pub fn walled_moor() -> Moor {
  line = List.filled_by(530, k => vec2(200, F32(k) / 2))
  (left, right) = (vec2(200, 132), vec2(200, 120))
  halves = [GateHalf { hinge: left, latch: left }, GateHalf { hinge: right, latch: right }]
  Moor {
    seed: 1,
    wind: vec2(0, 0),
    stones: line.filter(stone => not (120 < stone.y < 132)),
    gates: [Gate { gateway: Gateway.between(left, right), halves }],
    farmers_gate_index: 0,
  }
}

// On that moor, with a sheep in every cell north of y = 110, and none south of y = 125.
pub fn northern_flock() -> Flock {
  Flock.turn_out(walled_moor().open_cells()) else panic("they all fit")
}
