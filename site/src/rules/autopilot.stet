// How mission control would do it. It has the same controls as anybody else, and no others.
import shading { Vec2, sin }
import ./booster { Controls, skim_height }
import ./lattice { cells_within, center_of }
import ./legs { footprint_radius }
import ./mission { Mission }
import ./moor { Flat, flat_radius }

const trail_meters: F32 = 130

// It drops only if the sheep are at least this far outside the footprint.
const margin: F32 = 5

// While it's painting, it aims at the point that's `meters` along the trail.
type Job = approach | paint(meters: F32) | come_back | drop(spot: Vec2)

// `bend` chooses among the ways that the trail could wind.
pub type Autopilot { flat: Flat, bend: F32, job: Job = :approach }

pub fn Autopilot.new(mission: Mission) -> Autopilot {
  flat = mission.moor.flat_nearest(mission.booster.at)
  plans = List.filled_by(12, k => Autopilot { flat, bend: F32(k) / 2 })
  plans.min_by(plan => plan.obstacles(mission)) else panic("there are twelve plans")
}

// How much of the trail is over walls or water, which would dam the sheep.
fn Autopilot.obstacles(self, mission: Mission) -> Int {
  List
    .filled_by(trail_meters.to_int_clamped(), meters => @trail(F32(meters)))
    .flat_map(point => cells_within(point, 3))
    .count(cell => mission.field.flock.occupants[cell] is :barred)
}

pub fn Autopilot.steer(edit self, mission: Mission) -> Controls {
  @job = @next_job(mission)
  match @job {
    :approach => {
      is_near = (mission.booster.at - @trail(0)).length() < 12
      Controls { target: @trail(0), mode: if is_near { :skim } else { :cruise } }
    }
    :paint(meters) => Controls { target: @trail(meters), mode: :skim }
    :come_back => Controls { target: @flat.center, mode: :cruise }
    :drop(spot) => Controls { target: spot - mission.wind() * 0.45, mode: :land }
  }
}

fn Autopilot.next_job(self, mission: Mission) -> Job {
  booster = mission.booster

  // Looking for a bare spot takes longer than moving all of the sheep does.
  is_time_to_look = mission.field.tick % 12 == 0
  match @job {
    :approach if booster.height < skim_height + 2 => :paint(0)
    :paint(meters) if meters >= trail_meters => :come_back
    :paint(meters) if (booster.at - @trail(meters)).length() < 13 => :paint(meters + 1)
    :come_back if is_time_to_look and (booster.at - @flat.center).length() < 8 => {
      if @bare_spot(mission) is some(spot) { :drop(spot) } else { :come_back }
    }
    else => @job
  }
}

// The trail starts at the back of the flat, leaves by the gate, and then begins to wind.
fn Autopilot.trail(self, meters: F32) -> Vec2 {
  beyond_gate = max(meters - 30, 0)
  winding = sin(beyond_gate * 0.06 + @bend) * beyond_gate * 0.35
  @flat.center + @flat.facing * (meters - 8) + @flat.facing.perpendicular() * winding
}

// The bare spot that's nearest to the middle of the flat.
fn Autopilot.bare_spot(self, mission: Mission) -> Vec2? {
  cells_within(@flat.center, flat_radius - footprint_radius - 1)
    .map(center_of)
    .filter(spot => mission.sheep_within(spot, footprint_radius + margin) == 0)
    .min_by(spot => (spot - @flat.center).length())
}
