// How mission control would do it. It has the same controls as anybody else, and no others.
import shading { Vec2, direction }
import ./booster { Controls, skim_height }
import ./gateway { Gateway }
import ./lattice { cells_within, center_of }
import ./legs { footprint_radius }
import ./mission { Mission }
import ./moor { Flat, flat_radius, fold_radius }

// How far the trail goes on once it's clear of the farmer's gate.
const run_out: F32 = 45

// It drops only if the sheep are at least this far outside the footprint.
const margin: F32 = 5

// While it's painting, it aims at the point that's `meters` along the trail.
type Job = approach | paint(meters: Size) | come_back | drop(spot: Vec2)

// The `trail` has a point for each meter.
pub type Autopilot { flat: Flat, trail: List<Vec2>, job: Job = :approach }

pub fn Autopilot.new(mission: Mission) -> Autopilot {
  (flat, gateway) = (mission.moor.flat_nearest(mission.booster.at), mission.moor.farmers_gateway())
  trails = [F32(0), 0.4, -0.4, 0.8, -0.8, 1.2, -1.2].map(bend => trail_through(gateway, flat, bend))
  trail = trails.min_by(it => obstacles(it, mission)) else panic("there are seven trails")
  Autopilot { flat, trail }
}

// It starts at the back of the flat, goes out and through the gate, and then turns by `bend`.
fn trail_through(gateway: Gateway, flat: Flat, bend: F32) -> List<Vec2> {
  out = flat.way_out(gateway.middle)
  beyond = gateway.middle + gateway.arrow * 10
  corners = [
    flat.center - out * 8,
    flat.center + out * (fold_radius + 4),
    gateway.middle - gateway.arrow * 8,
    beyond,
    beyond + gateway.arrow.rotate(direction(bend)) * run_out,
  ]

  var trail = List<Vec2>()
  for k in 1..corners.size {
    (from, to) = (corners[k - 1], corners[k])
    meters = (to - from).length().to_int_clamped()
    trail.append(List.filled_by(meters, it => from.mix(to, F32(it) / F32(meters))))
  }

  trail
}

// How much of a trail is over walls or water, which would dam the sheep.
fn obstacles(trail: [Vec2], mission: Mission) -> Int {
  trail
    .flat_map(point => cells_within(point, 3))
    .count(cell => mission.field.flock.occupants[cell] is :barred)
}

pub fn Autopilot.steer(edit self, mission: Mission) -> Controls {
  @job = @next_job(mission)
  match @job {
    :approach => {
      is_near = (mission.booster.at - @trail[0]).length() < 12
      Controls { target: @trail[0], mode: if is_near { :skim } else { :cruise } }
    }
    :paint(meters) => Controls { target: @trail[meters], mode: :skim }
    :come_back => Controls { target: @flat.center, mode: :cruise }
    :drop(spot) => Controls { target: spot - mission.wind() * 0.45, mode: :land }
  }
}

fn Autopilot.next_job(self, mission: Mission) -> Job {
  booster = mission.booster

  // Looking for a bare spot takes longer than moving all of the sheep does.
  is_time_to_look = mission.field.tick % 12 == 0
  match @job {
    :approach if booster.height < skim_height + 2 => :paint(0)
    :paint(meters) if meters == @trail.size - 1 => :come_back
    :paint(meters) if (booster.at - @trail[meters]).length() < 13 => :paint(meters + 1)
    :come_back if is_time_to_look and (booster.at - @flat.center).length() < 8 => {
      if @bare_spot(mission) is some(spot) { :drop(spot) } else { :come_back }
    }
    else => @job
  }
}

// The bare spot that's nearest to the middle of the flat.
fn Autopilot.bare_spot(self, mission: Mission) -> Vec2? {
  cells_within(@flat.center, flat_radius - footprint_radius - 1)
    .map(center_of)
    .filter(spot => mission.sheep_within(spot, footprint_radius + margin) == 0)
    .min_by(spot => (spot - @flat.center).length())
}
