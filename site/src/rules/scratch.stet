// After touchdown, whichever sheep is nearest to one of the feet has a scratch on it. It does that
// without leaving its cell.
import shading { Vec2 }
import ./flock { Sheep }
import ./lattice { cells_within, center_of }
import ./legs { feet }
import ./mission { Mission }

pub data Scratch { sheep: Sheep, foot: Vec2 }

pub fn scratch_in(mission: Mission) -> Scratch? {
  if mission.phase is not :landed { return none }
  flock = mission.field.flock

  // The outer side of a front foot is the easiest to see.
  foot = mission.booster.at + feet[2]
  beside = foot + feet[2].normalize_or_zero() * 0.8
  cell = try cells_within(beside, 1.3)
    .filter(cell => flock.has_sheep_in(cell))
    .min_by(cell => (center_of(cell) - beside).length())
  :sheep(sheep) = flock.occupants[cell] else return none
  Scratch { sheep, foot }
}
