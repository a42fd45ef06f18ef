// A booster that can't land lobs itself into a pond, on an escape motor that has its own charge.
import shading { Vec2, cos, exp, smoothstep }
import ./booster { Booster, tick_seconds }

const arc_height: F32 = 30
const floating_depth: F32 = 9

pub type Hazard = sheep | slope | dry_tank

pub data Ditch { cause: Hazard, from: Booster, pond: Vec2 }

// How long it takes to reach the water.
pub fn Ditch.flight_seconds(self) -> F32 { 3 + (@pond - @from.at).length() / 45 }

// The booster at some time after it veered off.
pub fn Ditch.booster_after(self, seconds: F32) -> Booster {
  claim result.fuel == @from.fuel

  // It's never below the sheep's backs, except in the middle of the pond.
  claim if seconds >= 0 and result.height < 0 { @from.height < 0 or identical(result.at, @pond) }

  at = @place_after(seconds)
  afloat = seconds - @flight_seconds()
  progress = seconds / @flight_seconds()
  prove not (@flight_seconds() < 3)
  prove if 0 <= seconds < @flight_seconds() { 0 <= progress <= 1 }
  prove if 0 <= progress <= 1 and not (@from.height < 0) {
    not ((@from.height + 4 * arc_height * progress) * (1 - progress) < 0)
  }

  height = if seconds >= @flight_seconds() {
    floating_depth * (exp(-afloat * 1.6) * cos(afloat * 3) - 1)
  } else {
    (@from.height + 4 * arc_height * progress) * (1 - progress)
  }

  keeled_over = (@pond - @from.at).normalize_or_zero() * 24
  Booster {
    at,
    height,
    fuel: @from.fuel,
    velocity: (@place_after(seconds + tick_seconds) - at) / tick_seconds,
    lean: @from.lean.mix(keeled_over, smoothstep(0, 0.8, seconds)),
  }
}

fn Ditch.place_after(self, seconds: F32) -> Vec2 {
  // A mix can end a rounding error away from its goal.
  if seconds >= @flight_seconds() { return @pond }
  @from.at.mix(@pond, smoothstep(0, 0.95 * @flight_seconds(), seconds))
}
