// One attempt to land on one moor. The same controls always give the same flight.
import shading { Vec2, noise, smoothstep, vec2 }
import ./booster { Booster, Controls, cruise_height, flame_radius, fuel_per_second, tick_seconds }
import ./ditch { Ditch, Hazard }
import ./field { Field }
import ./lattice { cell_count, cells_within, extent }
import ./layout { lay_out }
import ./legs { footprint, footprint_radius, underfoot }
import ./moor { Moor }
import ./reasons { all_have_reasons }

// Below this height, a hazard makes the booster veer off.
pub const decision_height: F32 = 2

// How long the farmer takes to swing his gate's halves together.
const ticks_to_swing = 60

// Everything that a mission starts from.
pub data Briefing { seed: u32, seconds_of_fuel: u8, folds: u8 = 2 }

pub type Phase = flying | landed | ditching(Ditch)

// Nothing gets through a gate that's swinging, any more than through one that's shut.
pub type GateState = open | swinging | shut

pub type Mission {
  pub readonly moor: Moor,
  pub readonly field: Field,
  pub readonly booster: Booster,
  pub readonly phase: Phase = :flying,
  pub readonly tally: Int = 0,
  ticks_flown: Size = 0,
}
  claim @ticks_flown <= @field.tick
  claim @moor.farmers_gate_index is some(index)
    and @moor.gates.get(index) is some(gate)
    and identical(gate.gateway, @field.farmers_gateway)
  claim if @phase is :flying { @tally == @field.tally }
  // A booster that has landed stands only on barred cells, where no sheep can ever be.
  claim if @phase is :landed {
    every cell in underfoot(@booster.at) { @field.flock.occupants[cell] == :barred }
  }
  claim if @phase is :ditching(ditch) {
    ditch.from.fuel == @booster.fuel and not (ditch.from.height < 0)
  }
  // The booster is never below the sheep's backs, except in the middle of a pond.
  claim if @booster.height < 0 {
    @phase is :ditching(ditch) and identical(@booster.at, ditch.pond)
  }
  claim if @phase is :ditching(ditch) {
    any pond in @moor.ponds { identical(pond.center, ditch.pond) }
  }
  // No sheep is ever anywhere but on this moor's open ground.
  claim every cell in 0..cell_count {
    @field.flock.occupants[cell] == :barred or @moor.open_cells().has(cell)
  }

pub fn Mission.new(briefing: Briefing) -> Mission {
  claim result.tally == 0 and result.field.shut_at is none

  moor = lay_out(briefing.seed, briefing.folds)
  fuel = Int(briefing.seconds_of_fuel) * fuel_per_second
  Mission {
    field: Field(moor),
    moor,
    booster: Booster { at: extent / 2, height: cruise_height, fuel },
  }
}

pub fn Mission.step(edit self, controls: Controls) {
  claim @field.flock.keeps_bars_of(old @field.flock)
  claim @booster.fuel <= old @booster.fuel
  claim if old @phase is :flying { @booster.fuel == old @booster.fuel - @booster.throttle }
  claim if old @phase is not :flying { identical(@phase, old @phase) }
  claim if old @phase is :landed { identical(@booster.at, old @booster.at) }
  claim identical(@moor, old @moor)

  // Whatever the booster does, sheep move only for grass and elbow room.
  claim all_have_reasons(@field.scent, (old @field).flock.places, @field.flock.places)

  // The tally counts the steps that sheep really take through the gate, until the flight ends.
  claim if old @phase is :flying {
    @tally - old @tally
      == @field.farmers_gateway.passages((old @field).flock.places, @field.flock.places)
  }

  claim if old @phase is not :flying { @tally == old @tally }

  // No tick opens or shuts the gate. While it's shut, no sheep gets through and the tally stands.
  claim @field.shut_at == old @field.shut_at
  claim if @field.shut_at is not none {
    @tally == old @tally
      and @field.farmers_gateway.lets_none_through((old @field).flock.places, @field.flock.places)
  }

  // Grass appears only under a lit engine.
  claim every cell, _ in @field.pasture.tufts {
    (old @field).pasture.tufts.has(cell)
      or (@booster.throttle > 0 and cells_within(@booster.at, flame_radius).has(cell))
  }

  // And only there does it get any sweeter.
  claim every cell in 0..cell_count {
    @field.pasture.sweetness_in(cell) <= (old @field).pasture.sweetness_in(cell)
      or (@booster.throttle > 0 and cells_within(@booster.at, flame_radius).has(cell))
  }

  // It touches down only when it's all the way down, on flat ground, with no sheep between its
  // feet.
  claim if old @phase is :flying and @phase is :landed {
    @booster.height <= 0 and @moor.is_flat(@booster.at, footprint_radius) and not @is_over_a_sheep()
  }

  // If it comes down over a sheep, it veers off.
  claim if old @phase is :flying and @is_real(:sheep) { @phase is :ditching(_) }

  // It veers off only for a real hazard, which it names, and from just where it was.
  claim if old @phase is :flying and @phase is :ditching(ditch) {
    @is_real(ditch.cause) and identical(ditch.from, @booster)
  }

  // It can't fly on with no fuel, or on the ground, or low over a slope.
  claim if @phase is :flying {
    not (@booster.height <= 0 or @is_real(:dry_tank) or @is_real(:slope))
  }

  @field.step()
  if @phase is :flying { @tally = @field.tally }
  match @phase {
    :flying => @fly(controls)
    :landed => @booster = Booster { at: @booster.at, height: 0, fuel: @booster.fuel }
    :ditching(ditch) => {
      prove @seconds_since_flight() >= 0
      @booster = ditch.booster_after(@seconds_since_flight())
    }
  }
}

// Asks the farmer to shut his gate, which he does only for a booster that's still flying.
pub fn Mission.shut_gate(edit self) {
  claim if @phase is :flying { @field.shut_at is not none }
  claim if @phase is not :flying or old @field.shut_at is not none { identical(self, old self) }

  // It burns no fuel, moves no sheep, and leaves the grass and the tally as they are.
  claim identical(self, Mission { ..old self, field: @field })
  claim identical(@field.flock, old @field.flock) and identical(@field.pasture, old @field.pasture)

  if @phase is :flying { @field.shut_gate() }
}

spec fn Mission.is_real(self, hazard: Hazard) -> Bool {
  match hazard {
    :dry_tank => @booster.fuel == 0
    :sheep => @booster.height <= 2 and @is_over_a_sheep()
    :slope => @booster.height <= 2 and not @moor.is_flat(@booster.at, footprint_radius)
  }
}

spec fn Mission.is_over_a_sheep(self) -> Bool {
  any place in @field.flock.places { footprint(@booster.at).has(place) }
}

fn Mission.fly(edit self, controls: Controls) {
  proved require @phase is :flying and @ticks_flown < @field.tick

  @ticks_flown += 1
  @booster.fly(controls, @wind())
  @field.thaw(cells_within(@booster.at, flame_radius), @booster.warmth(), @booster.throttle)
  if @booster.height <= decision_height or @booster.fuel == 0 { @land_or_veer() }
}

fn Mission.land_or_veer(edit self) {
  proved require @phase is :flying

  if @hazard() is some(cause) {
    @phase =
      :ditching(Ditch { cause, from: @booster, pond: @moor.pond_nearest(@booster.at).center })
  } else if @booster.height <= 0 {
    @field.bar(underfoot(@booster.at))

    // The flock may have been led too far away to notice the patch that the braking flame left.
    @field.waft(footprint(@booster.at))
    @phase = :landed
  }
}

// What would stop the booster from landing where it is.
pub fn Mission.hazard(self) -> Hazard? {
  if @booster.fuel == 0 { return :dry_tank }
  if footprint(@booster.at).any(cell => @field.flock.has_sheep_in(cell)) { return :sheep }
  if not @moor.is_flat(@booster.at, footprint_radius) { return :slope }
  none
}

pub fn Mission.sheep_within(self, center: Vec2, radius: F32) -> Int {
  cells_within(center, radius).count(cell => @field.flock.has_sheep_in(cell))
}

pub fn Mission.gate_state(self) -> GateState {
  shut_at = @field.shut_at else return :open
  if @field.tick - shut_at < ticks_to_swing { :swinging } else { :shut }
}

// How far the farmer has swung his gate's halves, from 0 to 1.
pub fn Mission.gate_swing(self) -> F32 {
  shut_at = @field.shut_at else return 0
  smoothstep(0, ticks_to_swing, F32(@field.tick - shut_at))
}

pub fn Mission.wind(self) -> Vec2 { @moor.wind * (0.3 + 1.4 * noise(vec2(@seconds() * 0.3, 0))) }

pub fn Mission.seconds(self) -> F32 { F32(@field.tick) * tick_seconds }

// How long ago the booster landed or veered off, or 0 if it's still flying.
pub fn Mission.seconds_since_flight(self) -> F32 { F32(@field.tick - @ticks_flown) * tick_seconds }
