import ../readout { Readout }
import ../rules/mission { GateState }
import ../rules/rosettes { drove }

// The gauge turns red at this many seconds.
const low_fuel = 15

pub view Instruments(readout: Readout, full_tank: Int) {
  <dl class="instruments">
    <div class="fuel" class.bad={readout.seconds_of_fuel <= low_fuel}>
      <dt>"Fuel"</dt>
      <dd>
        "{readout.seconds_of_fuel} s"
        <span class="gauge">
          <span style.width="{readout.seconds_of_fuel * 100 / full_tank}%"></span>
        </span>
      </dd>
    </div>
    <div class={if readout.sheep_below == 0 or readout.has_landed { "good" } else { "bad" }}>
      <dt>"Sheep below"</dt>
      <dd>"{readout.sheep_below}"</dd>
    </div>
    <div class.good={readout.is_over_flat}>
      <dt>"Ground"</dt>
      <dd>
        if readout.is_over_flat { "Flat" } else { "Unfit" }
      </dd>
    </div>
    <div class="tally" class.good={readout.tally >= drove}>
      <dt>"Farmer's gate"</dt>
      <dd>{tally_text(readout.tally, readout.gate)}</dd>
    </div>
  </dl>
}

fn tally_text(tally: Int, gate: GateState) -> Text {
  count = "{max(tally, 0)} of {drove}"
  if gate is :shut { "{count}, shut" } else { count }
}
