import icons { Icon }
import ../readout { Ending, Readout }
import ../rules/rosettes { Landing, Rosette }
import ../session

table headline(ending: Ending) -> Str {
  :landed => "The booster has landed"
  else    => "The booster is in a pond"
}

table advice(ending: Ending) -> Str {
  :landed             => "It is now mostly a scratching post."
  :ditched(:sheep)    => "There was a sheep. Lead them farther off, so that they can't trot back while you brake."
  :ditched(:slope)    => "That wasn't flat. Your ring has to be wholly inside a gold one."
  :ditched(:dry_tank) => "The tank ran dry. One long trail, starting inside a gold ring, is usually enough."
}

pub view Verdict(ending: Ending, readout: Readout, par: Int) {
  <section class="panel notice" aria-label="Result">
    <h2>{headline(ending)}</h2>
    <p class.aside={ending is :landed}>{advice(ending)}</p>
    if readout.earned is some(landing) {
      <Rosettes landing={landing}/>
    } else if readout.is_solo {
      <p class="unrewarded">"A ditching wins no rosettes."</p>
    } else {
      <p class="unrewarded">"No rosettes, since you took over in midair."</p>
    }
    <dl>
      if ending is :landed {
        <div><dt>"Fuel to spare"</dt><dd>"{readout.seconds_of_fuel} s"</dd></div>
        <div><dt>"Mission control had"</dt><dd>"{par} s"</dd></div>
      }
      <div class="aside"><dt>"Sheep harmed"</dt><dd>"0"</dd></div>
      <div class="aside"><dt>"Sheep that looked up"</dt><dd>"0"</dd></div>
    </dl>
    <div class="row">
      <button class.primary={ending is not :landed} on.click={session.start(:you)}>
        "Try again"
      </button>
      <button class.primary={ending is :landed} on.click={session.move_on()}>"Next moor"</button>
      <button on.click={session.start(:mission_control)}>"Show me how"</button>
    </div>
  </section>
}

view Rosettes(landing: Landing) {
  <ul class="rosettes" aria-label="Rosettes">
    for rosette in Rosette.all {
      <li class="rosette-{rosette.name}" class.won={landing.wins(rosette)}>
        <Icon name={icons.award}/>
        <b>{rosette.label}</b>
        " "
        <small>{outcome(landing, rosette)}</small>
      </li>
    }
  </ul>
}

fn outcome(landing: Landing, rosette: Rosette) -> Text {
  if landing.wins(rosette) { return "Won" }
  unit = if rosette is :thrifty { "s" } else { "sheep" }
  "{landing.shortfall(rosette)} {unit} short"
}
