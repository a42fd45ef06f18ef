import ../readout { Ending }
import ../session

table headline(ending: Ending) -> Str {
  :landed => "The booster has landed"
  else    => "The booster is in a pond"
}

table advice(ending: Ending) -> Str {
  :landed             => "It is now mostly a scratching post."
  :ditched(:sheep)    => "There was a sheep. Lead them farther off, so that they can't trot back while you brake."
  :ditched(:slope)    => "That wasn't flat. Your ring has to be wholly inside a gold one."
  :ditched(:dry_tank) => "The tank ran dry. One long trail, starting inside a gold ring, is usually enough."
}

pub view Verdict(ending: Ending, seconds_left: Int, par: Int) {
  <section class="panel notice" aria-label="Result">
    <h2>{headline(ending)}</h2>
    <p>{advice(ending)}</p>
    <dl>
      if ending is :landed {
        <div><dt>"Fuel to spare"</dt><dd>"{seconds_left} s"</dd></div>
        <div><dt>"Mission control had"</dt><dd>"{par} s"</dd></div>
      }
      <div class="aside"><dt>"Sheep harmed"</dt><dd>"0"</dd></div>
      <div class="aside"><dt>"Sheep that looked up"</dt><dd>"0"</dd></div>
    </dl>
    <div class="row">
      <button class.primary={ending is not :landed} on.click={session.start(:you)}>
        "Try again"
      </button>
      <button class.primary={ending is :landed} on.click={session.move_on()}>"Next moor"</button>
      <button on.click={session.start(:mission_control)}>"Show me how"</button>
    </div>
  </section>
}
