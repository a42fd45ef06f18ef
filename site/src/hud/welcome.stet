import ../session

pub view Welcome() {
  <section class="panel notice" aria-label="Welcome">
    <h1>"Sheep Will Not Move"</h1>
    <p class="aside">
      "Fifty thousand sheep are standing where you need to land. They will walk only to grass, and your engine thaws it."
    </p>
    <div class="row">
      <button class="primary" on.click={session.start(:you)}>"Fly it yourself"</button>
      <small>"Mission control is flying."</small>
    </div>
  </section>
}
