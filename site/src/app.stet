// Who Cried Eagle: mixed flocks learn whose alarms to believe.
import ./page/controls { Controls, Experiments, press_key }
import ./page/game
import ./page/mind_reader { MindReader }
import ./page/screen { Screen }
import ./page/standings { Census, InsectTally, Standings, TrustChart }
import ./page/viewpoint

view Page() {
  <main class="dark" on.keydown={press_key(event)}>
    <div class="forest">
      <Screen/>
      <Hint/>
      <footer><p class="news">{game.report.news}</p><Controls/></footer>
    </div>
    <Notebook/>
  </main>
}

view Hint() {
  <p class="hint">
    if viewpoint.dyed_for is some(species) {
      "Bright birds still believe {species.name}s. Dark ones have stopped."
    } else {
      <span class="for-pointer">
        <b>"Hold and drag"</b>" to fly the eagle. "<b>"Tap a bird"</b>" to read its mind."
      </span>
      <span class="for-keys">
        <b>"Arrows"</b>
        " pick a bird, or fly the eagle while you hold "
        <b>"Space"</b>". "
        <b>"+"</b>
        " and "
        <b>"−"</b>
        " zoom."
      </span>
    }
  </p>
}

view Notebook() {
  <aside>
    <header>
      <h1>"Who Cried Eagle"</h1>
      <p>
        "Each ring is an alarm. Broken rings are lies, told to make birds drop their food, and thin amber ones are rumors. You can tell them apart, but the birds have to learn."
      </p>
    </header>
    <section>
      <h2>"Whom the forest believes"</h2>
      <p>"Pick a voice to see who still believes it."</p>
      <Standings/>
      <TrustChart/>
    </section>
    <section><h2>"Birds alive, taken and new"</h2><Census/></section>
    <section><h2>"One bird's mind"</h2><MindReader/></section>
    <section><h2>"Insects"</h2><InsectTally/></section>
    <section class="what-if"><h2>"What if"</h2><Experiments/></section>
  </aside>
}
