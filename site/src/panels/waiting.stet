// What's shown while a saved pasture is being grown again.
import ./controls

pub view Waiting(percent: Int) {
  <section class="panel waiting">
    <h1>"The Orchard Bats Plant"</h1>
    <label>
      "Growing your pasture again: {percent}%"
      <progress max="100" value={percent}></progress>
    </label>
    <button on.click={controls.ask_to_start_over()}>"Start over"</button>
  </section>
}
