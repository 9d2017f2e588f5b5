// What can be done with an aim that's standing.
import ../aiming
import ../play

pub view ThrowButtons() {
  <div id="throw-buttons">
    <button class="panel" on.click={aiming.drop_aim()}>"Call it off"</button>
    <button
      class="panel throw paint-{play.bucket.name}"
      disabled={not play.can_throw}
      on.click={press_throw()}
    >
      "Throw"
    </button>
  </div>
}

// This has a name so that a claim in app.stet can let it throw.
fn press_throw() { aiming.throw() }
