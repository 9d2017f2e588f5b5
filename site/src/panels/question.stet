// The dialog that asks before a half-painted wall is wiped.
import widgets/dialog
import ../opening
import ../play

pub view Question() {
  <dialog.AlertDialog
    class="sheet-of-paper question"
    aria-label="Wipe this wall?"
    on.close={play.keep_painting()}
    on.keydown={if event.repeat { event.prevent_default() }}
  >
    <hgroup>
      <h2>"Wipe this wall?"</h2>
      <p>"It's half painted, and the paint can't be brought back."</p>
      if opening.linked_elsewhere is some(linked) {
        <p>"The link that you opened leads to {linked.title()}."</p>
      }
    </hgroup>
    <div class="row">
      <button id="keep-painting" class="primary" autofocus on.click={play.keep_painting()}>
        "Keep painting"
      </button>
      <button class="danger" on.click={choose_wipe()}>"Wipe it"</button>
    </div>
  </dialog.AlertDialog>
}

// This has a name so that a claim in app.stet can let it wipe.
fn choose_wipe() { play.wipe() }
