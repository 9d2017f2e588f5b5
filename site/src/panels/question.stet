// The dialog that asks before a half-painted wall is wiped.
import widgets/dialog
import ../aiming
import ../linking
import ../play

// If the first half of a double click brings the question up, the second may fall on "Wipe it".
var is_second_press = false

pub view Question() {
  <dialog.AlertDialog
    class="sheet-of-paper question"
    aria-label="Wipe this wall?"
    on.close={play.keep_painting()}
    on.keydown={if event.repeat { event.prevent_default() }}
  >
    <hgroup>
      <h2>"Wipe this wall?"</h2>
      <p>"It's half painted, and the paint can't be brought back."</p>
      if linking.level is some(linked) and linked != play.level {
        <p>"The link that you opened leads to {linked.title()}."</p>
      }
    </hgroup>
    <div class="row">
      <button id="keep-painting" class="primary" autofocus on.click={play.keep_painting()}>
        "Keep painting"
      </button>
      <button
        class="danger"
        on.pointerdown={@is_second_press = aiming.began_elsewhere(event)}
        on.click={choose_wipe(event)}
      >
        "Wipe it"
      </button>
    </div>
  </dialog.AlertDialog>
}

// A device may count a slower pair of clicks as double than `aiming` does. A key's click counts 0.
fn choose_wipe(event: PointerEvent) {
  if event.click_count == 0 or (event.click_count == 1 and not @is_second_press) { play.wipe() }
}
