// Asks before a sample or a shared record replaces someone's work. `dialog.confirm` won't do, since
// it takes a pasted fragment for Back, and declines.
import widgets/dialog
import ../workspace

pub view OpenQuestion() {
  <dialog.AlertDialog
    class="confirm"
    aria-label="Open another record?"
    on.close={workspace.decline_offer()}
  >
    <h2>"Open another record?"</h2>
    <p>"It will replace the one that you've been working on."</p>
    <div class="confirm-buttons">
      <button on.click={workspace.decline_offer()}>"Keep mine"</button>
      <button class="primary" on.click={workspace.accept_offer()}>"Open it"</button>
    </div>
  </dialog.AlertDialog>
}
