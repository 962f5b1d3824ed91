// Asks before a sample, a link or a paste replaces someone's work. `dialog.confirm` won't do, since
// it takes a pasted fragment for Back, and declines.
import widgets/dialog

pub view OpenQuestion(on.accept, on.decline) {
  <dialog.AlertDialog class="confirm" aria-label="Open another record?" on.close={on.decline()}>
    <h2>"Open another record?"</h2>
    <p>"It will replace the one that you've been working on."</p>
    <div class="confirm-buttons">
      <button on.click={on.decline()}>"Keep mine"</button>
      <button class="primary" on.click={on.accept()}>"Open it"</button>
    </div>
  </dialog.AlertDialog>
}
