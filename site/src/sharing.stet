// Puts a record in a link. It goes in the fragment, which a browser never sends to the server.
import browser
import codec
import json
import router
import widgets/dialog
import widgets/toasts
import ./rules/record { Record }
import ./rules/samples { Sample }
import ./workspace

fn fragment_for(record: Record) -> Text { codec.base64_url(json.encode(record)) }

fn record_in(fragment: Str) -> Record? {
  json.try_decode<Record>(try (try codec.from_base64(fragment)).utf8())
}

pub action copy_link() {
  skip if running

  link = "{window.location.origin}{window.location.pathname}#{fragment_for(workspace.record)}"
  if await Clipboard.write(link) {
    toasts.show("Copied a link to this record.", kind: :success)
  } else {
    toasts.show("This browser wouldn't copy the link.", kind: :error)
  }
}

// Opens the record that's in the address, and asks first if that would replace someone's work.
// `dialog.confirm` won't do, since it takes a pasted fragment for Back, and declines.
pub view LinkOpener() {
  var offered: Record? = none

  task read_link {
    restart on router.fragment()

    @offered = record_in(router.fragment())
    if @offered is some(shared) {
      is_sample = Sample.all.any(sample => sample.record() == workspace.record)
      if is_sample or shared == workspace.record { accept(shared) }
    } else if not router.fragment().is_empty() {
      toasts.show("That link is damaged, so its record wasn't opened.", kind: :error)
      forget_link()
    }
  }

  if @offered is some(shared) {
    <dialog.AlertDialog
      class="confirm"
      aria-label="Open the shared record?"
      on.close={forget_link()}
    >
      <h2>"Open the shared record?"</h2>
      <p>"It will replace the one that you've been working on."</p>
      <div class="confirm-buttons">
        <button on.click={forget_link()}>"Keep mine"</button>
        <button class="primary" on.click={accept(shared)}>"Open it"</button>
      </div>
    </dialog.AlertDialog>
  }
}

fn accept(shared: Record) {
  workspace.open(shared)
  forget_link()
}

// Otherwise a reload would open the link again, over any later work.
fn forget_link() { router.replace("/") }
