// Puts a record in a link. It goes in the fragment, which a browser never sends to the server.
import browser
import codec
import json
import router
import widgets/toasts
import ./c/link_answers { with_asked_answers, with_own_answers }
import ./rules/record { Record }
import ./workspace

fn fragment_for(record: Record) -> Text {
  codec.base64_url(json.encode(with_asked_answers(record)))
}

fn record_in(fragment: Str) -> Record? {
  json.try_decode<Record>(try (try codec.from_base64(fragment)).utf8())
}

pub action copy_link() {
  skip if running

  link = "{window.location.origin}{window.location.pathname}#{fragment_for(workspace.record)}"
  if await Clipboard.write(link) {
    toasts.show("Copied a link to this record.", kind: :success)
  } else {
    toasts.show("This browser wouldn't copy the link.", kind: :error)
  }
}

// Opens the record that's in the address.
task read_link {
  restart on router.fragment()

  if router.fragment().is_empty() { return }
  if record_in(router.fragment()) is some(shared) {
    workspace.open(with_own_answers(shared, workspace.record.answers))
  } else {
    toasts.show("That link is damaged, so its record wasn't opened.", kind: :error)
  }

  // Otherwise a reload would open the link again, over any later work.
  router.replace("/")
}
