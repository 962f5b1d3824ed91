// The record that's being edited, and every way to change it.
import storage
import extra/undo { History }
import ./rules/field { Field }
import ./rules/record { Record }
import ./rules/samples { Sample }
import ./rules/suggestion { suggest }

// This area outlasts a crash of the browser.
live saved = storage.slot(
  "record",
  Sample.connection.record(),
  area: :unsent,
  on.outside_change: follow_other_tab(),
)

// Earlier versions of the page saved here. It's only read, and only until the first edit.
live saved_earlier = storage.slot("record", Sample.connection.record())

pub live record = @saved.found else @saved_earlier.value

pub live is_unreadable =
  @saved.is_unreadable or (@saved.found is none and @saved_earlier.is_unreadable)

pub var is_previewing = false
pub var history = History<Record>.new(200)
var is_typing = false

// A record that will replace this one, if the person agrees.
pub var offered: Record? = none

pub live suggestion = suggest(@record)

pub live shown_fields: List<Field> = if @is_previewing {
  @suggestion.fields
} else {
  @record.fields
}

// Makes a change as one step for Undo.
pub fn change(make_change: fn(edit Record)) {
  stop_typing()
  type_in(make_change)
  stop_typing()
}

// Like `change`, but all that's typed until `stop_typing` is one step.
pub fn type_in(make_change: fn(edit Record)) {
  var next = copy @record
  make_change(edit next)
  if next == @record { return }
  if not @is_typing { @history.record(@record) }
  @is_typing = true
  save(next)
}

pub fn stop_typing() { @is_typing = false }

pub fn step_back() {
  stop_typing()
  var next = copy @record
  if @history.undo(edit next) { save(next) }
}

pub fn step_forward() {
  stop_typing()
  var next = copy @record
  if @history.redo(edit next) { save(next) }
}

fn save(next: Record) {
  @saved.set(next)
  @is_previewing = false
}

// Undo would erase the other tab's work.
fn follow_other_tab() {
  @history.clear()
  @is_previewing = false
  stop_typing()
}

// If so, the person is asked first, since Undo doesn't outlast the tab.
pub fn would_lose_work(other: Record) -> Bool {
  is_sample = not @is_unreadable and Sample.all.any(sample => sample.record() == @record)
  not is_sample and other != @record
}

pub fn open(other: Record) {
  @offered = other
  if not would_lose_work(other) { accept_offer() }
}

pub fn accept_offer() {
  other = @offered.take() else return
  change(it => it = other)
}

pub fn decline_offer() { @offered = none }

pub fn toggle_preview() { @is_previewing = not @is_previewing }

pub fn set_busy_first(is_ticked: Bool) { change(it => it.is_busy_first = is_ticked) }

pub fn take_suggestion() {
  order = copy @suggestion.fields
  change(it => it.fields = order)
}

pub fn set_field(field: Field) {
  position = @record.position_of(field.id) else return
  type_in(it => it.fields[position] = field)
}
