// The record that's being edited, and every way to change it.
import ./rules/field { Field }
import ./rules/record { Record }
import ./rules/samples { Sample }
import ./rules/suggestion { suggest }

pub var record = Sample.connection.record()
pub var is_previewing = false

pub live suggestion = suggest(@record)

pub live shown_fields: List<Field> = if @is_previewing {
  @suggestion.fields
} else {
  @record.fields
}

pub fn change(make_change: fn(edit Record)) {
  make_change(edit @record)
  @is_previewing = false
}

pub fn toggle_preview() { @is_previewing = not @is_previewing }

pub fn take_suggestion() {
  order = copy @suggestion.fields
  change(it => it.fields = order)
}

pub fn set_field(field: Field) {
  position = @record.position_of(field.id) else return
  change(it => it.fields[position] = field)
}
