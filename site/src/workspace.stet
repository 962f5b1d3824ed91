// The record that's being edited, and every way to change it.
import ./rules/field { Field }
import ./rules/record { Record }
import ./rules/samples { Sample }

pub var record = Sample.connection.record()

pub fn change(make_change: fn(edit Record)) { make_change(edit @record) }

pub fn set_field(field: Field) {
  position = @record.position_of(field.id) else return
  change(it => it.fields[position] = field)
}
