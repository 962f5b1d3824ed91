// The record that's being edited.
import ./rules/samples { Sample }

pub var record = Sample.connection.record()
