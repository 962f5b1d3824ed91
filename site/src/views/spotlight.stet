// The field that's under the pointer, which lights up in the editor and in both maps.

var lit_id: Int? = none

pub fn is_lit(id: Int) -> Bool { @lit_id == id }

pub fn light(id: Int) { @lit_id = id }

pub fn clear() { @lit_id = none }
