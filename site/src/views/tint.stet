import ../rules/field { Field }

// A field keeps its color wherever it's moved. The hues run from green to pink, which leaves red
// for straddles and amber for waste, and the stride keeps those of nearby ids far apart.
pub fn hue_of(field: Field) -> Int { 120 + field.id.floor_mod(233) * 89 % 233 }
