import ./helpers { plain, ticked }

// Each letter is a field, and a capital one is busy. Each cut is given as its fields, and then each
// run's lifted and other fields.
fn cuts_of(names: Str) -> Text {
  fields =
    List.filled_by(names.size, i => plain(names[i..=i], 1, 1, is_busy: names[i] is 'A'..='Z'))
  best_cuts(ticked(fields))
    .map(cut => {
      runs = cut.runs.map(run => "{run.lifted}+{run.others}")
      "{cut.fields.map(field => field.name).join("")} {runs.join(" ")}"
    })
    .join(", ")
}

test cuts_of {
  "ABcd"     => "ABcd 0+2 0+2"
  "aBCd"     => "BCad 0+2 1+1, BCad 2+0 0+2"
  "AbCdEfGh" => "CEGAbdfh 3+1 0+4, EGACbdfh 2+2 1+3, GACEbdfh 1+3 2+2"
}
