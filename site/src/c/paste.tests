import ../rules/kind { Kind }
import ../rules/layout { lay_out }
import ../rules/pair { Side }
import ../rules/samples { Sample }
import ./cases { peer, ring }
import ./pasting { over }

// The names, with a star on the busy ones and a bar after the pinned.
fn marks(body: Str) -> Text {
  record = over(Sample.connection.record(), "struct s \{ {body} };")
  names = record.fields.map(field => if field.is_busy { "{field.name}*" } else { field.name })
  "{names[..record.fixed].join(" ")}|{names[record.fixed..].join(" ")}"
}

test marks {
  "u8 links, refs, state, sent;" => "links refs*|state sent*"
  "u8 links, state, refs;"       => "links|state refs*"
  "u8 first, refs;"              => "|first refs*"
  "u8 links;"                    => "links|"
}

test "the machines and copies stay, and a line's size is the present one" {
  var record = Record { ..Sample.packet_queue.record(), copies: 7 }
  record.machines.right.line_size = 128
  after = over(record, ring)
  expect (after.name, after.machines, after.copies) == ("ring", record.machines, 7)
  expect Side.all.map(side => lay_out(after.fields, side).slots[2].offset) == [64, 128]
}

test "nothing is pasted until every question has its answer" {
  record = Sample.blank.record()
  var answers = Answers {}
  missing = each("spinlock_t", "struct list_head", "ETH_ALEN", "nothing")
  for name in ["spinlock_t", "struct list_head"] {
    if name != missing { answers.types[name] = Kind.u32.shapes() }
  }

  if missing != "ETH_ALEN" { answers.lengths["ETH_ALEN"] = 6 }
  expect pasted(peer, answers, record)?.answers == if missing == "nothing" { answers } else { none }
}

test "an old answer that's now too large is asked again, and not refused" {
  var record = Sample.blank.record()
  record.answers.lengths["N"] = 9999
  expect questions_in("struct s \{ u8 a[N][2]; };", record) == [:length_of("N")]
}
