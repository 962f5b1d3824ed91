import ./helpers { plain }
import ./samples { Sample }

// The fields a, b, c and d, of which the first two are fixed.
fn abcd() -> Record {
  fields = ["a", "b", "c", "d"].map(name => plain(name, 1, 1))
  Record { ..Sample.blank.record(), fields, fixed: 2 }
}

// The names after a change, with a bar after the fixed ones.
fn after(change: fn(edit Record)) -> Text {
  var record = abcd()
  change(edit record)
  names = record.fields.map(field => field.name)
  "{names[..record.fixed].join("")}|{names[record.fixed..].join("")}"
}

test "removing a fixed field doesn't fix another in its place" {
  expect after(it => it.remove('b')) == "a|cd"
  expect after(it => it.remove('c')) == "ab|d"
  expect after(it => it.remove('z')) == "ab|cd"
}

test "a moved field joins the group that it lands in" {
  expect after(it => it.move('d', 1)) == "adb|c"
  expect after(it => it.move('a', 2)) == "b|cad"
}

test "a field that lands between the groups stays in its own" {
  expect after(it => it.move('d', 2)) == "ab|dc"
  expect after(it => it.move('a', 1)) == "ba|cd"
}

test "fixing a field fixes those before it, and freeing one frees those after it" {
  expect after(it => it.toggle_fixed('d')) == "abcd|"
  expect after(it => it.toggle_fixed('c')) == "abc|d"
  expect after(it => it.toggle_fixed('a')) == "|abcd"
}

test "a new field gets an id of its own" {
  var record = Sample.connection.record()
  expect record.unused_id() == 12
  record.remove(3)
  expect record.unused_id() == 3
}

expect after(it => it.insert(2, plain("e", 1, 1))) == "ab|ecd"
