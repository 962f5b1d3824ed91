// The notes above the Declaration.
import test_tabs { BrowserTab, css, open_tab, role }
import ./pasting { answer, paste, show }
import ./reading { declared, notes, order, sizes }

with test_tabs

test "a signed field that's widened stays signed, and is named until it's put back" {
  set_time_limit(3m)
  tab = open_tab("/")
  paste(tab, "struct t \{ u8 a; s16 delta; };")
  expect notes(tab) == []
  tab.type("Name of delta", "step")
  expect notes(tab) == []
  tab.type("Name of step", "delta")
  expect notes(tab) == []

  answer(tab, "delta", "4 4 4 4")
  expect declared(tab) == "struct t \{\n\tu8 a;\n\ts32 delta;\n};"
  expect notes(tab) == ["The page replaced the type of “delta”, so check it."]
  expect tab.bounding_box(css(".declaration .alert")).y
    < tab.bounding_box(css(".declaration button")).y

  answer(tab, "delta", "2 2 2 2")
  expect declared(tab) == "struct t \{\n\tu8 a;\n\ts16 delta;\n};" and notes(tab) == []
}

test "every field whose type was replaced is named, signed or not" {
  set_time_limit(3m)
  tab = open_tab("/")
  paste(tab, "struct t \{ int err; s32 off[2]; unsigned int len; int *p; long n; u8 z; };")
  answer(tab, "err", "8 8 8 4")
  answer(tab, "off", "8 8 4 4")
  answer(tab, "len", "8 8 8 4")
  answer(tab, "p", "4 4 4 4")
  answer(tab, "n", "2 2 2 2")
  text = declared(tab)
  expect text
    == "struct t \{\n\ts64 err;\n\tlong off[2];\n\tu64 len;\n\tu32 p;\n\ts16 n;\n\tu8 z;\n};"
  expect notes(tab)
    == ["The page replaced the types of “err”, “off”, “len”, “p” and “n”, so check them."]
  expect sizes(tab) == ["40", "32"]

  paste(tab, text)
  tab.click("Open it")
  expect sizes(tab) == ["40", "32"] and notes(tab) == []
}

fn drag_to_top(tab: BrowserTab, name: Str) {
  at = order(tab).words().list().find(name) else panic("there's no such field")
  tab.drag(
    css(".fields li:nth-of-type({at + 1}) > button"),
    css(".fields li:first-of-type > button"),
  )
}

fn move_up(user: Str, needed: Str, definer: Str) -> Text {
  "“{user}” needs {needed}, which “{definer}” defines further down. That definition has to move up."
}

test "a suggestion that puts a field above its enum's definition says so" {
  set_time_limit(3m)
  tab = open_tab("/")
  paste(tab, "struct port \{ enum link \{ DOWN, UP } wanted; void *owner; enum link actual; };")
  expect notes(tab) == []
  tab.click("Busy: actual")
  tab.click("Busy fields first")
  expect tab.texts(css(".order li")) == ["actual", "wanted", "owner"] and notes(tab) == []

  for button in ["Preview", "Use this order"] {
    tab.click(button)
    expect notes(tab) == [move_up("actual", "enum link", "wanted")]
    expect declared(tab)
      == "struct port \{\n\tenum link actual;\n\tenum link \{ DOWN, UP } wanted;\n\tvoid *owner;\n};"
  }

  drag_to_top(tab, "wanted")
  expect order(tab) == "wanted actual owner" and notes(tab) == []
}

test "a field that's dragged above a struct or a constant that it needs is named, but no pointer" {
  set_time_limit(3m)
  tab = open_tab("/")
  paste(tab, """
    struct a \{ struct in \{ u64 q; } y; enum \{ A, B, N } kind; struct in *next; struct in w;
      u8 seen[N]; };
    """)
  answer(tab, "struct in", "8 8 8 4")
  tab.type("Length N", "2")
  tab.click(show)
  drag_to_top(tab, "next")
  expect order(tab) == "next y kind w seen" and notes(tab) == []
  drag_to_top(tab, "w")
  expect notes(tab) == [move_up("w", "struct in", "y")]
  drag_to_top(tab, "seen")
  expect notes(tab) == [move_up("seen", "N", "kind"), move_up("w", "struct in", "y")]
}
