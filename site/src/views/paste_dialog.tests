import test_tabs { css, open_tab, role }
import ../c/cases { peer, ring, session }
import ./pasting { answer, answer_peer, answered, asked, paste, show, struct_box }
import ./reading { declared, offsets, order, sizes }

with test_tabs

test "a struct of usual types is shown at once, as one step for Undo" {
  set_time_limit(3m)
  tab = open_tab("/")
  paste(tab, session)
  expect not tab.is_visible(show) and tab.value("Record") == "session"
  expect tab.count(css(".fields [aria-pressed=true]")) == 0
  expect offsets(tab) == ["0 8 16 24 32 40 48", "0 4 8 12 16 24 28"] and sizes(tab) == ["56", "32"]
  tab.click("Undo")
  expect tab.value("Record") == "connection" and sizes(tab) == ["96", "72"]
  expect tab.is_disabled("Undo")
}

test "other types and lengths are asked before anything is replaced" {
  set_time_limit(3m)
  tab = open_tab("/")
  paste(tab, peer)
  expect asked(tab) == ["spinlock_t", "struct list_head", "ETH_ALEN"]
  expect answered(tab, "spinlock_t") == "" and tab.value("Length ETH_ALEN") == ""
  expect tab.count(role(:alert)) == 0 and tab.value("Record") == "connection"
  tab.press("tab")
  expect tab.is_focused("Size of spinlock_t on Heron")
  answer_peer(tab)
  tab.click(show)
  expect offsets(tab) == ["0 8 24 32 40 56", "0 4 12 16 24 32"] and sizes(tab) == ["72", "44"]
}

test "a union is one field, and an alignment is only ever raised" {
  set_time_limit(3m)
  tab = open_tab("/")
  paste(tab, ring)
  expect order(tab) == "kind id head mode tail"
  expect [tab.value("Size of id on Heron"), tab.value("Size of id on Wren")] == ["16", "12"]
  expect offsets(tab) == ["0 8 64 80 84", "0 4 32 48 52"] and sizes(tab) == ["128", "64"]
}

test "a refusal gives its line and its reason, and leaves the record and the text" {
  set_time_limit(3m)
  tab = open_tab("/")
  port = "__be16 port;"
  for (part, by, sentence) in [
    (port, "u8 port:4;", "Line 6: Bit fields aren't read."),
    (port, "u8 port[];", "Line 6: Arrays of no length aren't read."),
    (port, "#ifdef CONFIG_NET", "Line 6: Lines that start with # aren't read."),
    (port, "u16 open;", "Line 6: The name “open” is repeated."),
    (port, "u8 port[10000];", "Line 6: A count is from 1 to 9,999."),
    (
      port,
      "DECLARE_BITMAP(port, 16);",
      "Line 6: “DECLARE_BITMAP(…)” looks like a macro, and macros aren't read.",
    ),
    (
      "};",
      "} __packed;",
      "Line 10: Packing isn't read, since every field here starts on a multiple of its alignment.",
    ),
  ] {
    text = session.replace(part, by)
    paste(tab, text)
    expect tab.texts(css(".paste .alert")) == [sentence] and tab.value(struct_box) == text
    tab.click("Cancel")
    expect tab.value("Record") == "connection" and tab.is_disabled("Undo")
  }
}

test "pins and flames stay by name" {
  set_time_limit(3m)
  tab = open_tab("/")
  paste(tab, "struct connection \{ void *links[2]; u64 last_seen; u32 refs; u8 extra; };")
  names = ["links", "last_seen", "refs", "extra"]
  expect names.filter(name => tab.attribute("Fixed: {name}", "aria-pressed") == "true") == ["links"]
  expect names.filter(name => tab.attribute("Busy: {name}", "aria-pressed") == "true")
    == ["last_seen", "refs"]
  expect sizes(tab) == ["32", "24"]
}

test "a paste asks before it replaces someone's work, and keeps another tab's change to the copies" {
  set_time_limit(3m)
  (tab, other) = (open_tab("/"), open_tab("/"))
  tab.click("Busy: ttl")
  paste(tab, session)
  tab.click("Keep mine")
  expect tab.value("Record") == "connection" and tab.value(struct_box) == session
  tab.click(show)
  other.type("Copies in memory", "7")
  tab.click("Open it")
  expect tab.value("Record") == "session" and tab.value("Copies in memory") == "7"
  expect not tab.is_visible(show)
}

test "answers outlast a reload and another paste, and are shown before they're used again" {
  set_time_limit(3m)
  tab = open_tab("/")
  paste(tab, peer)
  answer_peer(tab)
  tab.click(show)
  paste(tab, session)
  tab.click("Open it")
  tab.reload()
  paste(tab, peer)
  expect answered(tab, "struct list_head") == "16 8 8 4" and tab.value("Length ETH_ALEN") == "6"

  // A box that she blanks doesn't fall back on the old answer.
  tab.type("Alignment of spinlock_t on Wren", "")
  tab.click(show)
  expect tab.is_visible("Every box needs a number, since nothing is guessed.")
  answer(tab, "spinlock_t", "24 8 16 4")
  tab.click(show)
  tab.click("Open it")
  expect sizes(tab) == ["88", "56"]
}

test "an answer that passes a limit is refused, and can be changed" {
  set_time_limit(3m)
  tab = open_tab("/")
  paste(tab, "struct s \{\n\tu8 a[N][2];\n};")
  tab.type("Length N", "5000")
  tab.click(show)
  expect tab.is_visible("Line 2: A count is from 1 to 9,999.")
  tab.type("Length N", "50")
  tab.press("enter")
  expect sizes(tab) == ["100", "100"]
}

test "an answer is taken as written, or refused in words" {
  set_time_limit(3m)
  sentence = "A count is from 1 to 9,999."
  tab = open_tab("/")

  // Asking about layout moves the test to Chromium.
  expect not tab.overflows_horizontally(css("html"))
  paste(tab, "struct s \{ u8 a[N]; };")
  for before in ["", "6"] {
    if before != "" {
      tab.type("Length N", before)
      tab.press("tab")
    }

    for text in ["4k", "10000", "0"] {
      tab.type("Length N", text)
      tab.press("enter")
      tab.click(show)
      expect tab.is_visible(sentence) and tab.value("Record") == "connection"
      tab.press("tab")
      expect tab.value("Length N") == before and not tab.is_visible(sentence)
    }
  }

  tab.click(show)
  expect sizes(tab) == ["6", "6"]
}

test "a type's boxes are a field's, but only a question's can be left blank" {
  set_time_limit(3m)
  tab = open_tab("/")
  expect not tab.overflows_horizontally(css("html"))
  paste(tab, "struct s \{ lock_t a; };")
  expect tab.count(css(".reply option[value='']")) == 2
  expect tab.count(css(".boxes option[value='']")) == 0
  answer(tab, "lock_t", "12 4 6 2")
  tab.type("Size of lock_t on Wren", "4k")
  tab.click(show)
  expect tab.is_visible("A size is from 1 to 9,999 bytes.")

  tab.press("tab")
  tab.type("Alignment of lock_t on Wren", "")
  tab.click(show)
  expect answered(tab, "lock_t") == "12 4 6"
  expect tab.is_visible("Every box needs a number, since nothing is guessed.")
  tab.type("Alignment of lock_t on Wren", "4")
  tab.click(show)
  expect sizes(tab) == ["12", "8"]
}

test "a struct can be pasted with the keyboard alone" {
  set_time_limit(3m)
  tab = open_tab("/")
  tab.press_in("Paste a struct", "enter")
  expect tab.is_focused(struct_box)
  tab.paste(struct_box, session)
  for key in ["escape", "escape"] { tab.press(key) }
  expect not tab.is_visible(show)
  for key in ["enter", "escape", "enter"] { tab.press(key) }
  expect sizes(tab) == ["56", "32"] and tab.is_focused("Paste a struct")
}

test "the largest struct is shown, saved and given back" {
  set_time_limit(5m)
  comment = "\t/* {"A sentence that says what it's for. ".repeat(20)}*/\n"
  fields = List.filled_by(64, i => {
    "{comment}\tunion \{\n\t\tu8 a[9999];\n\t\tchar b[__proto__];\n\t} f{i}[9999] __aligned(4096);\n"
  })

  text = "struct largest \{\n{fields.join("")}};"
  tab = open_tab("/")
  paste(tab, text)
  tab.type("Length __proto__", "9999")
  tab.click(show)
  tab.reload()
  expect sizes(tab) == ["6,398,935,040", "6,398,935,040"] and declared(tab) == text
}
