// Whole jobs, each done from the first sample as a person would do it.
import test_tabs { BrowserTab, css, open_tab, role }
import ./views/pasting { paste }
import ./views/reading { declared, headline, notes, offered, sizes }

with test_tabs

fn set_line_size(tab: BrowserTab, machine: Str, bytes: Int) {
  tab.click("Change {machine}")
  tab.type("Cache line", "{bytes} bytes")
  tab.press("escape")
}

// README.md shows this one to a newcomer, so keep the two alike.
test "a struct is pasted, priced, tightened and copied back" {
  set_time_limit(120s)
  tab = open_tab("/")
  paste(tab, "struct job \{ u8 state; void *owner; u16 tries; u64 due; u32 id; };")
  expect sizes(tab) == ["40", "24"]
  expect tab.texts(css(".footprint b:first-child")) == ["204", "170"]

  expect tab.attribute("u16", "aria-pressed") == "true"
  expect tab.texts(css(".place button")) == ["Add at the end", "Add after tries"]
  expect tab.texts(css(".place p")) == [
    "Heron free: it uses padding",
    "Wren +4 bytes, +3.8 MiB",
    "Heron free: it uses padding",
    "Wren free: it uses padding",
  ]

  expect headline(tab) == "Move 2 fields for a tighter record"
  expect tab.texts(css(".gains p"))
    == ["Heron 40 → 24 bytes, which frees 15.4 MiB.", "Wren 24 → 20 bytes, which frees 3.8 MiB."]
  tab.click("Use this order")
  expect declared(tab)
    == "struct job \{\n\tu8 state;\n\tu16 tries;\n\tu32 id;\n\tvoid *owner;\n\tu64 due;\n};"
  expect notes(tab) == []
}

test "a blank name has the same stand-in wherever it's shown" {
  set_time_limit(120s)
  tab = open_tab("/")
  paste(tab, "struct t \{ u8 a; u32 b; };")
  tab.type("Record", "")
  tab.click("Change Wren")
  tab.type("Machine's name", "")
  tab.press("escape")
  expect tab.texts(css(".machines h2")) == ["Heron", "Machine 2"]
  tab.click(role(:tab, "Text for a commit message"))
  tab.click(css(".reports > :last-child button"))
  expect tab.copied()?.starts_with("record on Machine 2\n") == true
  expect declared(tab).starts_with("struct record \{")

  tab.type("Size of a on Heron", "3")
  tab.type("Size of a on Machine 2", "3")
  expect declared(tab).lines()[1]
    == "\ta_type a; /* size 3, align 1 on Heron; size 3, align 1 on Machine 2 */"
  expect notes(tab) == ["The page replaced the type of “a”, so check it."]
}

test "a busy field that always straddles is moved, though that saves no bytes" {
  set_time_limit(120s)
  tab = open_tab("/")
  paste(tab, "struct t \{ u8 a[60]; u8 b[8]; u8 c[60]; };")
  tab.click("Busy: b")
  for side in ["left", "right"] {
    expect tab.has_text(css(".machine-{side}"), "b straddles a line in every record.")
  }

  expect headline(tab) == "Move 1 field for fewer straddles" and offered(tab) == "b a c"
  expect tab.texts(css(".gains p")) == [
    "Heron stays at 128 bytes. Straddles per page: 64 → 0.",
    "Wren stays at 128 bytes. Straddles per page: 32 → 0.",
  ]
}

test "a line-aligned inner struct loses its text until the line size goes back" {
  set_time_limit(120s)
  tab = open_tab("/")
  inner = "struct \{ u64 head; u64 tail; } ____cacheline_aligned;"
  paste(tab, "struct q \{ u32 id; {inner} };")
  expect sizes(tab) == ["128", "64"]

  set_line_size(tab, "Wren", 64)
  expect sizes(tab) == ["128", "64"]
  expect declared(tab).lines()[2]
    == "\thead_type head; /* size 64, align 64 on Heron; size 32, align 32 on Wren */"
  expect notes(tab) == ["The page replaced the type of “head”, so check it."]

  set_line_size(tab, "Wren", 32)
  expect declared(tab) == "struct q \{\n\tu32 id;\n\t{inner}\n};" and notes(tab) == []
}

test "a lock keeps its short patch once the lines are twice as long" {
  set_time_limit(120s)
  tab = open_tab("/")
  paste(tab, """
    struct t \{ u16 a; void *b[2]; u16 c[6]; void *d[16]; u16 e; u32 f; u32 g; u16 h; u32 i[16];
      void *j; u64 k[6]; u8 l; void *m; u32 lock ____cacheline_aligned; u16 n; u64 o; u32 p; };
    """)
  set_line_size(tab, "Heron", 128)
  set_line_size(tab, "Wren", 64)
  expect headline(tab) == "Move 4 fields for a tighter record"
  expect offered(tab) == "b c p d e a f g h l i j m lock n k o"
  tab.click("Use this order")
  expect sizes(tab) == ["320", "256"]
}

test "a billion copies of a record that's larger than a page are added up" {
  set_time_limit(120s)
  tab = open_tab("/")
  paste(tab, "struct t \{ u64 a[9999]; };")
  tab.type("Copies in memory", "1,000,000,000")
  expect sizes(tab) == ["79,992", "79,992"]
  expect tab.texts(css(".footprint"))
    == ["10 pages each, 74.5 TiB for 1,000,000,000", "20 pages each, 74.5 TiB for 1,000,000,000"]
  for side in ["left", "right"] {
    expect tab.has_text(css(".machine-{side}"), "1,928 bytes spare")
  }
}
