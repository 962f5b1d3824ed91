// The "Busy fields first" box, in the suggested order's panel.
import test_tabs { BrowserTab, css, open_tab, role }
import ../rules/field { Field }
import ../rules/helpers { plain, record_of }
import ../rules/record { Record }
import ../rules/samples { Sample }
import ./opening { open_with }
import ./pasting { paste }
import ./reading { declared, headline, offered, offsets, order, sizes }

with test_tabs

const box = "Busy fields first"

fn reason(tab: BrowserTab) -> Text { tab.texts(css(".advice p.muted")).join("") }

fn mark_busy(tab: BrowserTab, names: Str) {
  for name in names.words() { tab.click("Busy: {name}") }
}

test "ticking the box moves no field, and is one step for Undo" {
  tab = open_tab("/")
  before = order(tab)
  expect not tab.is_checked(box)
  tab.click(box)
  expect sizes(tab) == ["96", "72"] and order(tab) == before
  expect headline(tab).ends_with(" fields to put the busy ones first")
  names = tab.texts(css(".order li"))
  expect names[..2] == ["links", "refs"]
  expect names[2..5].sorted() == ["address", "last_seen", "sent"]
  gains = tab.texts(css(".gains p"))
  expect gains[0].starts_with("Heron 96 → 88 bytes") and gains[1].starts_with("Wren 72 → 64 bytes")

  tab.click("Undo")
  expect not tab.is_checked(box) and tab.is_disabled("Undo")
  expect headline(tab) == "Move 3 fields for a tighter record"
  tab.click("Preview")
  expect sizes(tab) == ["80", "64"]
}

test "clearing the box is a step of its own, and the keys for Undo work from the box" {
  tab = open_tab("/")
  tab.click(box)
  tab.click(box)
  expect not tab.is_checked(box) and tab.is_focused(box)
  tab.press("ctrl+z")
  expect tab.is_checked(box)
  tab.press("ctrl+z")
  expect not tab.is_checked(box) and tab.is_disabled("Undo")
}

const entry = "struct entry \{ u16 port; u64 id; u8 state; void *owner; u32 uid; u64 hits; };"

test "the offer follows the flames, and the preview and the tabs follow the offer" {
  set_time_limit(120s)
  tab = open_tab("/")
  paste(tab, entry)
  tab.click(box)
  expect headline(tab) == "Move 2 fields for a tighter record"
  new_field = tab.texts(css(".new-field"))
  tab.click(box)
  expect tab.texts(css(".new-field")) == new_field
  tab.click(box)
  mark_busy(tab, "state hits")
  expect headline(tab) == "Move 3 fields to put the busy ones first"
  expect offered(tab) == "hits state port uid id owner"
  gains = tab.texts(css(".gains p"))
  expect gains[0].starts_with("Heron 48 → 32 bytes") and gains[1].starts_with("Wren 32 → 28 bytes")
  expect gains[1].contains("Straddles per page: 0 → 19.")

  tab.click("Preview")
  expect offsets(tab) == ["0 8 10 12 16 24", "0 8 10 12 16 24"]
  expect declared(tab).words().list().filter(word => word.ends_with(";")).join(" ")
    == "hits; state; port; uid; id; *owner; };"
  tab.click(role(:tab, "Text for a commit message"))
  expect tab.texts(css(".reports"))[0].contains("0 8 hits 8 1 state 9 1 (hole) 10 2 port")
  tab.click("Use this order")
  expect order(tab) == "hits state port uid id owner" and tab.is_checked(box)
}

test "the busy fields are offered their place even where that saves no bytes" {
  set_time_limit(120s)
  tab = open_tab("/")
  paste(tab, "struct cache \{ void *next; char name[64]; u64 hits; void *owner; u64 misses; };")
  tab.click("Fixed: next")
  mark_busy(tab, "hits misses")
  expect headline(tab) == "Move 1 field for fewer straddles"
  tab.click(box)
  expect headline(tab) == "Move 2 fields to put the busy ones first"
  expect offered(tab).starts_with("next hits misses ")
  gains = tab.texts(css(".gains p"))
  expect gains[0].starts_with("Heron stays at 96 bytes.")
  expect gains[1].starts_with("Wren stays at 88 bytes.")
}

test "the tick outlasts a paste, and busy fields that are first stay so in a tighter order" {
  set_time_limit(120s)
  tab = open_tab("/")
  tab.click(box)
  paste(tab, "struct slot \{ u8 state; u64 hits; u32 refs; u64 id; u16 port; };")
  tab.click("Open it")
  expect tab.is_checked(box) and tab.attribute("Busy: refs", "aria-pressed") == "true"
  mark_busy(tab, "state hits")
  expect headline(tab) == "Move 2 fields for a tighter record"
  expect offered(tab) == "hits refs state port id"
  gains = tab.texts(css(".gains p"))
  expect gains[0].starts_with("Heron 40 → 24 bytes") and gains[1].starts_with("Wren 28 → 24 bytes")
}

test "where only a busy field's move would be tighter, the panel doesn't say that no order is" {
  set_time_limit(120s)
  tab = open_tab("/")
  paste(tab, "struct pair \{ u32 id; u64 hits; u32 uid; };")
  tab.click("Fixed: id")
  mark_busy(tab, "hits")
  expect headline(tab) == "Move 1 field for a tighter record"
  expect tab.texts(css(".gains p"))[0].starts_with("Heron 24 → 16 bytes")
  tab.click(box)
  expect headline(tab) == "No order with the busy fields first is tighter"
  expect reason(tab).starts_with("With the pinned fields in place and the busy ones next, no order")
  expect not tab.is_visible("Use this order")
  tab.click(box)
  expect headline(tab) == "Move 1 field for a tighter record"
}

test "where the busy fields could go first only in a larger record, the panel says so" {
  tab = open_tab("/")
  tab.click("Use this order")
  tab.click(box)
  expect headline(tab) == "No order with the busy fields first is as small on both machines"
  expect reason(tab).contains("every such order is larger on at least one machine")
  expect not tab.is_visible("Use this order") and sizes(tab) == ["80", "64"]
}

test "a search that was cut short claims nothing about the orders that it didn't try" {
  set_time_limit(120s)

  // Sixteen locks take a line each, and the fields of 1 to 24 bytes lie in those lines.
  fields = List.filled_by(40, id => {
    (size, alignment) = if id < 24 { (id + 1, 1) } else { (4, 64) }
    Field { ..plain("f{id}", size, alignment), id }
  })

  tab = open_with(record_of(fields))
  tab.click("Use this order")
  tab.click(box)
  expect headline(tab) == "No tighter order with the busy fields first was found"
  expect reason(tab).ends_with("a tighter one may still exist.")

  // These three overflow the first lock's line, and leave the other locks in fifteen more.
  mark_busy(tab, "f21 f22 f23")
  expect headline(tab) == "No order was found that has the busy fields first and is as small"
  expect reason(tab).ends_with("one that's no larger may still exist.")
}

test "the tick outlasts a reload and travels in a link, and a sample has it clear" {
  set_time_limit(120s)
  tab = open_tab("/")
  paste(tab, entry)
  tab.click(box)
  mark_busy(tab, "state hits")
  tab.reload()
  tab.click("Copy link")
  link = tab.copied() else panic("nothing was copied")
  friend = open_tab("/#{link.cut('#').1 else panic("no fragment")}", browser: "friend")
  for each_tab in [tab, friend] {
    expect each_tab.is_checked(box) and offered(each_tab) == "hits state port uid id owner"
    expect headline(each_tab) == "Move 3 fields to put the busy ones first"
  }

  tab.click("Start from")
  tab.click("A queue with a lock on its own line")
  tab.click("Open it")
  expect not tab.is_checked(box) and sizes(tab) == ["448", "256"]
}
