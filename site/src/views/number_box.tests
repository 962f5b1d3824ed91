import json
import random
import test_tabs { BrowserTab, css, open_tab }
import ../rules/field { Field }
import ../rules/kind { Kind }
import ../rules/record { Record }
import ../rules/samples { Sample }
import ./reading { sizes }

with test_tabs

const size_limits = "A size is from 1 to 9,999 bytes."
const count_limits = "A count is from 1 to 9,999."
const copies_limits = "There can be from 1 to a billion copies."

table Entry | label: Str                       | most: Int     | limits: Str {
  copies    | "Copies in memory"               | 1_000_000_000 | copies_limits
  count     | "Count of route"                 | 9999          | count_limits
  left      | "Size of route on Heron"         | 9999          | size_limits
  right     | "Size of route on Wren"          | 9999          | size_limits
  new_count | "Count of the new field"         | 9999          | count_limits
  new_left  | "Size of the new field on Heron" | 9999          | size_limits
  new_right | "Size of the new field on Wren"  | 9999          | size_limits
}

// The numbers that the page's figures are for, in the order of Entry's rows.
fn in_use(tab: BrowserTab) -> List<Int> {
  var record = Sample.connection.record()
  if tab.stored(:unsent, "record") is some(text) { record = json.decode<Record>(text) }
  var draft = Field { id: 0, name: "", shapes: Kind.u16.shapes() }
  if tab.stored(:session, "new_field") is some(text) { draft = json.decode<Field>(text) }
  var numbers: List<Int> = [record.copies]
  for field in [record.fields[11], draft] {
    numbers.extend([Int(field.count), field.shapes.left.size, field.shapes.right.size])
  }

  numbers
}

// Digits, with now and then a key that a browser might drop, or read in a way of its own.
fn drawn_entries(seed: Int) -> List<Text> {
  var rng = random.new(seed)
  List.filled_by(12, _ => {
    var text = ""
    for _ in 0..rng.between(1, 5) {
      keys = if rng.chance(0.7) { "0123456789" } else { "kKMex.-*_/" }
      text.push(keys[rng.below(keys.size)])
    }

    text
  })
}

test "what's typed in any number's box is taken as written, or refused in words" {
  set_time_limit(5m)
  entry = each(Entry.all)
  tab = open_tab("/")

  // Asking about layout moves the test to Chromium, whose number fields drop letters.
  expect not tab.overflows_horizontally(css("html"))
  edges: List<Text> = ["{entry.most}", "{entry.most + 1}", "1", "0", "", "-4", "1.5", "1e3", "0x10"]
  for text in edges + drawn_entries(Int(entry)) {
    var expected = in_use(tab)
    written = text.parse_digits(10) else 0
    is_taken = 1 <= written <= entry.most
    if is_taken { expected[Int(entry)] = written }

    tab.type(entry.label, text)
    expect (text, tab.is_visible(entry.limits)) == (text, not is_taken)
    expect tab.value(entry.label) == text and in_use(tab) == expected

    tab.press("tab")
    expect tab.value(entry.label).to_int() == expected[Int(entry)] and in_use(tab) == expected
    expect not tab.screen().contains(entry.limits) and tab.count(css("#notices *")) == 0
  }
}

test "a number may be written as the sentence writes it" {
  tab = open_tab("/")
  tab.type("Size of route on Heron", "9,999")
  tab.type("Copies in memory", "2,000,000")
  expect in_use(tab)[..3] == [2_000_000, 1, 9999]
}

test "neither Enter nor a click adds a field while one of its boxes is refusing" {
  set_time_limit(120s)
  entry = each(Entry.new_count, Entry.new_right)
  tab = open_tab("/")
  expect not tab.overflows_horizontally(css("html"))
  for text in ["4k", "16384", ""] {
    tab.type(entry.label, text)
    tab.press("enter")
    tab.click("Add at the end")
    expect tab.count(css(".fields li")) == 12
    expect tab.is_visible(entry.limits) and tab.is_focused(entry.label)
  }

  tab.type(entry.label, "3")
  tab.click("Add at the end")
  expect tab.value(entry.label.replace("the new field", "field_12")) == "3"
}

test "a click that leaves a refused box still does its own work" {
  tab = open_tab("/")
  expect not tab.overflows_horizontally(css("html"))
  tab.type("Size of the new field on Heron", "4k")
  tab.click("pointer")
  tab.type("Size of route on Heron", "4k")
  tab.click("Add at the end")
  expect sizes(tab) == ["104", "76"] and tab.value("Size of route on Heron") == "8"
  expect not tab.screen().contains(size_limits)
}

test "a refused box goes back to a number that came from Undo, or from another tab" {
  (tab, other) = (open_tab("/"), open_tab("/"))
  tab.type("Count of route", "5")
  tab.click("Undo")
  tab.type("Count of route", "4k")
  expect in_use(tab)[1] == 1
  other.type("Count of route", "3")
  expect tab.value("Count of route") == "3" and not tab.is_visible(count_limits)
  tab.type("Count of route", "4k")
  tab.press("tab")
  expect tab.value("Count of route") == "3" and in_use(tab)[1] == 3
}

test "the arrow keys step a number, as far as its limits" {
  tab = open_tab("/")
  tab.press_in("Count of route", "down")
  expect tab.value("Count of route") == "1"
  tab.press("up")
  expect tab.value("Count of route") == "2" and sizes(tab) == ["104", "76"]
  tab.type("Size of route on Wren", "9999")
  tab.press("up")
  tab.press("down")
  expect in_use(tab)[3] == 9998
}
