import test_tabs { css, open_tab }
import ./reading { order, sizes }

with test_tabs

test "a size changes one machine, and a count changes both, as they're typed" {
  tab = open_tab("/")
  tab.type("Size of route on Wren", "9")
  expect sizes(tab) == ["96", "80"]
  tab.type("Count of route", "3")
  expect sizes(tab) == ["112", "96"]
}

test "a stricter alignment opens a hole and lengthens the tail" {
  tab = open_tab("/")
  tab.type("Alignment of route on Heron", "32")
  expect tab.texts(css(".machine-left .figures dd")) == ["77", "51", "128"]
  expect sizes(tab)[1] == "72"
}

test "a size that makes no sense isn't taken" {
  tab = open_tab("/")
  tab.type("Size of route on Heron", each("", "0", "-4", "10000", "1.5"))
  expect sizes(tab) == ["96", "72"]
  tab.focus("Record")
  expect tab.value("Size of route on Heron") == "8"
}

test "the number of copies sets the memory" {
  tab = open_tab("/")
  tab.type("Copies in memory", "86")
  expect tab.texts(css(".footprint"))
    == ["85 per page, 16.0 KiB for 86", "56 per page, 8.0 KiB for 86"]
}

test "a record that's larger than a page takes several" {
  tab = open_tab("/")
  tab.type("Count of route", "3000")
  expect sizes(tab) == ["24,088", "12,068"]
  expect tab.texts(css(".footprint"))[0] == "3 pages each, 22.9 GiB for 1,000,000"
}

test "a field is moved by its handle, and Escape calls the move off" {
  tab = open_tab("/")
  before = order(tab)
  for last_key in ["escape", "space"] {
    expect order(tab) == before
    tab.press_in(css(".fields li:nth-of-type(5) > button"), "space")
    tab.press("up")
    tab.press(last_key)
  }

  expect order(tab) == "links refs state ports last_seen owner flags address ttl sent window route"
}

test "pinning a field pins those above it" {
  tab = open_tab("/")
  tab.click("Fixed: ports")
  expect tab.count(css(".pin[aria-pressed=true]")) == 5
  tab.click("Fixed: refs")
  expect tab.count(css(".pin[aria-pressed=true]")) == 1
}

test "a field that isn't busy isn't marked for straddling" {
  tab = open_tab("/")
  tab.click("Busy: address")
  expect tab.count(css(".piece.straddling")) == 0
}

test "a field with no name still has a label" {
  tab = open_tab("/")
  tab.type("Name of links", " ")
  expect tab.texts(css(".machine-left .piece"))[0] == "field_0"
}

test "every field can be removed" {
  tab = open_tab("/")
  for name in order(tab).words() { tab.click("Remove {name}") }
  expect tab.is_visible("This record has no fields yet.")
  expect tab.count(css(".machines .empty")) == 2
}

test "a count that's typed past its limit doesn't leave its first digits behind" {
  tab = open_tab("/")
  tab.type("Count of route", "1234")
  tab.press("5")
  tab.focus("Record")
  expect tab.value("Count of route") == "1" and sizes(tab) == ["96", "72"]
}

test "a field that's dragged down lands where it was dropped" {
  tab = open_tab("/")
  tab.drag(css(".fields li:nth-of-type(2) > button"), css(".fields li:nth-of-type(4) > button"))
  expect order(tab).starts_with("links state last_seen refs ports")
  expect tab.count(css(".pin[aria-pressed=true]")) == 1
}

test "a size of 4k is refused in words, and isn't taken for 4" {
  sentence = "A size is from 1 to 9,999 bytes."
  tab = open_tab("/")

  // Asking about layout moves the test to Chromium, whose number fields drop letters.
  expect not tab.overflows_horizontally(css("html"))
  tab.type("Size of route on Heron", "4k")
  expect tab.is_visible(sentence)
  tab.press("tab")
  expect tab.value("Size of route on Heron") == "8" and not tab.screen().contains(sentence)
  expect sizes(tab) == ["96", "72"]
}

test "a count that's too large is refused in words" {
  sentence = "A count is from 1 to 9,999."
  tab = open_tab("/")
  tab.type("Count of state", "16384")
  expect tab.is_visible(sentence)
  tab.press("tab")
  expect tab.value("Count of state") == "1" and not tab.screen().contains(sentence)
  expect sizes(tab) == ["96", "72"]
}
