import test_tabs { open_tab }
import ./reading { order, sizes }

with test_tabs

test "all that's typed in one box is one step for Undo" {
  tab = open_tab("/")
  tab.type("Count of route", "2")
  tab.type("Count of route", "20")
  tab.type("Size of route on Wren", "1")
  expect sizes(tab) == ["248", "88"]
  tab.click("Undo")
  expect sizes(tab) == ["248", "148"]
  tab.click("Undo")
  expect tab.value("Count of route") == "1" and tab.is_disabled("Undo")
  tab.click("Redo")
  expect tab.value("Count of route") == "20"
}

test "the keys undo and redo a suggestion" {
  tab = open_tab("/")
  before = order(tab)
  tab.click("Use this order")
  tab.press("ctrl+z")
  expect order(tab) == before
  tab.press("ctrl+shift+z")
  expect sizes(tab) == ["80", "64"] and tab.is_disabled("Redo")
}

test "each sample replaces the record, and Undo brings it back" {
  tab = open_tab("/")
  tab.type("Copies in memory", "7")
  (title, expected) = each(
    ("A queue with a lock on its own line", "448 256"),
    ("A frame that the machines disagree on", "48 36"),
    ("An empty record", ""),
  )
  tab.click("Start from")
  tab.click(title)
  tab.click("Open it")
  expect sizes(tab).join(" ") == expected and tab.value("Copies in memory") == "1000000"
  tab.click("Undo")
  expect sizes(tab) == ["96", "72"] and tab.value("Copies in memory") == "7"
}

test "a look at a sample, and a reload, don't cost someone their record" {
  tab = open_tab("/")
  tab.type("Record", "mine")
  tab.click("Start from")
  tab.click("An empty record")
  tab.reload()
  expect tab.value("Record") == "mine"
}

test "the question about a sample can be declined from the keyboard" {
  tab = open_tab("/")
  tab.type("Record", "mine")
  tab.press_in("Start from", "enter")
  tab.press("enter")
  expect tab.is_focused("Keep mine")
  tab.press(each("enter", "escape"))
  expect tab.value("Record") == "mine" and tab.is_focused("Start from")
}
