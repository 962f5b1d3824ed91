import codec
import json
import test_tabs { TabStorageArea, open_blank_tab, open_tab }
import ./views/opening { open_with, store }
import ./views/reading { sizes }

with test_tabs

test "the record is still there after a reload" {
  tab = open_tab("/")
  tab.click("Use this order")
  tab.reload()
  expect sizes(tab) == ["80", "64"]
}

test "two tabs keep each other's changes" {
  (first, second) = (open_tab("/"), open_tab("/"))
  first.type("Count of route", "2")
  second.type("Size of route on Wren", "8")
  expect sizes(first) == ["104", "84"] and first.is_disabled("Undo")
  first.type("Count of route", "3")
  expect sizes(second) == ["112", "92"]
}

test "a saved record that breaks a rule gives way to the sample" {
  (good, bad) =
    each((`"fixed":1`, `"fixed":99`), (`"id":1`, `"id":0`), (`"alignment":8`, `"alignment":3`))
  tab = open_with(Sample.packet_queue.record())
  expect sizes(tab) == ["448", "256"]
  tab.store(:unsent, "record", json.encode(Sample.packet_queue.record()).replace(good, bad))
  tab.reload()
  expect sizes(tab) == ["96", "72"]
}

test "the page still works when nothing can be saved" {
  tab = open_tab("/")
  tab.set_storage_full(true)
  tab.click("Use this order")
  expect sizes(tab) == ["80", "64"]
}

test "whatever was edited, no other record takes its place before a yes" {
  set_time_limit(120s)
  tab = open_tab("/")
  match each(0..4) {
    0 => tab.type("Copies in memory", "7")
    1 => tab.click("Busy: ttl")
    2 => tab.click("Use this order")
    else => store(tab, Record { ..Sample.blank.record(), name: "mine" })
  }

  work = tab.stored(:unsent, "record") else panic("nothing was saved")
  way = each("menu", "link", "link in a new tab")
  for other in Sample.all {
    link = "/#{codec.base64_url(json.encode(other.record()))}"
    asking = if way == "link in a new tab" { open_tab(link) } else { tab }
    if way == "link" { tab.visit(link) }
    if way == "menu" {
      tab.click("Start from")
      tab.click(other.title)
    }

    expect tab.stored(:unsent, "record") == work
    asking.click("Keep mine")
    expect tab.stored(:unsent, "record") == work
  }
}

// A test can't kill its browser, so this looks in the one area that's promised to outlast that.
test "an edit is saved where a crash of the browser can't take it" {
  tab = open_tab("/")
  tab.type("Record", "mine")
  expect tab.stored(:unsent, "record")?.contains("mine") == true
}

test "a record that an earlier version of the page saved is carried on" {
  tab = open_blank_tab()
  tab.store(:local, "record", json.encode(Sample.packet_queue.record()))
  tab.visit("/")
  expect sizes(tab) == ["448", "256"]
  tab.type("Record", "mine")
  tab.reload()
  expect sizes(tab) == ["448", "256"] and tab.value("Record") == "mine"
}

const unreadable = "The record that was saved in this browser couldn't be read"

test "a saved record that was cut short isn't dropped in silence" {
  tab = open_tab("/")
  tab.store(:unsent, "record", json.encode(Sample.packet_queue.record()).first_bytes(300))
  tab.reload()
  expect tab.screen().contains(unreadable)
}

test "wherever a saved record is damaged, it's shown, or else the page says so and keeps it" {
  set_time_limit(120s)
  whole = json.encode(Record { ..Sample.blank.record(), name: "mine" })
  at = each(0, 3, 10, whole.size / 2, whole.size - 2, whole.size - 1)
  damaged = (whole.bytes[..at] + whole.bytes[at + 1..]).utf8_lossy()
  area = each(TabStorageArea.unsent, TabStorageArea.local)
  tab = open_tab("/")
  tab.store(area, "record", damaged)
  tab.reload()

  // A link mustn't take what stands in for the record as an untouched sample.
  tab.visit("/#{codec.base64_url(json.encode(Sample.blank.record()))}")
  expect tab.is_visible("Keep mine")
  tab.click("Keep mine")
  if json.try_decode<Record>(damaged) is some(read_back) {
    expect tab.value("Record") == read_back.name and not tab.screen().contains(unreadable)
  } else {
    expect tab.screen().contains(unreadable)
    tab.click("Busy: ttl")
    expect tab.stored(area, if area == :local { "record" } else { "record.unread" }) == damaged
    expect not tab.screen().contains(unreadable)
  }
}
