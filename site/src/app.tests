import test_tabs { css, open_tab, role }
import ./rules/field { Field }
import ./rules/helpers { plain }
import ./rules/record { Record }
import ./rules/samples { Sample }
import ./views/opening { open_with }

with test_tabs

test "the first screen adds up the sample on both machines" {
  tab = open_tab("/")
  expect tab.texts(css(".machine-left .figures dd")) == ["77", "19", "96"]
  expect tab.texts(css(".machine-right .figures dd")) == ["61", "11", "72"]

  // That's 11,765 pages of 8 KiB, and 17,858 of 4 KiB.
  expect tab.texts(css(".footprint"))
    == ["85 per page, 91.9 MiB for 1,000,000", "56 per page, 69.8 MiB for 1,000,000"]
}

test "the page fits a phone, where a bar keeps both sizes in sight" {
  tab = open_tab("/")
  tab.resize(360, 740)
  expect not tab.overflows_horizontally(css("html"))
  tab.click("Remove state")
  expect tab.texts(css(".summary-bar p")) == ["Heron 96 B, 20 wasted", "Wren 68 B, 8 wasted"]

  // Heron's strip starts with links, refs, a hole and last_seen.
  for (child, bytes) in [(2, 16), (4, 4), (5, 4), (6, 8)] {
    span = css(".summary-bar > :first-child .strip > :nth-child({child})")
    expect tab.attribute(span, "style")?.contains("flex-grow: {bytes};") == true
  }
}

test "the largest record adds up, and takes no more fields" {
  set_time_limit(120s)
  fields =
    List.filled_by(64, id => Field { ..plain("f{id}", 9999, 4096, count: 9999, is_busy: true), id })
  tab = open_with(Record { ..Sample.blank.record(), fields, copies: 1_000_000_000 })

  // Each field is 99,980,001 bytes, which rounds up to 24,410 times 4,096.
  expect tab.texts(css(".machine-right .figures dd"))
    == ["6,398,720,064", "214,976", "6,398,935,040"]
  expect tab.texts(css(".machine-right .footprint b")) == ["1,562,240", "5.6 EiB"]
  expect tab.count(css(".offsets .tinted")) == 64
  expect tab.is_visible("This page holds 64 fields. Remove one to add another.")
  tab.click("Remove f7")
  tab.click("Add at the end")
  expect tab.count(css(".fields li")) == 64
}

test "random use never breaks the page" {
  set_time_limit(5m)
  tab = open_tab("/")
  tab.run_random_steps(120)
}

test "every box and toggle is as it was after a reload" {
  set_time_limit(120s)
  tab = open_tab("/")
  for field in ["route", "the new field"] {
    tab.type("Count of {field}", "3")
    for (machine, number) in [("Heron", "16"), ("Wren", "32")] {
      tab.type("Size of {field} on {machine}", number)
      tab.type("Alignment of {field} on {machine}", number)
    }

    tab.click("Busy: {field}")
    tab.type("Name of {field}", "mine")
  }

  tab.type("Record", "mine")
  tab.type("Copies in memory", "7")
  tab.click(each("Fixed: ports", "pointer"))
  tab.click(css("h1"))
  before = tab.screen()
  tab.reload()
  expect tab.screen() == before.replace("[Undo]", "[Undo, disabled]")
}

test "a phone's bar doesn't pass off a preview's sizes as the record's" {
  tab = open_tab("/")
  tab.resize(360, 740)
  tab.click("Preview")
  expect tab.texts(css(".summary-bar p")) == ["Heron 80 B, 3 wasted", "Wren 64 B, 3 wasted"]
  expect tab.has_text(css(".summary-bar"), "In the suggested order")
}

test "every part of the page that a preview changes says so, until the preview ends" {
  tab = open_tab("/")
  tab.resize(360, 740)
  tab.click(role(:tab, each("Offsets", "Text for a commit message", "Declaration")))
  parts = css(".panel, main > aside")
  before = tab.texts(parts)
  tab.click("Preview")
  for i, text in tab.texts(parts) {
    expect text.contains("In the suggested order") == (text != before[i])
  }

  tab.click("Preview")
  expect tab.texts(parts) == before
}
