import test_tabs { css, open_tab }

with test_tabs

test "each page shows its records, and those in which a busy field straddles" {
  tab = open_tab("/")
  expect tab.texts(css(".page-map h3"))
    == ["A page: 85 records, 32 bytes spare", "A page: 56 records, 64 bytes spare"]
  expect (tab.count(css(".machine-left .tile")), tab.count(css(".machine-left .tile.split")))
    == (85, 43)

  // On Wren, address starts 4, 12, 20 or 28 bytes into a line, and is 16 long.
  expect tab.texts(css(".straddlers li")) == [
    "address straddles a line in 43 of 85 records.",
    "address straddles a line in 28 of 56 records.",
  ]
  expect [1, 2, 3, 4].map(n => tab.count(css(".machine-right .split:nth-child({n})")))
    == [0, 0, 1, 1]
}

test "a later record is mapped where it lies in the page" {
  tab = open_tab("/")
  tab.type("Record to map on Wren", "2")
  expect tab.texts(css(".picker span")) == ["Record 0, at byte 0", "Record 2, at byte 144"]
  expect tab.texts(css(".machine-right .line-name")) == ["line 4", "line 5", "line 6"]
  expect tab.count(css(".machine-right .piece.straddling")) == 3
  tab.click(css(".machine-left .tile:nth-child(2)"))
  expect tab.count(css(".machine-left .piece.straddling")) == 0
}

test "the map falls back to the last record when fewer fit" {
  tab = open_tab("/")
  tab.type("Record to map on Wren", "55")
  tab.type("Count of address", "400")
  expect tab.texts(css(".machine-right .picker span")) == ["Record 1, at byte 1,656"]
  expect tab.texts(css(".machine-right .straddlers li"))
    == ["address is longer than a line, so it always straddles."]
}

test "a page with no straddles says so" {
  tab = open_tab("/")
  tab.click("Busy: address")
  expect tab.texts(css(".machine-left .straddlers li"))
    == ["No busy field straddles a line in any record."]
  expect tab.count(css(".tile.split")) == 0
}

test "a field that's exactly a line long is safe where it starts one" {
  tab = open_tab("/")
  tab.type("Count of address", "8")
  tab.type("Count of route", "2")

  // Wren has 44 records of 72 + 16 + 4 bytes, and address starts a line in records 1, 9, … 41.
  expect tab.texts(css(".machine-right .straddlers li"))
    .has("address straddles a line in 38 of 44 records.")
}
