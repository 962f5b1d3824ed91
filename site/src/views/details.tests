import test_tabs { css, open_tab }

with test_tabs

test "the table has each field's offset, bytes and padding on both machines" {
  tab = open_tab("/")
  columns = List.filled_by(7, n => tab.texts(css(".offsets tbody td:nth-child({n + 1})")).join(" "))
  expect columns == [
    "links refs state last_seen ports owner flags address ttl sent window route",
    "0 16 20 24 32 40 48 52 68 72 80 88",
    "16 4 1 8 4 8 1 16 1 8 2 8",
    "0 0 3 0 4 0 3 0 3 0 6 0",
    "0 8 12 16 24 28 32 36 52 56 64 68",
    "8 4 1 8 4 4 1 16 1 8 2 4",
    "0 0 3 0 0 0 3 0 3 0 2 0",
  ]
}

test "a machine's text can be copied" {
  tab = open_tab("/")
  tab.click("Text for a commit message")
  tab.click(css(".reports > :last-child button"))
  text = tab.copied() else panic("nothing was copied")
  expect text.starts_with("connection on Wren\n") and text.ends_with("72 bytes, with 11 of padding")
  expect text.contains("    36     16  address (straddles in 28 of 56)\n")
}

test "the last field's padding is the tail" {
  tab = open_tab("/")
  tab.click("Remove route")
  expect tab.texts(css(".offsets tbody tr:last-child td"))
    == ["window", "80", "2", "6", "64", "2", "2"]
}

test "the table follows a preview" {
  tab = open_tab("/")
  tab.click("Preview")
  expect tab.texts(css(".offsets .tinted")) == tab.texts(css(".order li"))
}
