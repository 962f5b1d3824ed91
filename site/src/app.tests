import test_tabs { css, open_tab }

with test_tabs

test "the first screen adds up the sample on both machines" {
  tab = open_tab("/")
  expect tab.texts(css(".machine-left .figures dd")) == ["77", "19", "96"]
  expect tab.texts(css(".machine-right .figures dd")) == ["61", "11", "72"]

  // That's 11,765 pages of 8 KiB, and 17,858 of 4 KiB.
  expect tab.texts(css(".footprint"))
    == ["85 per page, 91.9 MiB for 1,000,000", "56 per page, 69.8 MiB for 1,000,000"]
}

test "the page fits a phone, where a bar keeps both sizes in sight" {
  tab = open_tab("/")
  tab.resize(360, 740)
  expect not tab.overflows_horizontally(css("html"))
  tab.click("Remove state")
  expect tab.texts(css(".summary-bar p")) == ["Heron 96 B, 20 wasted", "Wren 68 B, 8 wasted"]
}
