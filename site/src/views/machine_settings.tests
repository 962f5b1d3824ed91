import test_tabs { css, open_tab }

test "one machine's name, lines and pages change, and the other's don't" with test_tabs {
  tab = open_tab("/")
  tab.click("Change Wren")
  tab.type("Machine's name", "Stork")
  tab.type("Cache line", "128 bytes")
  tab.type("Memory page", "64 KiB")
  tab.press("escape")
  expect tab.texts(css(".machines h2")) == ["Heron", "Stork"]
  expect tab.texts(css(".line-name")) == ["line 0", "line 1", "line 0"]
  expect tab.texts(css(".footprint b")) == ["85", "91.9 MiB", "910", "68.7 MiB"]
  expect tab.texts(css(".tiles small")) == ["and 654 more"]
  expect tab.value("Size of route on Stork") == "4"
}
