import test_tabs { css, open_tab }

with test_tabs

test "the byte maps show each field and hole in order" {
  tab = open_tab("/")
  expect tab.texts(css(".machine-left .piece")).join(" ")
    == "links refs state 3 last_seen ports 4 owner flags 3 address address address ttl 3 sent window 6 route"
  expect tab.texts(css(".machine-right .piece")).join(" ")
    == "links refs state 3 last_seen ports owner flags 3 address address address ttl 3 sent window 2 route"
  expect tab.texts(css(".machine-left .address")).join(" ") == "0 16 24 32 40 48 56 64 72 80 88"
  expect tab.texts(css(".machine-right .line-name")) == ["line 0", "line 1", "line 2"]
}

test "a busy field is marked only on the machine where it straddles" {
  tab = open_tab("/")
  expect tab.texts(css(".machine-left .piece.straddling")) == ["address", "address", "address"]
  expect tab.count(css(".machine-right .piece.straddling")) == 0
}
