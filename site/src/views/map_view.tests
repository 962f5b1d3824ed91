import test_tabs { css, open_tab, wait }
import ../rules/helpers { plain, record_of }
import ./opening { open_with }

with test_tabs

test "the byte maps show each field and hole in order" {
  tab = open_tab("/")
  expect tab.texts(css(".machine-left .piece")).join(" ")
    == "links refs state 3 last_seen ports 4 owner flags 3 address address address ttl 3 sent window 6 route"
  expect tab.texts(css(".machine-right .piece")).join(" ")
    == "links refs state 3 last_seen ports owner flags 3 address address address ttl 3 sent window 2 route"
  expect tab.texts(css(".machine-left .address")).join(" ") == "0 16 24 32 40 48 56 64 72 80 88"
  expect tab.texts(css(".machine-right .line-name")) == ["line 0", "line 1", "line 2"]
}

test "a busy field is marked only on the machine where it straddles" {
  tab = open_tab("/")
  expect tab.texts(css(".machine-left .piece.straddling")) == ["address", "address", "address"]
  expect tab.count(css(".machine-right .piece.straddling")) == 0
}

test "each piece is as wide as its bytes" {
  tab = open_tab("/")
  row = ".machine-left .cache-line:nth-of-type(2) .byte-row:nth-of-type(2)"
  for i, bytes in [4, 1, 3] {
    style = tab.attribute(css("{row} > :nth-child({i + 2})"), "style") else panic("no style")
    expect style.contains("--span: {bytes};")
  }
}

test "pointing at a field lights it up in the editor and on both machines" {
  tab = open_tab("/")
  tab.hover("Name of owner")
  expect tab.texts(css(".piece.lit")) == ["owner", "owner"]
  tab.hover(css(".machine-right .piece", text: "sent"))
  expect tab.value(css(".field-row.lit .name")) == "sent"
  wait(1s)
  expect tab.is_visible("sent: 8 bytes at offset 56")
  tab.hover(css("h1"))
  expect tab.count(css(".lit")) == 0
}

test "a record that starts mid-row is drawn after its neighbor, with a long field folded" {
  fields = [plain("a", 1, 1), plain("b", 4, 4, count: 49), plain("c", 1, 1)]
  tab = open_with(record_of(fields))
  tab.type("Record to map on Wren", "1")

  // The second record runs from 204 to 408, and its b from 208 to 404, in lines of 32 bytes.
  expect tab.texts(css(".machine-right .line-name")) == ["line 6", "lines 7–11", "line 12"]
  expect tab.texts(css(".machine-right .address")) == ["200", "208", "224", "384", "400"]
  expect tab.texts(css(".machine-right .piece"))
    == ["a", "3", "b", "b ⋮ 160 bytes", "b", "b", "c", "3"]
  expect tab.attribute(css(".machine-right .address + .neighbor"), "style")?.contains("--span: 4;")
    == true
  expect tab.attribute(css(".machine-right .cache-line:last-child .padding"), "data-tip")
      ?.starts_with("Tail")
    == true
}
