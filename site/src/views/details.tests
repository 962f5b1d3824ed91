import test_tabs { css, open_tab, role }
import ../c/cases { peer, ring, session }
import ./pasting { answer, answer_peer, answered, asked, paste, show }
import ./reading { declared, order, sizes }

with test_tabs

test "the table has each field's offset, bytes and padding on both machines" {
  tab = open_tab("/")
  columns = List.filled_by(7, n => tab.texts(css(".offsets tbody td:nth-child({n + 1})")).join(" "))
  expect columns == [
    "links refs state last_seen ports owner flags address ttl sent window route",
    "0 16 20 24 32 40 48 52 68 72 80 88",
    "16 4 1 8 4 8 1 16 1 8 2 8",
    "0 0 3 0 4 0 3 0 3 0 6 0",
    "0 8 12 16 24 28 32 36 52 56 64 68",
    "8 4 1 8 4 4 1 16 1 8 2 4",
    "0 0 3 0 0 0 3 0 3 0 2 0",
  ]
}

test "a machine's text can be copied" {
  tab = open_tab("/")
  tab.click("Text for a commit message")
  tab.click(css(".reports > :last-child button"))
  text = tab.copied() else panic("nothing was copied")
  expect text.starts_with("connection on Wren\n") and text.ends_with("72 bytes, with 11 of padding")
  expect text.contains("    36     16  address (straddles in 28 of 56)\n")
}

test "the last field's padding is the tail" {
  tab = open_tab("/")
  tab.click("Remove route")
  expect tab.texts(css(".offsets tbody tr:last-child td"))
    == ["window", "80", "2", "6", "64", "2", "2"]
}

test "the table follows a preview" {
  tab = open_tab("/")
  tab.click("Preview")
  expect tab.texts(css(".offsets .tinted")) == tab.texts(css(".order li"))
}

fn lines_in(text: Str, numbers: [Int]) -> Text { numbers.map(n => text.lines()[n - 1]).join("\n") }

test "the Declaration is the pasted text, and follows a preview with its comments" {
  set_time_limit(3m)
  tab = open_tab("/")
  paste(tab, session)
  expect declared(tab) == session
  tab.click("Fixed: next")
  expect tab.is_visible("Move 2 fields for a tighter record")
  tab.click("Preview")
  previewed = declared(tab)
  expect previewed == lines_in(session, [1, 2, 3, 6, 9, 4, 5, 7, 8, 10])
  paste(tab, previewed)
  tab.click("Open it")
  expect order(tab) == "next open port tag expires bytes close" and sizes(tab) == ["40", "28"]
}

test "the text and the answers travel in a link" {
  set_time_limit(3m)
  tab = open_tab("/")
  paste(tab, peer)
  answer_peer(tab)
  tab.click(show)
  expected = peer.replace("all, *cursor;", "all;\n\tstruct list_head *cursor;")
  expect declared(tab) == expected
  tab.click("Copy link")
  link = tab.copied() else panic("nothing was copied")
  friend = open_tab("/#{link.cut('#').1 else panic("no fragment")}", browser: "friend")
  expect declared(friend) == expected
  paste(friend, expected)
  expect asked(friend).size == 3 and friend.value("Length ETH_ALEN") == "6"
  expect answered(friend, "spinlock_t") == "4 4 4 4"
  expect answered(friend, "struct list_head") == "16 8 8 4"
  friend.click(show)
  expect not friend.is_visible(show) and sizes(friend) == ["72", "44"]
}

test "a union's lines are dragged together" {
  set_time_limit(3m)
  tab = open_tab("/")
  paste(tab, ring)
  tab.drag(css(".fields li:nth-of-type(2) > button"), css(".fields li:nth-of-type(5) > button"))
  expect declared(tab) == lines_in(ring, [1, 2, 7, 8, 9, 3, 4, 5, 6, 10])
}

test "fields that no button fits get types of their own, which paste back" {
  set_time_limit(3m)
  tab = open_tab("/")
  tab.click("Start from")
  tab.click("A frame that the machines disagree on")
  text = declared(tab)
  expect text == """
    struct sensor_frame \{
    \tu16 tag;
    \treading_type reading; /* size 10, align 16 on Heron; size 10, align 4 on Wren */
    \tunit_type unit; /* size 1, align 1 on Heron; size 4, align 4 on Wren */
    \tu64 stamp;
    \tgain_type gain; /* size 4, align 4 on Heron; size 2, align 2 on Wren */
    \tcrc_type crc; /* size 2, align 2 on Heron; size 4, align 4 on Wren */
    };
    """
  paste(tab, text)
  expect asked(tab) == ["reading_type", "unit_type", "gain_type", "crc_type"]
  expect asked(tab).map(name => answered(tab, name))
    == ["10 16 10 4", "1 1 4 4", "4 4 2 2", "2 2 4 4"]

  // What was filled in for a paste that she gave up isn't used once the record has changed.
  tab.click("Cancel")
  tab.type("Size of crc on Wren", "8")
  paste(tab, declared(tab))
  expect answered(tab, "crc_type") == "2 2 8 4"
  answer(tab, "crc_type", "2 2 4 4")
  tab.click(show)
  tab.click("Open it")
  expect sizes(tab) == ["48", "36"]
}

test "edits change only their own lines, and outlast a reload" {
  set_time_limit(3m)
  tab = open_tab("/")
  paste(tab, session)
  tab.type("Name of close", "shut")
  tab.type("Count of tag", "5")
  answer(tab, "open", "4 4 4 4")
  tab.type("Name of the new field", "mtu")
  tab.click("Add at the end")
  tab.reload()
  expect declared(tab)
    == session
      .replace("bool open", "u32 open")
      .replace("(*close)", "(*shut)")
      .replace("tag[3];", "tag[5];\n\tu16 mtu;")
  expect sizes(tab) == ["56", "36"]

  tab.type("Name of mtu", "max size")
  tab.click(role(:tab, "Declaration"))
  expect tab.texts(css(".declaration"))
    == ["Rename the field “max size”, since that isn't a legal name in C."]
}

test "a struct can be pasted, answered and copied on a phone" {
  set_time_limit(3m)
  tab = open_tab("/")
  tab.resize(360, 640)
  paste(tab, peer.replace("lock;", "lock; /* {"a long comment ".repeat(9)}*/"))
  box = tab.bounding_box(css("dialog.paste"))
  expect box.x >= 0.0 and box.x + box.width <= 360.0 and box.y + box.height <= 640.0
  expect not tab.overflows_horizontally(css("dialog.paste"))
  answer_peer(tab)
  tab.click(show)
  expect declared(tab).contains("a long comment")
  tab.click(role(:tab, "Declaration"))
  expect not tab.overflows_horizontally(css("html"))
  expect not tab.overflows_horizontally(css("[role=tablist]"))
}
