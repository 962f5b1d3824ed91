import test_tabs { css, open_tab }
import ../rules/helpers { made_worse, record_of, usual }
import ../rules/samples { Sample }
import ./opening { open_with }
import ./reading { order, sizes }

with test_tabs

test "a field that fits a hole is free there" {
  tab = open_tab("/")

  // At the end, Heron would go from 11,765 pages to 12,821, and Wren from 17,858 to 18,868.
  // Wren has 28 straddles now, and would have 20 of address, 7 of last_seen and 7 of sent.
  expect tab.texts(css(".place button")) == ["Add at the end", "Add after window"]
  expect tab.texts(css(".place p")) == [
    "Heron +8 bytes, +8.3 MiB",
    "Wren +4 bytes, +3.9 MiB Straddling more often: last_seen (7 of 53), sent (7 of 53)",
    "Heron free: it uses padding",
    "Wren free: it uses padding",
  ]
  tab.type("Name of the new field", "mark")
  tab.click("Add after window")
  expect order(tab).ends_with("window mark route") and sizes(tab) == ["96", "72"]
  expect tab.value("Name of the new field") == ""
}

test "a field can go at the end instead, at the price shown" {
  tab = open_tab("/")
  tab.click("Add at the end")
  expect sizes(tab) == ["104", "76"]
  tab.click("Add at the end")
  expect order(tab).ends_with("route field_12 field_13")
}

test "a usual size fills in both machines, and the new row has all that was entered" {
  tab = open_tab("/")
  tab.click("pointer")
  tab.type("Name of the new field", "peer")
  tab.type("Count of the new field", "3")
  tab.click("Busy: the new field")
  tab.click("Add at the end")
  expect sizes(tab) == ["120", "84"]
  expect tab.attribute("Busy: peer", "aria-pressed") == "true"
}

test "a field with a bad size isn't added" {
  tab = open_tab("/")
  tab.type("Size of the new field on Wren", each("0", "", "10000"))
  tab.click("Add at the end")
  expect tab.count(css(".fields li")) == 12
}

test "fields that are typed in with Enter keep their order, holes and all" {
  tab = open_tab("/")
  tab.click("Start from")
  tab.click("An empty record")
  for (name, kind) in [("a", "u8"), ("b", "u64"), ("c", "u8")] {
    tab.click(kind)
    tab.type("Name of the new field", name)
    tab.press("enter")
  }

  expect order(tab) == "a b c" and sizes(tab) == ["24", "16"]
}

test "a place that makes busy fields straddle says so" {
  tab = open_tab("/")
  tab.click("Use this order")

  // With 88 bytes to a record, address straddles in one of every eight, of the page's 93.
  expect tab.texts(css(".place p"))[0]
    == "Heron +8 bytes, +7.4 MiB Straddling more often: address (12 of 93)"
}

test "a field that's being tried out is still there after a reload" {
  tab = open_tab("/")
  tab.type("Name of the new field", "mark")
  tab.reload()
  expect tab.value("Name of the new field") == "mark"
}

test "a large field's straddles aren't hidden because fewer records fit in a page" {
  tab = open_tab("/")
  tab.click("pointer")
  tab.type("Count of the new field", "13")

  // Wren would go from 28 straddles in 56 records to 20 in 33, with 4 each of last_seen and sent.
  expect tab.count(css(".place:first-child p:last-child .danger")) == 1
}

test "each place names just the busy fields that it makes likelier to straddle" {
  set_time_limit(120s)
  record = Sample.connection.record()
  tab = open_tab("/")
  tab.type("Name of the new field", "mark")
  tab.click("Busy: the new field")
  for kind in Kind.all {
    for count in [1, 3, 5, 13, 2000] {
      tab.click(kind.name)
      tab.type("Count of the new field", "{count}")
      field = Field { id: 12, name: "mark", shapes: kind.shapes(), count, is_busy: true }
      for (place, position) in [("first", 12), ("last", best_position(record, field))] {
        grown = with_field(record.fields, field, position)
        for side in Side.all {
          said = tab.texts(css(".place:{place}-child p"))[Int(side)]
          expect grown.map(it => it.name).filter(name => said.contains(name))
            == made_worse(record.fields, grown, side, record.machines.at(side))
        }
      }
    }
  }
}

test "a field that takes no more memory says why" {
  fields = [usual("a", :u8), usual("b", :u64, count: 100), usual("c", :u8)]
  tab = open_with(record_of(fields))
  tab.click("u64")
  expect tab.texts(css(".place:first-child p"))
    == ["Heron +8 bytes, +86.8 MiB", "Wren +8 bytes, +0 B (still 5 per page)"]
}
