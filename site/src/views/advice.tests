import test_tabs { css, open_tab }
import ../rules/helpers { Sketch, fields_of, made_worse, plain, record_of, usual }
import ../rules/kind { Kind }
import ../rules/samples { Sample }
import ../rules/suggestion { suggest }
import ./opening { open_with, store }
import ./reading { order, sizes }

with test_tabs

test "the suggestion does what it says" {
  tab = open_tab("/")

  // Heron goes from 11,765 pages to 9,804, and Wren from 17,858 to 15,625.
  expect tab.texts(css(".gains p")) == [
    "Heron 96 → 80 bytes, which frees 15.3 MiB. Straddles per page: 43 → 0.",
    "Wren 72 → 64 bytes, which frees 8.7 MiB. Straddles per page: 28 → 0.",
  ]
  expect tab.is_visible("Move {tab.count(css(".order .tinted"))} fields for a tighter record")
  offered = tab.texts(css(".order li")).join(" ")
  tab.click("Use this order")
  expect order(tab) == offered and offered.starts_with("links refs ")
  expect sizes(tab) == ["80", "64"] and tab.count(css(".tile.split")) == 0
  expect tab.is_visible("No order is tighter") and not tab.is_visible("Use this order")
}

test "a preview changes the maps but not the record, and ends at the next edit" {
  tab = open_tab("/")
  before = order(tab)
  tab.click("Preview")
  expect sizes(tab) == ["80", "64"] and order(tab) == before
  expect tab.count(css(".machines .badge")) == 2
  tab.click("Remove window")
  expect sizes(tab) == ["88", "68"] and tab.count(css(".machines .badge")) == 0
}

test "pinned fields stay, even where moving them would save more" {
  tab = open_tab("/")
  tab.click("Fixed: owner")
  tab.click("Use this order")
  expect order(tab).starts_with("links refs state last_seen ports owner ")
  expect sizes(tab) == ["88", "64"]
}

test "with every field pinned, the page says why it has nothing to offer" {
  tab = open_tab("/")
  tab.click("Fixed: route")
  expect tab.is_visible("It takes two fields that aren't pinned to make another order.")
}

test "a record with no padding can still be offered fewer straddles" {
  fields = [plain("a", 56, 8), plain("b", 16, 8, is_busy: true), plain("c", 56, 8)]
  tab = open_with(record_of(fields, fixed: 1))
  expect tab.is_visible("Move 1 field for fewer straddles")
  expect tab.texts(css(".gains p"))[1] == "Wren stays at 128 bytes. Straddles per page: 32 → 0."
}

test "a search that was cut short doesn't say that no order is tighter" {
  record = Sample.connection.record()
  unsure = Suggestion { fields: record.fields, is_smallest: false }
  expect headline(record, unsure, 0) == "No tighter order was found"
  expect why_no_offer(record, unsure).ends_with("a tighter one may still exist.")
}

test "a long record is tightened, and its offer says that the search was cut short" {
  set_time_limit(120s)
  caveat = "There are too many orders to try them all, so a tighter one may still exist."
  tab = open_tab("/")
  expect not tab.is_visible(caveat)

  // Fields of 1 to 24 bytes take 5 lines, and 16 locks take one each. Those 16 could hold them all.
  fields = List.filled_by(40, id => {
    (size, alignment) = if id < 24 { (id + 1, 1) } else { (4, 64) }
    Field { ..plain("f{id}", size, alignment), id }
  })

  store(tab, record_of(fields))
  expect sizes(tab) == ["1,344", "1,344"] and tab.is_visible(caveat)
  tab.click("Use this order")
  expect sizes(tab) == ["1,024", "1,024"] and tab.is_visible(caveat)
  expect tab.is_visible("No tighter order was found")
}

test "an order with more straddles isn't offered as one with fewer" {
  var record = Record {
    ..Sample.blank.record(),
    fields: [
      plain("a", 8, 8, count: 5, is_busy: true),
      plain("b", 12, 4, is_busy: true),
      plain("c", 16, 4, is_busy: true),
    ],
    fixed: 1,
  }

  record.fields[0].shapes = Kind.pointer.shapes()
  record.machines.left.page_size = 65_536

  // In eight records, swapping b and c would cure one straddle on Heron, and add four on Wren.
  tab = open_with(record)
  expect tab.texts(css(".advice h2")) == ["No order is tighter"]
}

test "an offer names just the busy fields that it makes likelier to straddle" (
  sketches: [Sketch; 6],
  side: Side,
) {
  record = Record { ..Sample.blank.record(), fields: fields_of(sketches) }
  offered = suggest(record).fields
  said = gain(record, offered, side)
  expect offered.map(field => field.name).filter(name => said.contains(name))
    == made_worse(record.fields, offered, side, record.machines.at(side))
}

test "an offer that frees no memory says why" {
  (count, copies, heron, wren) = each(
    (
      100,
      1_000_000,
      "816 → 808 bytes, which frees 0 B (still 10 per page).",
      "808 → 804 bytes, which frees 0 B (still 5 per page).",
    ),
    (
      1200,
      1_000_000,
      "9,616 → 9,608 bytes, which frees 0 B (still 2 pages each).",
      "9,608 → 9,604 bytes, which frees 0 B (still 3 pages each).",
    ),
    (
      1,
      10,
      "24 → 16 bytes, which frees 0 B (still 1 page in all).",
      "16 → 12 bytes, which frees 0 B (still 1 page in all).",
    ),
  )
  fields = [usual("a", :u8), usual("b", :u64, count: count), usual("c", :u8)]
  tab = open_with(Record { ..Sample.blank.record(), fields, copies })
  expect tab.texts(css(".gains p")) == ["Heron {heron}", "Wren {wren}"]
}

test "one move is offered, though two would straddle less" {
  tab = open_with(record_of([
    usual("a", :u64, is_busy: true),
    usual("b", :u8),
    usual("c", :u64, is_busy: true),
    usual("d", :u16),
  ]))
  expect tab.is_visible("Move 1 field for a tighter record")
  expect tab.texts(css(".order li")).join("") is "abdc" | "adbc"
  gains = tab.texts(css(".gains p"))
  expect gains[0].starts_with("Heron 32 → 24 bytes") and gains[1].starts_with("Wren 24 → 20 bytes")
  expect gains[1].contains("Straddles per page: 42 → 51. Straddling more often: a (")
}

test "where no order is smaller, the offer is for fewer straddles" {
  tab = open_with(record_of([
    usual("a", :u32, count: 7),
    usual("b", :u32, count: 2, is_busy: true),
    usual("c", :u32, count: 7),
  ]))
  expect tab.is_visible("Move 1 field for fewer straddles")
  expect tab.texts(css(".gains p"))
    == ["Heron stays at 64 bytes.", "Wren stays at 64 bytes. Straddles per page: 64 → 0."]
}

test "sixty fields are tightened in eight moves" {
  set_time_limit(120s)
  kinds: [Kind] = [
    :pointer, :u32, :u32, :u64, :pointer, :u8, :pointer, :u32, :u32, :pointer, :u16, :pointer,
  ]
  fields =
    List.filled_by(60, id => Field { ..usual("f{id}", kinds[id % 12], is_busy: id % 12 == 3), id })

  tab = open_with(record_of(fields, fixed: 2))
  expect tab.is_visible("Move 8 fields for a tighter record") and sizes(tab) == ["400", "260"]
  tab.click("Use this order")
  expect sizes(tab) == ["336", "236"] and order(tab).starts_with("f0 f1 ")
}
