import random
import test_tabs { BrowserTab, open_tab }
import ./c/declaration { declaration }
import ./c/drawn { answered_record, drawn_struct }
import ./c/paste as reader { pasted, questions_in }
import ./rules/kind { Kind }
import ./rules/samples { Sample }
import ./views/pasting { answer, answered, paste, show }
import ./views/reading { declared, order, sizes }

with test_tabs

test "a copied link opens the same record elsewhere, and only once" {
  tab = open_tab("/")
  tab.type("Name of ttl", "süß#?%")
  tab.click("Use this order")
  tab.click("Copy link")
  link = tab.copied() else panic("nothing was copied")
  friend = open_tab("/#{link.cut('#').1 else panic("no fragment")}", browser: "friend")
  expect order(friend) == order(tab) and sizes(friend) == ["80", "64"]
  friend.type("Count of route", "2")
  friend.reload()
  expect sizes(friend) == ["88", "68"] and friend.address() == "/"
}

test "a link asks before it replaces someone's work" {
  tab = open_tab("/")
  tab.click("Use this order")
  tab.visit("/#{fragment_for(Sample.packet_queue.record())}")
  (answer, size) = each(("Keep mine", "80"), ("Open it", "448"))
  tab.click(answer)
  expect sizes(tab)[0] == size and not tab.is_visible("Keep mine")
}

test "a link that was cut short changes nothing, and says so" {
  tab = open_tab("/#{fragment_for(Sample.packet_queue.record()).first_bytes(200)}")
  expect tab.is_visible("That link is damaged, so its record wasn't opened.")
  expect sizes(tab) == ["96", "72"]
}

const secret = "struct t \{ struct unreleased_chip c; u8 k[SECRET_LEN]; };"

fn paste_secret(tab: BrowserTab) {
  paste(tab, secret)
  answer(tab, "struct unreleased_chip", "16 8 8 4")
  tab.type("Length SECRET_LEN", "5")
  tab.click(show)
}

fn expect_secret_filled_in(tab: BrowserTab) {
  paste(tab, secret)
  expect answered(tab, "struct unreleased_chip") == "16 8 8 4"
  expect tab.value("Length SECRET_LEN") == "5"
}

fn copied_fragment(tab: BrowserTab) -> Text {
  tab.click("Copy link")
  link = tab.copied() else panic("nothing was copied")
  link.cut('#').1 else panic("no fragment")
}

fn decoded(fragment: Str) -> Text {
  (codec.from_base64(fragment) else panic("it isn't base64")).utf8_lossy()
}

test "a link has no answer from a field that's gone, though this browser still does" {
  set_time_limit(3m)
  tab = open_tab("/")
  paste_secret(tab)
  friend = open_tab("/#{copied_fragment(tab)}", browser: "friend")
  expect sizes(friend) == ["24", "16"] and declared(friend) == declared(tab)

  tab.click("Remove k")
  without_k = decoded(copied_fragment(tab))
  expect without_k.contains("unreleased_chip") and not without_k.contains("SECRET_LEN")

  paste(tab, "struct p \{ u8 a; };")
  tab.click("Open it")
  other = decoded(copied_fragment(tab))
  expect not other.contains("unreleased_chip") and not other.contains("SECRET_LEN")

  tab.reload()
  expect_secret_filled_in(tab)
}

test "opening her own link asks nothing, and loses none of the answers that it left out" {
  set_time_limit(3m)
  tab = open_tab("/")
  paste_secret(tab)
  paste(tab, "struct p \{ u8 a; };")
  tab.click("Open it")
  tab.visit("/#{copied_fragment(tab)}")
  expect not tab.is_visible("Open it")
  expect_secret_filled_in(tab)
}

test "a link's own answers come before this browser's" {
  set_time_limit(3m)
  (tab, friend) = (open_tab("/"), open_tab("/", browser: "friend"))
  paste_secret(tab)
  paste(friend, secret)
  answer(friend, "struct unreleased_chip", "1 1 1 1")
  friend.type("Length SECRET_LEN", "9")
  friend.click(show)
  friend.visit("/#{copied_fragment(tab)}")
  friend.click("Open it")
  expect sizes(friend) == ["24", "16"] and declared(friend) == declared(tab)
}

// A drawn struct, pasted over a record with answers to spare, and then edited.
fn drawn_record(seed: Int) -> Record {
  known = answered_record()
  var record = pasted(drawn_struct(seed, false).text, known.answers, known) else panic("it asks")
  var rng = random.new(seed)
  for field in copy record.fields {
    if rng.chance(0.3) and record.fields.size > 1 { record.remove(field.id) }
  }

  for edit field in record.fields {
    if rng.chance(0.2) { field.count = 7 }
    if rng.chance(0.2) { field.shapes = Kind.u16.shapes() }
    if rng.chance(0.1) { field.shapes.left.size = 3 }
  }

  record
}

test "a link has just the answers that its fields' text asks for, and lacks nothing else" (
  seed: Int,
) {
  record = drawn_record(seed)
  shared = record_in(fragment_for(record)) else panic("the link is damaged")
  text = record.fields.map(field => field.source?.code else "").join("\n")
  asked = questions_in("struct s \{ {text} };", record)
  expect shared.answers.types
    == record.answers.types.filter((name, _) => asked.has(:shapes_of(name)))
  expect shared.answers.lengths
    == record.answers.lengths.filter((name, _) => asked.has(:length_of(name)))
  expect Record { ..shared, answers: record.answers } == record
  expect declaration(shared, shared.fields) == declaration(record, record.fields)
}

// As it was written before a record had pasted text, answers or a tick for busy fields first.
const old_record = `{"name":"old","fields":[{"id":4,"name":"a","shapes":{"left":{"size":8,"alignment":8},"right":{"size":4,"alignment":4}},"count":3,"is_busy":true}],"fixed":1,"machines":{"left":{"name":"Heron","line_size":64,"page_size":8192},"right":{"name":"Wren","line_size":32,"page_size":4096}},"copies":7}`

test "an old link or saved record still opens, and has a Declaration" {
  tab = open_tab("/")
  if each(true, false) {
    tab.visit("/#{codec.base64_url(old_record)}")
  } else {
    tab.store(:unsent, "record", old_record)
    tab.reload()
  }

  expect sizes(tab) == ["24", "12"] and declared(tab) == "struct old \{\n\tvoid *a[3];\n};"
  expect not tab.is_checked("Busy fields first")
}

test "an old link clears a box that was ticked" {
  tab = open_tab("/")
  tab.click("Busy fields first")
  tab.visit("/#{codec.base64_url(old_record)}")
  tab.click("Open it")
  expect sizes(tab) == ["24", "12"] and not tab.is_checked("Busy fields first")
}
