// Drives the dialog that takes a struct.
import test_tabs { BrowserTab, css }

pub const struct_box = "The struct's text"
pub const show = "Show its fields"

pub fn paste(tab: BrowserTab, text: Str) {
  tab.click(css("button", text: "Paste a struct"))
  tab.focus(struct_box)
  tab.press("ctrl+a")
  tab.paste(struct_box, text)
  tab.click(show)
}

pub fn asked(tab: BrowserTab) -> List<Text> { tab.texts(css(".reply code")) }

fn boxes_for(name: Str) -> List<Text> {
  ["Heron", "Wren"].flat_map(machine => [
    "Size of {name} on {machine}",
    "Alignment of {name} on {machine}",
  ])
}

// `numbers` are the size and alignment on Heron, and then on Wren.
pub fn answer(tab: BrowserTab, name: Str, numbers: Str) {
  for i, number in numbers.words().list() { tab.type(boxes_for(name)[i], number) }
}

pub fn answered(tab: BrowserTab, name: Str) -> Text {
  boxes_for(name).map(box => tab.value(box)).join(" ").trim()
}

pub fn answer_peer(tab: BrowserTab) {
  answer(tab, "spinlock_t", "4 4 4 4")
  answer(tab, "struct list_head", "16 8 8 4")
  tab.type("Length ETH_ALEN", "6")
}
