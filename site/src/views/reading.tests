// Reads back what the page shows.
import test_tabs { BrowserTab, css, role }

// The record's size on each machine.
pub fn sizes(tab: BrowserTab) -> List<Text> { tab.texts(css(".figures .equals dd")) }

// The names in the editor, from top to bottom.
pub fn order(tab: BrowserTab) -> Text {
  rows = tab.count(css(".fields li"))
  List.filled_by(rows, i => tab.value(css(".fields li:nth-of-type({i + 1}) .name"))).join(" ")
}

// The offsets on each machine, from the table.
pub fn offsets(tab: BrowserTab) -> List<Text> {
  [2, 5].map(column => tab.texts(css(".offsets tbody td:nth-child({column})")).join(" "))
}

// The Declaration, as its button copies it. This leaves the table of offsets in view.
pub fn declared(tab: BrowserTab) -> Text {
  tab.click(role(:tab, "Declaration"))
  tab.click(css(".declaration button"))
  tab.click(role(:tab, "Offsets"))
  tab.copied() else panic("nothing was copied")
}

// The notes above the Declaration. This leaves it in view.
pub fn notes(tab: BrowserTab) -> List<Text> {
  tab.click(role(:tab, "Declaration"))
  tab.texts(css(".declaration .alert"))
}

pub fn headline(tab: BrowserTab) -> Text { tab.texts(css(".advice h2")).join("") }

// The names in the suggested order.
pub fn offered(tab: BrowserTab) -> Text { tab.texts(css(".order li")).join(" ") }
