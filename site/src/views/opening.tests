// Starts a page test from a record of its own.
import json
import test_tabs { BrowserTab, open_tab }
import ../rules/record { Record }

pub fn open_with(record: Record) -> BrowserTab {
  tab = open_tab("/")
  store(tab, record)
  tab
}

// Saves a record as another tab would.
pub fn store(tab: BrowserTab, record: Record) { tab.store(:unsent, "record", json.encode(record)) }
