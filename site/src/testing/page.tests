// Opens the page, works its controls and reads it back, for any store.
import json
import test_tabs { BrowserTab, css, open_blank_tab, wait }
import ../reading/inputs { Inputs }

// Opens the page on what an earlier visit saved. Each entry is a key and its JSON.
pub fn open_saved(entries: [(Text, Text)]) -> BrowserTab {
  tab = open_blank_tab()
  for (name, saved) in entries { tab.store(:local, name, saved) }
  tab.visit("/")
  wait(1s)
  tab
}

pub fn open_store(inputs: Inputs) -> BrowserTab { open_saved([("inputs", json.encode(inputs))]) }

pub fn reload(tab: BrowserTab) {
  tab.reload()
  wait(1s)
}

pub fn set(tab: BrowserTab, label: Str, text: Str) {
  tab.type(label, text)
  tab.press("enter")
}

pub fn search(tab: BrowserTab) {
  tab.click("Run the search")
  wait(1s)
}

pub fn yearly_cost(tab: BrowserTab) -> Text { tab.texts(css("h1 em")).join("") }
pub fn shelf(tab: BrowserTab) -> List<Text> { tab.texts(css(".slot-name")) }
pub fn chips(tab: BrowserTab) -> List<Text> { tab.texts(css(".chips button")) }
pub fn receipt(tab: BrowserTab) -> List<Text> { tab.texts(css(".receipt dd")) }

// The cells of a table's column, which counts from 1.
pub fn column(tab: BrowserTab, number: Int) -> List<Text> {
  tab.texts(css("tbody tr > :nth-child({number})"))
}

// The problems that keep a store from being searched.
pub fn refusals(tab: BrowserTab) -> List<Text> {
  expect tab.is_visible("A search needs all four tables, with no problems.")
  tab.texts(css(".problems li"))
}
