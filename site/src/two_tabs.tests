import test_tabs { BrowserTab, css, open_tab, role, wait }
import ./mug_and_oar
import ./tiny_store { open_store, search }

with test_tabs

fn two_tabs() -> (BrowserTab, BrowserTab) {
  first = open_store(mug_and_oar.store())
  second = open_tab("/")
  wait(1s)
  (first, second)
}

fn reload(tab: BrowserTab) {
  tab.reload()
  wait(1s)
}

fn chips(tab: BrowserTab) -> List<Text> { tab.texts(css(".chips button")) }
fn yearly_cost(tab: BrowserTab) -> Text { tab.texts(css("h1 em")).join("") }

test "a ban and its run outlast a pin in another tab" {
  set_time_limit(120s)
  (first, second) = two_tabs()
  first.click("Ban Cube")
  search(first)
  expect first.texts(css(".slot-name")) == ["Tube", "Crate", "Oversize"]
  expect yearly_cost(first) == "$228 a year"
  expect (chips(second), yearly_cost(second)) == (["Banned: Cube"], "$13 a year")
  expect second.is_visible("Run the search")

  second.click("Pin Tube")
  search(second)
  for tab in [first, second] {
    reload(tab)
    expect (chips(tab), yearly_cost(tab)) == (["Pinned: Tube", "Banned: Cube"], "$228 a year")
    tab.click(role(:tab, "Compare"))
    expect tab.texts(css(".description strong")) == ["Run 1", "Run 2", "Run 3"]
    expect tab.texts(css(".asked"))
      == ["Room for 6", "Room for 6 · banned Cube", "Room for 6 · pinned Tube · banned Cube"]
  }
}
