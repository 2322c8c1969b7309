import test_tabs { BrowserTab, css, role, wait }
import ../testing/page { chips, reload, search, set }
import ../testing/tiny_store { open_tiny_store }

with test_tabs

fn after_banning_big_and_huge() -> BrowserTab {
  tab = open_tiny_store()
  for name in ["Big", "Huge"] {
    tab.click("Ban {name}")
    search(tab)
  }

  tab
}

test "runs are compared with their oversize orders counted, and outlast a reload" {
  tab = after_banning_big_and_huge()
  expect tab.texts(css(".since-last")) == ["Run 3 costs $49 more than run 2."]
  reload(tab)
  tab.click("Compare the runs")
  expect tab.texts(css(".description strong")) == ["Stocked today", "Run 1", "Run 2", "Run 3"]
  expect tab.texts(css(".asked"))[2] == "Room for 6 · banned Big, Huge"
  expect tab.texts(css(".differs")) == ["Huge", "Big", "Huge"]
  expect tab.texts(css(".left-out")) == ["1 order", "1 order", "1 order", "2 orders"]
  expect tab.texts(css(".air")) == ["$400", "$27", "$68", "$4"]
  expect tab.texts(css(".total")) == ["$698", "$303", "$346", "$395"]
  expect tab.texts(css(".change")) == ["+$303", "−$92", "−$49", "Same"]
  expect tab.has_text(css(".floor"), "cost $303 a year")
}

test "going back to a run restores its choices, and doesn't list it twice" {
  tab = after_banning_big_and_huge()
  tab.click("Compare")
  tab.click("Go back to Run 2")
  wait(1s)
  expect tab.texts(css(".change")) == ["+$352", "−$43", "Same", "+$49"]
  tab.click(role(:tab, "Lineup"))
  expect chips(tab) == ["Banned: Big"]
}

test "earlier runs are priced again on new data, or left out if their boxes are gone" {
  set_time_limit(120s)
  tab = after_banning_big_and_huge()
  tab.click("Your data")
  tab.type("Box catalog", tiny_store.boxes.replace("Huge,10,10,10,1.50,0,yes", ""))
  set(tab, "Oversize charge ($)", "50")
  search(tab)
  expect tab.texts(css(".since-last")) == ["Run 3 costs $192 more than run 1."]
  tab.click("Compare")
  expect tab.texts(css(".description strong")) == ["Run 1", "Run 3"]
  expect tab.texts(css(".total")) == ["$403", "$595"]
}
