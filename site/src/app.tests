import test_tabs { css, open_tab, role, wait }
import ./state/screens { Screen }
import ./testing/page { column, search, shelf, yearly_cost }
import ./testing/tiny_store { open_tiny_store }

with test_tabs

test "the page opens on six boxes for the sample store, with all 900 orders placed" {
  set_time_limit(120s)
  tab = open_tab("/")
  wait(1s)
  expect tab.count(css(".closed-box")) == 6
  expect tab.texts(css(".slot-use")).sum(text => text.cut(' ').0.to_int() else 0) == 900
}

test "README.md's example costs $159 a year, with the settings that the page starts with" {
  set_time_limit(120s)
  tab = open_tab("/")
  wait(1s)
  tab.click("Your data")
  tab.type("Products", "sku,length,width,height,weight\nMUG,4,4,4,1\nOAR,30,2,2,3")
  tab.type("Past orders", "order,sku\nA,MUG\nB,OAR")
  tab.type(
    "Box catalog",
    "box,length,width,height,price\nCube,5,5,5,1\nTube,32,3,3,2\nBin,12,12,12,3",
  )
  tab.type("Carrier rates", "up to,price\n2,4\n4,6\n30,20")
  search(tab)
  expect (shelf(tab), yearly_cost(tab)) == (["Cube", "Tube", "Oversize"], "$159 a year")
  tab.click("Orders")
  expect (column(tab, 3), column(tab, 6)) == (["Cube", "Tube"], ["$5.02", "$8.05"])
}

test "only the sample store is introduced as made up" {
  set_time_limit(120s)
  expect open_tiny_store().count(css(".welcome")) == 0
  visitor = open_tab("/", browser: "visitor")
  wait(1s)
  expect visitor.has_text(css(".welcome"), "made-up")
}

test "every screen fits a phone" {
  set_time_limit(120s)
  tab = open_tiny_store()
  tab.resize(375, 800)
  for screen in Screen.all {
    tab.click(role(:tab, screen.label))
    expect not tab.overflows_horizontally(css("html"))
  }
}

test "a double click starts a search and doesn't stop it" {
  set_time_limit(120s)
  tab = open_tiny_store()
  tab.click("Ban Flat")
  tab.double_click("Run the search")
  wait(1s)
  expect yearly_cost(tab) == "$347 a year"
}

test "random use never breaks the page" {
  set_time_limit(240s)
  open_tiny_store().run_random_steps(120)
}
