import test_tabs { css, open_tab, role, wait }
import ./state/screens { Screen }
import ./testing/page { yearly_cost }
import ./testing/tiny_store { open_tiny_store }

with test_tabs

test "the page opens on six boxes for the sample store, with all 900 orders placed" {
  set_time_limit(120s)
  tab = open_tab("/")
  wait(1s)
  expect tab.count(css(".closed-box")) == 6
  expect tab.texts(css(".slot-use")).sum(text => text.cut(' ').0.to_int() else 0) == 900
}

test "only the sample store is introduced as made up" {
  set_time_limit(120s)
  expect open_tiny_store().count(css(".welcome")) == 0
  visitor = open_tab("/", browser: "visitor")
  wait(1s)
  expect visitor.has_text(css(".welcome"), "made-up")
}

test "every screen fits a phone" {
  set_time_limit(120s)
  tab = open_tiny_store()
  tab.resize(375, 800)
  for screen in Screen.all {
    tab.click(role(:tab, screen.label))
    expect not tab.overflows_horizontally(css("html"))
  }
}

test "a double click starts a search and doesn't stop it" {
  set_time_limit(120s)
  tab = open_tiny_store()
  tab.click("Ban Flat")
  tab.double_click("Run the search")
  wait(1s)
  expect yearly_cost(tab) == "$347 a year"
}

test "random use never breaks the page" {
  set_time_limit(240s)
  open_tiny_store().run_random_steps(120)
}
