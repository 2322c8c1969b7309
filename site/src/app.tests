import test_tabs { css, open_tab, wait }

with test_tabs

test "the page opens on six boxes for the sample store, with all 900 orders placed" {
  tab = open_tab("/")
  wait(1s)
  expect tab.count(css(".closed-box")) == 6
  expect tab.texts(css(".slot-use")).sum(text => text.cut(' ').0.to_int() else 0) == 900
}
