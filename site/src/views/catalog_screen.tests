import test_tabs
import ../testing/page { column, search }
import ../testing/tiny_store { open_tiny_store }

with test_tabs

test "the catalog prices a swap for each box, and never swaps out a pinned one" {
  tab = open_tiny_store()
  tab.click("Catalog")
  expect column(tab, 1)
    == ["Cube In the lineup", "Flat In the lineup", "Big In the lineup", "Huge Stocked today"]
  expect column(tab, 3) == ["$0.50", "$0.60", "$1.00", "$1.50"]
  expect column(tab, 4) == ["3", "1", "5", "5"]
  expect column(tab, 5) == ["", "", "", "Same"]

  for _ in 0..4 { tab.click("One size fewer") }
  search(tab)
  expect column(tab, 5) == ["", "+$48", "", "+$85"]
  expect column(tab, 6) == ["", "Big", "", "Big"]

  tab.click("Pin Big")
  search(tab)
  expect column(tab, 5) == ["", "+$95", "", "+$139"]
  expect column(tab, 6) == ["", "Cube", "", "Cube"]
}
