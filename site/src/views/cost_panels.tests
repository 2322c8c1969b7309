import test_tabs { css }
import ../testing/page { search }
import ../testing/tiny_store { open_tiny_store }

with test_tabs

test "the yearly cost is split by what it pays for" {
  tab = open_tiny_store()

  // Exactly, these are $15.50, $110, $10, $17.50 and $150.
  expect tab.texts(css(".breakdown b")) == ["$16", "$110", "$10", "$17", "$150"]
  expect tab.texts(css(".breakdown h2")) == ["Empty space costs $27 a year"]
  expect tab.attribute(css(".cost-bar .part-oversize"), "style") == "width: 49.5%;"
}

test "smaller and larger shelves are priced against this one" {
  tab = open_tiny_store()
  for _ in 0..4 { tab.click("One size fewer") }
  search(tab)
  expect tab.texts(css(".shelf-worth .sizes"))[..2] == ["1 size", "2 sizes"]
  expect tab.texts(css(".shelf-worth b")) == ["$486", "$347", "$303", "$303", "$303"]
  expect tab.texts(css(".shelf-worth small")) == ["+$139", "This lineup", "−$44", "−$44", "−$44"]
  expect tab.attribute(css(".current .track span"), "style") == "width: 71.4%;"
}
