// Follows the blanks that a spreadsheet's merged cells leave, from the pasted text to the page.
import test_tabs { BrowserTab, css }
import ./longest_box { store }
import ./reading/inputs { Inputs }
import ./tiny_store { column, open_store }

with test_tabs

fn yearly_cost(tab: BrowserTab) -> Text { tab.texts(css("h1 em")).join("") }

// The problems that keep a store from being searched.
fn refusals(tab: BrowserTab) -> List<Text> {
  expect tab.is_visible("A search needs all four tables, with no problems.")
  tab.texts(css(".problems li"))
}

fn open_with_zones(rates: Str) -> BrowserTab {
  open_store(Inputs { ..store(), orders: "order,sku,zone\nA,MUG,2\nB,OAR,8", rates })
}

test "a zone that's given once for a block of rates stops the search" {
  set_time_limit(120s)
  advice = "The zone is blank. Give this rate's zone, or write “all” if it serves every zone."
  expect refusals(open_with_zones("zone,up to,price\n2,2,4\n,4,6\n8,2,9\n,4,12"))
    == ["Line 3: {advice}", "Line 5: {advice}"]
}

test "each order pays its own zone's price, or a cheaper one that's for all zones" {
  set_time_limit(120s)
  (more, oar, total) = each(("", "$14.00", "$19"), ("All,4,10", "$12.00", "$17"))
  tab = open_with_zones("zone,up to,price\n2,2,4\n2,4,6\n8,2,9\n8,4,12\n{more}")
  expect (yearly_cost(tab), tab.texts(css(".zones dt"))) == ("{total} a year", ["Zone 2", "Zone 8"])
  tab.click("Orders")
  expect column(tab, 6) == ["$5.00", oar]
}

test "a card whose zones are all blank, or all `all`, leaves the orders' zones unused" {
  set_time_limit(120s)
  zone = each("", "all")
  tab = open_with_zones("up to,price,zone\n2,4,{zone}\n4,6,{zone}\n30,20,{zone}")
  expect yearly_cost(tab) == "$13 a year"
  tab.click("Your data")
  expect tab.texts(css(".source-orders small.warning")) == ["Columns that aren't used: zone"]
}
