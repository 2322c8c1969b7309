// Follows the blanks that a spreadsheet's merged cells leave, from the pasted text to the page.
import test_tabs { BrowserTab, css }
import ./reading/inputs { Inputs }
import ./testing/mug_and_oar { store, with_zones }
import ./testing/page { column, open_store, refusals, yearly_cost }

with test_tabs

const blank_zone =
  "The zone is blank. Give this rate's zone, or write “all” if it serves every zone."

fn open_with_zones(rates: Str) -> BrowserTab { open_store(with_zones("A,MUG,2\nB,OAR,8", rates)) }

test "a zone that's given once for a block of rates stops the search" {
  set_time_limit(120s)
  expect refusals(open_with_zones("zone,up to,price\n2,2,4\n,4,6\n8,2,9\n,4,12"))
    == ["Line 3: {blank_zone}", "Line 5: {blank_zone}"]
}

test "each order pays its own zone's price, or a cheaper one that's for all zones" {
  set_time_limit(120s)
  (more, oar, total) = each(("", "$14.00", "$19"), ("All,4,10", "$12.00", "$17"))
  tab = open_with_zones("zone,up to,price\n2,2,4\n2,4,6\n8,2,9\n8,4,12\n{more}")
  expect (yearly_cost(tab), tab.texts(css(".zones dt"))) == ("{total} a year", ["Zone 2", "Zone 8"])
  tab.click("Orders")
  expect column(tab, 6) == ["$5.00", oar]
}

test "a card whose zones are all blank, or all `all`, leaves the orders' zones unused" {
  set_time_limit(120s)
  zone = each("", "all")
  tab = open_with_zones("up to,price,zone\n2,4,{zone}\n4,6,{zone}\n30,20,{zone}")
  expect yearly_cost(tab) == "$13 a year"
  tab.click("Your data")
  expect tab.texts(css(".source-orders small.warning")) == ["Columns that aren't used: zone"]
}

fn unheaded(line: Int, column: Int, cell: Str) -> Text {
  "Line {line}: Column {column} has no heading, but holds “{cell}”. Head it, or take it out."
}

test "a column with no heading stops the search, wherever it stands" {
  set_time_limit(120s)
  products = "sku,length,width,height,weight,,name\nMUG,4,4,4,2,8,Mug\nOAR,30,2,2,3,0,Oar"
  (inputs, message) = each(
    (Inputs { ..store(), products }, unheaded(2, 6, "8")),
    (Inputs { ..store(), orders: "order,,sku\nA,8,MUG" }, unheaded(2, 2, "8")),
    (Inputs { ..store(), orders: ",order,sku\n0,A,MUG" }, unheaded(2, 1, "0")),
    (Inputs { ..store(), orders: "order,sku,\nB,OAR,\nA,MUG,8" }, unheaded(3, 3, "8")),
    (Inputs { ..store(), rates: "up to,price,,service\n2,4,7,Ground" }, unheaded(2, 3, "7")),
  )
  expect refusals(open_store(inputs)) == [message]
}

test "a blank zone, a cell past the headings and a bad price are each reported once, in order" {
  set_time_limit(120s)
  expect refusals(open_with_zones("zone,up to,price\n2,2,4\n,4,6\n8,2,9,note\n8,4,x\n8,30,40")) == [
    "Line 3: {blank_zone}",
    unheaded(4, 4, "note"),
    "Line 5: The price “x” isn't an amount such as 1.25.",
  ]
}

test "a column that's been headed is read or listed as unused, and an empty one is ignored" {
  set_time_limit(120s)
  (orders, total, warning) = each(
    ("order,quantity,sku\nA,8,MUG", "$23", ""),
    ("order,note,sku\nA,8,MUG\nB,8,OAR", "$13", "Columns that aren't used: note"),
    ("order,,sku\nA,,MUG\nB,,OAR", "$13", ""),
  )
  tab = open_store(Inputs { ..store(), orders })
  expect yearly_cost(tab) == "{total} a year"
  tab.click("Your data")
  expect tab.texts(css(".source small.warning, .problems")).join("") == warning
}
