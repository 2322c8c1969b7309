// Follows a carrier's own card from the pasted text to the page.
import test_tabs { BrowserTab, css, open_tab, wait }
import ./reading/inputs { Inputs }
import ./testing/mug_and_oar { with_zones }
import ./testing/page {
  chips, column, open_saved, open_store, receipt, refusals, reload, search, shelf, yearly_cost,
}

with test_tabs

const card = "Weight Not Over (lbs),Zone 2,Zone 8\n2,4,7\n4,6,11\n30,20,40"
const long_card = "up to,price,zone\n2,4,2\n4,6,2\n30,20,2\n2,7,8\n4,11,8\n30,40,8"

test "a parcel of up to a cubic foot goes by its weight, and its packing says so" {
  set_time_limit(120s)
  var inputs = with_zones("A,MUG\nA,MUG", "up to,price,bulk over\n2,4,1728\n30,20,1728")
  tab = open_store(inputs)
  expect receipt(tab) == ["$3.00", "$4.00", "$0.00", "$0.00", "$7.00"]
  expect tab.texts(css(".billing")) == [
    "It weighs 2 lb, and it's small enough that its bulk wasn't counted. It goes at the Standard rate for 2 lb.",
  ]

  inputs.settings.wall = 0.10
  thick = open_store(inputs)
  expect receipt(thick) == ["$3.00", "$4.00", "$16.00", "$0.00", "$23.00"]
  expect thick.texts(css(".billing"))
    == ["It weighs 2 lb, and its bulk counts as 15.81 lb. It goes at the Standard rate for 30 lb."]
}

fn oar_at(postal: Str, ground: Str) -> Inputs {
  with_zones(
    "A,OAR",
    "up to,price,service,fee,fee over,max length\n4,6,Postal,{postal}\n4,9,Ground,{ground}",
  )
}

test "a long parcel goes at the cheapest rate that takes it, with any fee" {
  set_time_limit(120s)
  fee = " Its postage includes a fee of $4.00, since it's over 22 in long."
  (inputs, postage, total, rate) = each(
    (oar_at("4,22,", ",,32"), "$9.00", "$11.00", "Ground rate for 4 lb."),
    (oar_at("4,22,", ",,81.28 cm"), "$9.00", "$11.00", "Ground rate for 4 lb."),
    (oar_at("4,22,", ",,31"), "$10.00", "$12.00", "Postal rate for 4 lb.{fee}"),
    (oar_at("4,22,", ",,81.27 cm"), "$10.00", "$12.00", "Postal rate for 4 lb.{fee}"),
    (oar_at("4,32,", ",,32"), "$6.00", "$8.00", "Postal rate for 4 lb."),
  )
  tab = open_store(inputs)
  expect receipt(tab) == ["$2.00", postage, "$0.00", "$0.00", total]
  expect tab.texts(css(".billing"))
    == ["It weighs 3 lb, and its bulk counts as 2.08 lb. It goes at the {rate}"]
}

test "of two rates that cost the same, a parcel goes at the one that's listed first" {
  set_time_limit(120s)
  (rates, rate) = each(
    ("4,4,Postal\n2,4,Ground", "Postal rate for 4 lb."),
    ("2,4,Ground\n4,4,Postal", "Ground rate for 2 lb."),
  )
  tab = open_store(Inputs { ..mug_and_oar.store(), orders: "A,MUG", rates })
  expect yearly_cost(tab) == "$5 a year"
  expect tab.has_text(css(".billing"), "It goes at the {rate}")
}

test "a parcel that's too long for every rate is oversize, and says why" {
  tab = open_store(oar_at("4,22,31", ",,31"))
  expect receipt(tab) == ["$45.00"]
  expect tab.texts(css(".no-fit p")) == [
    "It fits a box in the catalog, but is then too heavy, too bulky or too long for every rate.",
  ]
}

test "a fee with no length stops the search" {
  expect refusals(open_store(oar_at("4,,", ",,32")))
    == ["Line 2: Give both a “fee” and the length “fee over”, or neither."]
}

test "any of an order's lines may give its zone, which beats the usual one" {
  set_time_limit(120s)
  var inputs = with_zones(each("A,MUG,\nA,MUG,8", "A,MUG,8\nA,MUG,"), card)
  inputs.settings.usual_zone = "2"
  tab = open_store(inputs)
  expect (shelf(tab), yearly_cost(tab)) == (["Bin", "Oversize"], "$43 a year")
}

test "an order with two zones, or one that no rate names, stops the search" {
  set_time_limit(120s)
  (orders, message) = each(
    ("A,MUG,2\nA,MUG,8", "Order “A” is given two zones, 2 and 8."),
    ("A,MUG,9", "Order “A” goes to zone 9, which no rate names."),
  )
  expect refusals(open_store(with_zones(orders, card))) == ["Line 2: {message}"]
}

test "an order with no zone waits for the usual one, which other tabs and a reload get too" {
  set_time_limit(120s)
  first = open_store(with_zones("A,MUG,", card))
  second = open_tab("/")
  expect refusals(first)
    == ["Line 2: Order “A” has no zone. Give it one, or set the usual zone below."]
  first.type("Usual zone", "2")
  search(first)
  expect (yearly_cost(first), second.value("Usual zone")) == ("$5 a year", "2")

  reload(second)
  expect yearly_cost(second) == "$5 a year"
  second.click("Your data")
  second.type("Units", "Centimeters and kilograms")
  expect second.value("Usual zone") == "2"
}

test "data that was saved before there were zones opens as it was, with no usual zone" {
  set_time_limit(120s)
  tables = `"products":"MUG,4,4,4,1","orders":"A,MUG","boxes":"Cube,5,5,5,1\nBin,12,12,12,3","rates":"2,4\n30,20"`
  settings = `{"units":"imperial","currency":"euro","days":365,"padding":0,"wall":0,"divisor":139,"filler_price":0,"oversize_charge":45}`
  tab = open_saved([
    ("inputs", "\{{tables},\"settings\":{settings}}"),
    ("choices", `{"slots":2,"pinned":["Bin"],"banned":["Cube"]}`),
    ("runs", `[{"number":1,"choices":{"slots":6,"pinned":[],"banned":[]},"boxes":["Cube"]}]`),
  ])
  expect chips(tab) == ["Pinned: Bin", "Banned: Cube"]
  expect tab.texts(css(".since-last")) == ["Run 2 costs €18 more than run 1."]
  tab.click("Your data")
  expect (tab.value("Past orders"), tab.value("Usual zone")) == ("A,MUG", "")
}

const three_orders = "A,MUG,2\nB,MUG,Zone 8\nC,OAR,8"

test "each order is priced by its zone, whichever way the card is laid out" {
  set_time_limit(120s)
  tab = open_store(with_zones(three_orders, each(card, long_card)))
  expect yearly_cost(tab) == "$26 a year"
  tab.click("Orders")
  expect column(tab, 3) == ["Cube", "Cube", "Tube"]
  expect column(tab, 6) == ["$5.00", "$8.00", "$13.00"]
}

test "the same items may go in different boxes, and the search goes by every zone" {
  set_time_limit(120s)
  inputs = with_zones("A,MUG,2\nB,MUG,8\nC,MUG,8", card)
  tab = open_store(Inputs { ..inputs, boxes: "Cube,5,5,5,4\nRoomy,7,7,7,1" })
  expect yearly_cost(tab) == "$29 a year"
  tab.click("Orders")
  expect column(tab, 3) == ["Roomy", "Cube", "Cube"]
  expect column(tab, 6) == ["$7.00", "$11.00", "$11.00"]
  tab.click("Open order A")
  expect receipt(tab) == ["$1.00", "$4.00", "$2.00", "$0.00", "$7.00"]
  tab.click("Close")

  tab.click("Lineup")
  for _ in 0..5 { tab.click("One size fewer") }
  search(tab)
  expect (shelf(tab), yearly_cost(tab)) == (["Cube", "Oversize"], "$30 a year")
  tab.click("Compare")
  expect tab.texts(css(".total")) == ["$29", "$30"]
}

const blank_at_the_end = "Weight Not Over (lbs),Zone 2,Zone 8\n2,4,7\n4,6,11\n30,20,"
const two_pairs = "A,MUG,2\nA,MUG,2\nB,MUG,8\nB,MUG,8"

test "a blank price leaves an order to that zone oversize" {
  set_time_limit(120s)
  tab = open_store(with_zones(two_pairs, blank_at_the_end))
  expect yearly_cost(tab) == "$68 a year"
  tab.click("Orders")
  expect (column(tab, 3), column(tab, 6)) == (["Bin", "Oversize"], ["$23.00", "$45.00"])
}

test "0 is a zone's price and a blank isn't, though a line of blanks still has its weight read" {
  set_time_limit(120s)
  rates = "up to,Zone 2,Zone 8\n2,0,7\n3,,\n4,6,11"
  tab = open_store(with_zones("A,MUG,2\nB,OAR,8", rates))
  expect yearly_cost(tab) == "$14 a year"
  tab.click("Orders")
  expect column(tab, 6) == ["$1.00", "$13.00"]
  tab.click("Your data")
  expect tab.texts(css(".source-rates .badge")) == ["4 rates"]

  tab.type("Carrier rates", rates.replace("3,,", "heavy,,"))
  expect refusals(tab) == ["Line 3: The weight “heavy” isn't from 0 to 10,000 lb."]
}

test "an oversize order costs what the dearest box does in its own zone" {
  set_time_limit(120s)
  var inputs = with_zones("A,OAR,2\nB,OAR,8", card)
  inputs.settings.oversize_charge = 5
  tab = mug_and_oar.open_with_just_cube(inputs)
  expect tab.has_text(css(".surcharge"), "which adds $11 a year")
  tab.click("Orders")
  expect (column(tab, 3), column(tab, 6)) == (["Oversize", "Oversize"], ["$8.00", "$13.00"])
}

test "a rate for all zones serves every zone" {
  set_time_limit(120s)
  tab = open_store(with_zones("A,MUG,2\nB,MUG,8", "up to,price,zone\n2,4,2\n2,7,8\n30,6,all"))
  tab.click("Orders")
  expect column(tab, 6) == ["$5.00", "$7.00"]
}

test "a card that gives a zone's price in two ways stops the search" {
  set_time_limit(120s)
  rates = "{each("up to,price,Zone 2", "up to,Zone 2,zone 2")}\n2,4,4"
  expect refusals(open_store(with_zones("A,MUG,2", rates))).size == 1
}

fn download(tab: BrowserTab) -> List<Text> {
  tab.click("Download all as CSV")
  tab.downloads()[0].text().replace("\u{feff}", "").lines().map(line => "{line}")
}

test "Orders and its download give each order's zone" {
  set_time_limit(120s)
  tab = open_store(with_zones(three_orders, each(card, long_card)))
  tab.click("Orders")
  expect column(tab, 7) == ["2", "8", "8"]
  expect download(tab) == [
    "order,items,box,empty space,cost,zone",
    "A,MUG,Cube,0.00,5.00,2",
    "B,MUG,Cube,0.00,8.00,8",
    "C,OAR,Tube,0.00,13.00,8",
  ]
}

test "orders to different zones are shown under separate prices" {
  set_time_limit(120s)
  tab = open_store(with_zones(three_orders, each(card, long_card)))
  tab.click("Show Cube")
  expect tab.texts(css(".sample strong")) == ["1 order to zone 2", "1 order to zone 8"]
  price = css(".receipt .total > *, .order-ids")
  expect tab.texts(price) == ["Each order to zone 2", "$5.00", "Order A"]
  tab.click(css(".sample:last-child"))
  expect tab.texts(price) == ["Each order to zone 8", "$8.00", "Order B"]
}

test "an oversize order's price and its reason name its zone" {
  set_time_limit(120s)
  tab = open_store(with_zones(two_pairs, blank_at_the_end))
  tab.click("Show Oversize")
  expect tab.texts(css(".receipt .total > *")) == ["Each order to zone 8", "$45.00"]
  expect tab.texts(css(".no-fit p")) == [
    "It fits a box in the catalog, but is then too heavy or too bulky for every rate to zone 8.",
  ]
}

test "with rates that name no zones, nothing shows the orders' zones" {
  set_time_limit(120s)
  tab = open_store(with_zones("A,MUG,2\nB,MUG,8", "2,4"))
  expect tab.texts(css(".receipt .total > *, .order-ids")) == ["Each order", "$5.00", "Orders A, B"]
  tab.click("Orders")
  expect tab.count(css("thead th")) == 6
  expect download(tab)
    == ["order,items,box,empty space,cost", "A,MUG,Cube,0.00,5.00", "B,MUG,Cube,0.00,5.00"]
  tab.click("Your data")
  expect tab.is_visible("Columns that aren't used: zone")
}

fn zones(tab: BrowserTab) -> Text { tab.texts(css(".zones :is(dt, dd)")).join(", ") }

test "Lineup lists each zone that has orders, with its oversize ones" {
  set_time_limit(120s)
  (orders, rates, listed) = each(
    (three_orders, card, "Zone 2, $5, 1 order, Zone 8, $21, 2 orders"),
    (three_orders, long_card, "Zone 2, $5, 1 order, Zone 8, $21, 2 orders"),
    (two_pairs, blank_at_the_end, "Zone 2, $23, 1 order, Zone 8, $45, 1 order"),
    (
      "A,MUG,eu\nB,MUG,10\nC,MUG,9",
      "up to,Zone EU,Zone 10,Zone 2,Zone 9\n2,1,2,3,4",
      "Zone 9, $5, 1 order, Zone 10, $3, 1 order, Zone EU, $2, 1 order",
    ),
  )
  expect zones(open_store(with_zones(orders, rates))) == listed
}

test "the zones' costs are scaled to a year, and add up to the lineup's" {
  var inputs = with_zones(three_orders, card)
  inputs.settings.days = 730
  tab = open_store(inputs)
  expect (zones(tab), yearly_cost(tab))
    == ("Zone 2, $3, 1 order, Zone 8, $10, 2 orders", "$13 a year")
}

test "the sample store costs what it did, and lists no zones" {
  set_time_limit(120s)
  tab = open_tab("/")
  wait(1s)
  expect (yearly_cost(tab), tab.count(css(".zones"))) == ("$127,869 a year", 0)
  tab.click("Your data")
  expect tab.texts(css(".card-columns dt")) == [
    "zone",
    "Zone 2, Zone 3 and so on",
    "Weight Not Over",
    "bulk over",
    "max length",
    "fee and fee over",
  ]
}
