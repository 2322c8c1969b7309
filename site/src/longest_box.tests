// Follows the setting "Longest box" to the page.
import json
import test_tabs { BrowserTab, css, open_tab, role, wait }
import ./reading/inputs { Inputs }
import ./reading/settings { BoxLength, Settings }
import ./sample/sample
import ./testing/mug_and_oar { store }
import ./testing/page {
  column, open_saved, open_store, refusals, reload, search, set, shelf, yearly_cost,
}

with test_tabs

fn limit_line(tab: BrowserTab) -> Text { tab.texts(css(".box-limit")).join("") }

test "no size of shelf has a box that's too long" {
  set_time_limit(120s)
  tab = open_store(store(longest_box: 31))
  expect (shelf(tab), yearly_cost(tab)) == (["Cube", "Oversize"], "$50 a year")
  expect tab.texts(css(".shelf-worth b")) == List.filled(7, "$50")

  // This search uses the orders that were tried for the last.
  tab.click("One size more")
  search(tab)
  expect tab.texts(css(".shelf-worth b")) == List.filled(7, "$50")
  tab.click("Orders")
  expect (column(tab, 3), column(tab, 6)) == (["Cube", "Oversize"], ["$5.00", "$45.00"])
}

test "Lineup and Catalog tell of the limit that was searched with, and of none if it's blank" {
  set_time_limit(120s)
  tab = open_store(store())
  unmarked: List<Text> = ["Cube In the lineup", "Tube In the lineup", "Bin"]
  expect (shelf(tab), yearly_cost(tab)) == (["Cube", "Tube", "Oversize"], "$13 a year")
  tab.click("Your data")
  set(tab, field, "31")
  tab.click("Lineup")
  expect limit_line(tab) == ""
  tab.click("Catalog")
  expect column(tab, 1) == unmarked

  search(tab)
  expect column(tab, 1) == ["Cube In the lineup", "Tube Too long", "Bin"]
  expect tab.texts(css("tbody tr:nth-child(2) > *"))[1..5]
    == ["32 × 3 × 3 in", "$2.00", "1", "−$37"]
  tab.click("Lineup")
  expect limit_line(tab) == "The longest box allowed is 31 in, and 1 box in the catalog is over it."

  tab.click("Your data")
  set(tab, field, "")
  search(tab)
  expect (yearly_cost(tab), limit_line(tab)) == ("$13 a year", "")
  tab.click("Catalog")
  expect column(tab, 1) == unmarked
}

test "a metric store's limit is in centimeters, whatever unit a box is written in" {
  var inputs = store(longest_box: 30.47)
  inputs.settings.units = :metric
  inputs.boxes = "Cube,5,5,5,1\nRod,304.7 mm,3,3,2\nFoot,3,3,1 ft,1"
  tab = open_store(inputs)
  expect shelf(tab) == ["Cube", "Rod", "Oversize"]
  expect limit_line(tab)
    == "The longest box allowed is 30.47 cm, and 1 box in the catalog is over it."
}

test "a box whose inside is on the limit isn't too long" {
  set_time_limit(120s)
  var inputs = store(longest_box: 32)
  if each(false, true) { inputs.settings.wall = 0.13 }
  expect yearly_cost(open_store(inputs)) == "$13 a year"
}

test "a box that's a hundredth over is too long, whichever column has its longest side" {
  set_time_limit(120s)
  var inputs = store(longest_box: 31.99)
  inputs.boxes = inputs.boxes.replace("32,3,3", each("32,3,3", "3,32,3", "3,3,32"))
  expect yearly_cost(open_store(inputs)) == "$50 a year"
}

fn two_mugs(longest_box: BoxLength?) -> Inputs {
  inputs = store(longest_box: longest_box)
  Inputs { ..inputs, orders: "A,MUG,2", boxes: "{inputs.boxes}\nSleeve,14,4,4,1" }
}

test "an order goes in a dearer box if its cheapest is too long" {
  set_time_limit(120s)
  free = open_store(two_mugs(none))
  expect (shelf(free), yearly_cost(free)) == (["Sleeve", "Oversize"], "$5 a year")
  tab = open_store(two_mugs(12))
  expect (shelf(tab), yearly_cost(tab)) == (["Bin", "Oversize"], "$23 a year")
  expect limit_line(tab)
    == "The longest box allowed is 12 in, and 2 boxes in the catalog are over it."
}

test "if every box is too long, every order is oversize" {
  tab = open_store(store(longest_box: 4))
  expect (shelf(tab), yearly_cost(tab)) == (["Oversize"], "$90 a year")
  expect tab.texts(css(".slot-use")) == ["2 orders"]
  expect limit_line(tab).ends_with(" 3 boxes in the catalog are over it.")
}

test "a pinned box is stocked even if it's too long, and Lineup warns of it" {
  set_time_limit(120s)
  tab = open_store(store(longest_box: 31))
  tab.click("Catalog")
  tab.click("Pin Tube")
  tab.click("Pin Cube")
  search(tab)
  expect column(tab, 1) == ["Cube In the lineup", "Tube In the lineup Too long", "Bin"]
  tab.click("Lineup")
  expect (shelf(tab), yearly_cost(tab)) == (["Cube", "Tube", "Oversize"], "$13 a year")
  expect tab.texts(css(".long-pins")) == [
    "This lineup has 1 pinned box that's too long: Tube. A box stays for as long as it's pinned.",
  ]

  tab.click("Unpin Tube")
  search(tab)
  expect (shelf(tab), yearly_cost(tab)) == (["Cube", "Oversize"], "$50 a year")
  expect tab.count(css(".long-pins")) == 0
}

test "a limit saves nothing by leaving an order oversize, however low the charge is" {
  var inputs = store(longest_box: 31)
  inputs.settings.oversize_charge = 0.01
  expect yearly_cost(open_store(inputs)) == "$13 a year"
}

test "Compare prices today's boxes, whatever their lengths" {
  boxes = "Cube,5,5,5,1,0,yes\nTube,32,3,3,2,0,yes\nBin,12,12,12,3"
  tab = open_store(Inputs { ..store(longest_box: 31), boxes })
  tab.click("Compare")
  expect tab.texts(css(".description strong")) == ["Stocked today", "Run 1"]
  expect tab.texts(css(".total")) == ["$13", "$50"]
}

test "Compare prices an earlier run with a long box, and going back to it lifts the limit" {
  set_time_limit(120s)
  tab = open_store(store())
  tab.click("One size fewer")
  tab.click("Your data")
  set(tab, field, "31")
  search(tab)
  tab.click("Compare")
  expect tab.texts(css(".total")) == ["$13", "$50"]
  expect tab.texts(css(".differs")) == ["Tube"]
  tab.click("Go back to Run 1")
  wait(1s)
  expect tab.texts(css(".total")) == ["$13", "$50"]
  expect tab.texts(css(".change")) == ["Same", "+$37"]
}

fn search_within(tab: BrowserTab, limit: Str) {
  tab.click("Your data")
  set(tab, field, limit)
  search(tab)
  tab.click("Compare")
}

// What each run was asked for, and what it costs.
fn runs(tab: BrowserTab) -> Text { tab.texts(css(".asked, .total")).join(", ") }

// Returns what the run costs, and what "Longest box" then has.
fn go_back(tab: BrowserTab, run: Int, unit: Str = "in") -> (Text, Text) {
  tab.click("Go back to Run {run}")
  wait(1s)
  tab.click(role(:tab, "Lineup"))
  cost = yearly_cost(tab)
  tab.click("Your data")
  limit = tab.value("Longest box ({unit})")
  tab.click("Compare")
  (cost, limit)
}

test "a run keeps its limit, and going back to it sets that limit again" {
  set_time_limit(120s)
  both = "Room for 6, $13, Room for 6 · longest box 31 in, $50"
  tab = open_store(store())
  search_within(tab, "31")
  expect runs(tab) == both
  expect (go_back(tab, 1), runs(tab)) == (("$13 a year", ""), both)
  expect (go_back(tab, 2), runs(tab)) == (("$50 a year", "31.00"), both)

  // Each of these searches again at 31.
  second = open_tab("/")
  reload(tab)
  for it in [tab, second] {
    expect it.texts(css(".since-last")) == ["Run 2 costs $37 more than run 1."]
    it.click("Compare")
    expect runs(it) == both
  }
}

test "a new limit and a new charge are both used by the next search" {
  set_time_limit(120s)
  tab = open_settings(store())
  set(tab, "Oversize charge ($)", "50")
  search_within(tab, "31")
  expect runs(tab) == "Room for 6, $13, Room for 6 · longest box 31 in, $55"
  tab.click(role(:tab, "Lineup"))
  expect yearly_cost(tab) == "$55 a year"
}

test "Compare describes a run by its room, its limit, its pins and its bans" {
  set_time_limit(120s)
  tab = open_saved([
    ("inputs", json.encode(store(longest_box: 31))),
    ("choices", `{"slots":5,"pinned":["Cube"],"banned":["Bin"]}`),
  ])
  tab.click("Compare")
  expect runs(tab) == "Room for 5 · longest box 31 in · pinned Cube · banned Bin, $50"
}

fn current_run(tab: BrowserTab) -> List<Text> { tab.texts(css(".description:has(.badge) strong")) }

test "going back to a run sets its limit even if a problem then stops the search" {
  set_time_limit(120s)
  tab = open_store(store())
  search_within(tab, "31")
  tab.click("Your data")
  tab.type("Past orders", "A,JUG")
  tab.click("Compare")
  tab.click("Go back to Run 1")
  wait(1s)
  expect (tab.value(field), refusals(tab)) == ("", ["Line 1: “JUG” isn't among the products."])
  tab.click("Compare")
  expect current_run(tab) == ["Run 2"]

  tab.click("Your data")
  tab.type("Past orders", store().orders)
  search(tab)
  expect yearly_cost(tab) == "$13 a year"
  tab.click("Compare")
  expect current_run(tab) == ["Run 1"]
  expect runs(tab) == "Room for 6, $13, Room for 6 · longest box 31 in, $50"
}

test "runs are saved with each limit beside its choices, and are read back that way" {
  set_time_limit(120s)
  choices = `"choices":{"slots":6,"pinned":[],"banned":[]}`
  limit = `"limit":{"length":31.00,"units":"imperial"}`
  first = "\{\"number\":1,{choices},\"boxes\":[\"Cube\"],{limit}}"
  tab = open_saved([("inputs", json.encode(store())), ("runs", "[{first}]")])
  tab.click("Compare")
  expect runs(tab) == "Room for 6 · longest box 31 in, $50, Room for 6, $13"
  expect tab.stored(:local, "runs")
    == "[{first},\{\"number\":2,{choices},\"boxes\":[\"Cube\",\"Tube\"]}]"
}

test "after a change of units, a run's limit keeps its length and not its number" {
  set_time_limit(120s)
  tab = open_settings(store(longest_box: 14))
  tab.type("Units", "Centimeters and kilograms")
  set(tab, "Longest box (cm)", "14")
  search(tab)
  tab.click("Compare")
  expect tab.texts(css(".asked"))
    == ["Room for 6 · longest box 14 in", "Room for 6 · longest box 14 cm"]
  expect go_back(tab, 1, unit: "cm").1 == "35.56"

  // The results that Compare shows are still in centimeters.
  tab.click("Your data")
  tab.type("Units", "Inches and pounds")
  tab.click("Compare")
  expect go_back(tab, 2).1 == "5.51"
  expect tab.texts(css(".asked")).map(asked => asked.cut_text("box ").1 else "").join(", ")
    == "35.56 cm, 14 cm, 5.51 in"
}

test "a run that was saved before runs had limits has none, whatever the setting is" {
  set_time_limit(120s)
  choices = `{"slots":6,"pinned":[],"banned":[]}`
  tab = open_saved([
    ("inputs", json.encode(store(longest_box: 31))),
    ("runs", "[\{\"number\":1,\"choices\":{choices},\"boxes\":[\"Cube\",\"Tube\"]}]"),
  ])
  tab.click("Compare")
  expect runs(tab) == "Room for 6, $13, Room for 6 · longest box 31 in, $50"
  expect go_back(tab, 1) == ("$13 a year", "")
}

test "two tabs that search at once with different limits both keep their runs" {
  set_time_limit(120s)
  first = open_settings(store())
  second = open_tab("/")
  wait(1s)
  second.click("Your data")
  set(first, field, "31")
  first.click("Run the search")
  set(second, field, "4")
  expect first.is_visible("Stop")
  search(second)
  for tab in [first, second] {
    tab.click("Compare")
    expect tab.texts(css(".total")).sorted() == ["$13", "$50", "$90"]
  }
}

test "on the sample, a run with a limit of 14 is compared with the one that had none" {
  set_time_limit(240s)
  tab = open_tab("/")
  wait(1s)
  search_within(tab, "14")
  expect tab.texts(css(".total")) == ["$159,702", "$127,869", "$136,801"]
}

fn open_sample(longest_box: BoxLength) -> BrowserTab {
  open_store(Inputs { ..sample.store(), settings: Settings { longest_box } })
}

test "the sample store costs what it did with a limit of 24, and more with one of 14" {
  set_time_limit(120s)
  roomy = open_sample(24)
  expect yearly_cost(roomy) == "$127,869 a year"
  expect limit_line(roomy).ends_with(" 0 boxes in the catalog are over it.")
  tab = open_sample(14)
  expect yearly_cost(tab) == "$136,801 a year"
  expect limit_line(tab)
    == "The longest box allowed is 14 in, and 15 boxes in the catalog are over it."
}

const field = "Longest box (in)"

fn open_settings(inputs: Inputs) -> BrowserTab {
  tab = open_store(inputs)
  tab.click("Your data")
  tab
}

test "a limit can be from 0.01 to 1,000, or be blanked again" {
  set_time_limit(120s)
  tab = open_settings(store())
  expect tab.value(field) == ""
  for (typed, cost) in [("0.01", "$90"), ("1000", "$13"), ("31.99", "$50"), ("", "$13")] {
    set(tab, field, typed)
    search(tab)
    expect yearly_cost(tab) == "{cost} a year"
    tab.click("Your data")
  }
}

test "any other limit is refused, and the one before it stays" {
  set_time_limit(120s)
  tab = open_settings(store(longest_box: 31))
  for typed in ["0", "-1", "1001", "long", "1000.01", "31.999"] {
    set(tab, field, typed)
    expect tab.count(css("input:invalid")) == 1
    tab.press("tab")
    wait(1s)
    expect tab.value(field) == "31.00"
    expect tab.screen().contains("Longest box (in): This isn't valid.")
    expect not tab.is_visible("Run the search")
  }

  // Saving another setting doesn't lose it either.
  set(tab, "Days of orders", "73")
  search(tab)
  expect yearly_cost(tab) == "$250 a year"
}

test "a limit shows in another tab, and outlasts that tab's settings and a reload" {
  set_time_limit(120s)
  first = open_settings(store())
  second = open_tab("/")
  wait(1s)
  second.click("Your data")
  set(first, field, "31")
  wait(1s)
  expect second.value(field) == "31.00"

  set(second, "Days of orders", "73")
  wait(1s)
  reload(first)
  expect yearly_cost(first) == "$250 a year"
  first.click("Your data")
  expect first.value(field) == "31.00"
}

test "changing the units blanks the limit, and Undo brings it back" {
  set_time_limit(120s)
  tab = open_settings(store())
  set(tab, field, "31")
  tab.type("Units", "Centimeters and kilograms")
  expect tab.value("Longest box (cm)") == ""
  expect tab.has_text(css(".toast"), "longest box")
  tab.click("Undo")
  expect tab.value(field) == "31.00"
  search(tab)
  expect yearly_cost(tab) == "$50 a year"
}

test "data that was saved before there was a limit opens with none" {
  set_time_limit(120s)
  tables = `"products":"OAR,30,2,2,3","orders":"B,OAR","boxes":"Tube,32,3,3,2","rates":"4,6"`
  settings = `{"units":"imperial","currency":"euro","days":365,"padding":0,"wall":0,"divisor":139,"filler_price":0,"oversize_charge":45,"usual_zone":"2"}`
  tab = open_saved([("inputs", "\{{tables},\"settings\":{settings}}")])
  expect yearly_cost(tab) == "€8 a year"
  tab.click("Your data")
  expect (tab.value(field), tab.value("Usual zone")) == ("", "2")
}
