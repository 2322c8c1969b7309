import test_tabs { css, role }
import ../reading/inputs { Inputs }
import ../testing/mug_and_oar
import ../testing/page { open_store, receipt, search, shelf, yearly_cost }
import ../testing/tiny_store { open_tiny_store, tiny_inputs }

with test_tabs

test "a box lists its orders, and prices the air in each" {
  tab = open_tiny_store()
  tab.click("Show Cube")
  expect tab.texts(css(".order-ids")) == ["Orders A1, A2, A3"]
  tab.click("Show Big")
  expect tab.texts(css(".order-ids")) == ["Order C1"]
  expect tab.texts(css(".contents strong")) == ["2 × Mug", "Book"]
  expect tab.texts(css(".contents small")) == ["4 × 4 × 4 in, padded 0.5 in", "10 × 8 × 1 in"]
  expect receipt(tab) == ["$1.00", "$6.00", "$2.00", "$2.70", "$11.70"]
  expect tab.texts(css(".billing"))
    == ["It weighs 4 lb, and its bulk counts as 6 lb. It goes at the Standard rate for 6 lb."]
}

test "a mug is drawn at four fifths of its box's size, and its padding reaches the walls" {
  tab = open_tiny_store()
  tab.click("Show Cube")

  // The lid's corners are 57.7 from the middle each way, turned by 32° and tilted by 26°.
  lid = "-18.4,-86.8 79.6,-59.9 18.4,-17.0 -79.6,-43.8"
  expect tab.attribute(css(".stage .rim .face-level"), "points") == lid
  expect tab.attribute(css(".stage .padding.near .face-level"), "points") == lid
  expect tab.attribute(css(".stage .item .face-level"), "points")
    == "-14.7,-69.4 63.6,-48.0 14.7,-13.6 -63.6,-35.1"
}

test "the samples are the most common first, and each is packed a step at a time" {
  set_time_limit(120s)
  tab = open_store(Inputs { ..tiny_inputs(), boxes: "Big,10,10,6,1" })
  expect tab.texts(css(".sample strong")) == ["3 orders", "1 order", "1 order"]
  expect tab.texts(css(".sample small")) == ["Mug", "Book", "2 × Mug, Book"]
  tab.click(css(".sample:last-child"))
  expect (tab.count(css(".stage .item")), tab.texts(css("output"))) == (3, ["Step 3 of 3: Book"])
  tab.type("Packing step", "2")
  expect (tab.count(css(".stage .item")), tab.texts(css("output"))) == (2, ["Step 2 of 3: Mug"])
  tab.click(css(".sample:first-child"))
  expect tab.count(css(".stage .item")) == 1
  expect tab.texts(css(".receipt .total dd")) == ["$13.75"]
}

test "the box turns while it's dragged, and stops when it's let go" {
  set_time_limit(120s)
  tab = open_tiny_store()
  (stage, lid) = (css(".stage"), css(".stage .rim .face-level"))
  before = tab.attribute(lid, "points")
  tab.point_at(stage, 50, 50)
  tab.pointer_down()
  tab.point_at(stage, 80, 50)
  tab.pointer_up()
  tab.point_at(stage, 150, 90)
  expect tab.attribute(lid, "points") != before
  tab.press_in(stage, "left")
  expect tab.attribute(lid, "points") == before
}

test "an order that costs the same in two boxes goes in the smaller, and the other says so" {
  set_time_limit(120s)
  var inputs = mug_and_oar.store()
  inputs.boxes = "Roomy,6,6,6,1\n{inputs.boxes}"
  tab = open_store(inputs)
  tab.click("Catalog")
  for name in ["Roomy", "Cube"] { tab.click("Pin {name}") }
  search(tab)
  tab.click("Lineup")
  expect shelf(tab) == ["Cube", "Roomy", "Tube", "Oversize"]
  expect tab.texts(css(".slot-use"))[..2] == ["1 order, 51% full", "0 orders"]
  expect yearly_cost(tab) == "$13 a year"
  tab.click("Show Roomy")
  expect tab.is_visible("No order is cheapest in this box.")
}

test "an oversize order says why, and what it's charged" {
  (orders, reason) = each(
    ("1,OAR", "No arrangement was found in any box of the catalog."),
    (
      "1,BOOK,6",
      "It fits a box in the catalog, but is then too heavy or too bulky for every rate.",
    ),
    ("1,MUG,1000000", "It has more than the 120 items that this page will arrange."),
  )
  tab = open_store(Inputs { ..tiny_inputs(), orders })
  expect tab.texts(css(".no-fit p")) == [reason]
  expect receipt(tab) == ["$30.00"]
}

test "the tenth combination of items is on a second page" {
  orders = List.filled_by(10, i => "{i},PEG,{i + 1}").join("\n")
  tab = open_store(Inputs { ..tiny_inputs(), products: "PEG,1,1,1,0.1", orders })
  expect tab.count(css(".sample")) == 9
  tab.click(css(".gallery nav button", text: "2"))
  tab.click(css(".sample"))
  expect tab.texts(css(".contents strong")) == ["10 × PEG"]
}

test "an oversize order names the box that sets its cost, and says if it's banned" {
  set_time_limit(120s)
  tab = mug_and_oar.open_with_just_cube(mug_and_oar.with_crate())
  named = "That's its cost in Crate, the dearest box that it fits."
  why = "Your oversize charge is less, and would reward a lineup for leaving it out."
  tab.click(role(:tab, "Orders"))
  tab.click("Open order B")
  expect receipt(tab) == ["$220.00"]
  expect tab.texts(css(".billing")) == ["{named} Crate is banned, but still counts. {why}"]

  tab.click("Close")
  tab.click(role(:tab, "Lineup"))
  tab.click("Show Oversize")
  expect tab.texts(css(".billing")) == ["{named} Crate is banned, but still counts. {why}"]
  tab.click("Allow Crate")
  expect tab.texts(css(".billing")) == ["{named} {why}"]
}

test "no box is named for an oversize order that costs just the charge" {
  set_time_limit(120s)
  var inputs = mug_and_oar.with_crate()
  inputs.settings.oversize_charge = 220
  tab = mug_and_oar.open_with_just_cube(inputs)
  tab.click("Show Oversize")
  expect tab.texts(css(".billing"))
    == ["That's your oversize charge, and it counts toward the yearly cost."]
}
