import json
import test_tabs { BrowserTab, css, open_tab, wait }
import ../reading/inputs { Inputs, Source }
import ../testing/mug_and_oar
import ../testing/page { open_store, receipt, refusals, reload, search, set, yearly_cost }
import ../testing/tiny_store { open_tiny_store }

with test_tabs

test "what's pasted is counted, and is still there after a reload" {
  set_time_limit(120s)
  tab = open_tab("/")
  wait(1s)
  tab.click("Your data")
  tab.type("Past orders", tiny_store.orders)
  tab.type("Products", tiny_store.products)
  tab.type("Box catalog", tiny_store.boxes)
  tab.type("Carrier rates", tiny_store.rates)
  set(tab, "Days of orders", "73")
  set(tab, "Filler ($ per cubic foot)", "17.28")
  set(tab, "Oversize charge ($)", "30")
  set(tab, "Bulk divisor", "100")
  set(tab, "Cardboard (in)", "0")
  search(tab)
  reload(tab)
  expect yearly_cost(tab) == "$303 a year"
  tab.click("Your data")
  expect tab.texts(css(".source .badge")) == ["3 products", "6 orders", "4 boxes", "4 rates"]
}

test "an order for an unknown product stops the search until it's mended" {
  set_time_limit(120s)
  tab = open_tiny_store()
  tab.click("Your data")
  tab.type("Past orders", "A1,MUG\nA2,JUG")
  expect refusals(tab) == ["Line 2: “JUG” isn't among the products."]
  expect not tab.is_visible("Run the search")
  reload(tab)
  tab.type("Past orders", "A1,MUG\nA2,MUG")
  search(tab)
  expect tab.texts(css("h1")) == ["With 1 box size, shipping costs $45 a year"]
}

test "clearing the tables can be undone, even after a second press" {
  tab = open_tiny_store()
  tab.click("Your data")
  tab.click("Clear the tables")
  tab.click("Clear the tables")
  expect tab.value("Products") == ""
  expect tab.is_visible("A search needs all four tables, with no problems.")
  tab.click("Undo")
  expect tab.value("Products") == tiny_store.products
  expect tab.count(css(".run-bar")) == 0
}

test "a dropped file replaces its table, unless it isn't text" {
  tab = open_tiny_store()
  tab.click("Your data")
  tab.add_file("orders.csv", "text/csv", "Z9,BOOK".bytes)
  tab.add_file("orders.xlsx", "text/csv", [0xff, 0xfe, 0x00])
  for name in ["orders.csv", "orders.xlsx"] {
    tab.drop_files(css(".source-orders"), [name])
    wait(1s)
    expect tab.value("Past orders") == "Z9,BOOK"
  }

  expect tab.has_text(css(".toast"), "isn't plain text")
}

const one_file = "A table takes one file, so nothing has changed."

test "two files that are dropped together change nothing, and one replaces the table" {
  set_time_limit(120s)
  tab = open_store(Inputs { ..mug_and_oar.store(), orders: "Z,MUG" })
  tab.click("Your data")
  tab.add_file("may.csv", "text/csv", "order,sku\nA,MUG\nB,OAR".bytes)
  tab.add_file("june.csv", "text/csv", "order,sku\nC,MUG\nD,OAR\nE,MUG".bytes)
  tab.drop_files(css(".source-orders"), ["may.csv", "june.csv"])
  wait(1s)
  expect tab.value("Past orders") == "Z,MUG"
  expect tab.has_text(css(".toast"), one_file)

  tab.drop_files(css(".source-orders"), ["june.csv"])
  wait(1s)
  search(tab)
  expect yearly_cost(tab) == "$18 a year"
}

test "oversize orders can't be made free" {
  tab = open_tiny_store()
  tab.click("Your data")
  set(tab, "Oversize charge ($)", "0")
  reload(tab)
  expect yearly_cost(tab) == "$303 a year"
}

test "results keep their own settings until the next search" {
  tab = open_tiny_store()
  tab.click("Your data")
  set(tab, "Days of orders", "365")
  tab.type("Currency", "€")
  tab.click("Lineup")
  expect yearly_cost(tab) == "$303 a year"
  search(tab)
  expect yearly_cost(tab) == "€61 a year"
}

test "data that can't be saved can still be searched" {
  tab = open_tiny_store()
  tab.set_storage_full(true)
  tab.click("Your data")
  tab.type("Past orders", "B1,BOOK")
  expect tab.has_text(css(".alert"), "a reload will lose it")
  search(tab)
  expect yearly_cost(tab) == "$27 a year"
}

test "two tabs that edit different tables keep each other's work" {
  set_time_limit(120s)
  first = open_tiny_store()
  second = open_tab("/")
  first.click("Your data")
  second.click("Your data")
  first.type("Past orders", "B1,BOOK")
  second.type("Carrier rates", "10,1")
  wait(1s)
  expect (first.value("Carrier rates"), second.value("Past orders")) == ("10,1", "B1,BOOK")
}

test "a search that's stopped, or that the data changes under, is offered again" {
  set_time_limit(120s)
  tab = open_tab("/")
  tab.click("Stop")
  tab.click("Run the search")
  tab.click("Your data")
  tab.type("Past orders", "1,TEA")
  wait(1s)
  search(tab)
  expect tab.count(css(".closed-box")) == 1
}

test "a metric store is measured and priced in its own units" {
  set_time_limit(120s)
  tab = open_tiny_store()
  tab.click("Your data")
  tab.type("Units", "Centimeters and kilograms")
  tab.type("Past orders", "1,BOOK")
  tab.type("Box catalog", "Crate,49.4,39.4,194 mm,1")
  search(tab)

  // Outside, it's 50 × 40 × 20 cm, or 8 kg of bulk. Inside, 37.68 liters are empty.
  expect tab.texts(css(".slot-size"))[0] == "49.4 × 39.4 × 19.4 cm"
  expect receipt(tab) == ["$1.00", "$4.00", "$8.00", "$1.21", "$14.21"]
}

test "a column that isn't understood is pointed out" {
  tab = open_tiny_store()
  tab.click("Your data")
  tab.type("Past orders", "order,sku,How many\n1,MUG,4")
  expect tab.is_visible("Columns that aren't used: How many")
}

test "a bulk divisor that's for the other units is pointed out" {
  set_time_limit(120s)
  tab = open_tiny_store()
  tab.click("Your data")
  set(tab, "Bulk divisor", "5000")
  expect tab.texts(css(".odd-divisor")) == [
    "5000 isn't a usual divisor for inches and pounds. Check that it isn't for the other units.",
  ]
}

test "Settings warns of just the divisors that a rate's own line refuses" {
  set_time_limit(120s)
  tab = open_tiny_store()
  tab.click("Your data")
  tab.type("Units", each("Inches and pounds", "Centimeters and kilograms"))
  for divisor in ["1", "139", "999", "1000", "5000", "100000"] {
    tab.type("Carrier rates", "10,5,Post,{divisor}")
    set(tab, "Bulk divisor", divisor)
    expect tab.count(css(".odd-divisor")) == tab.count(css(".problems li"))
  }
}

test "a file that's dropped on the wrong table can be taken back" {
  set_time_limit(120s)
  tab = open_tiny_store()
  tab.click("Your data")
  tab.add_file("orders.csv", "text/csv", "Z9,BOOK".bytes)
  tab.drop_files(css(".source-products"), ["orders.csv"])
  wait(1s)
  tab.click("Undo")
  expect tab.value("Products") == tiny_store.products
}

test "the settings that a change of units resets can be had back" {
  set_time_limit(120s)
  tab = open_tiny_store()
  tab.click("Your data")
  tab.type("Units", "Centimeters and kilograms")
  tab.click("Undo")
  expect tab.value("Filler ($ per cubic foot)") == "17.28"
}

test "Undo doesn't lose what was pasted since" {
  set_time_limit(120s)
  tab = open_tiny_store()
  tab.click("Your data")
  tab.click("Clear the tables")
  tab.type("Products", "JUG,1,1,1,1")
  tab.click("Undo")
  tab.click("Redo")
  expect tab.value("Products") == "JUG,1,1,1,1"
}

// Each way in which the page writes over what staff entered.
type Overwrite = clear | sample | file | units

fn Overwrite.carry_out(self, tab: BrowserTab) {
  match self {
    :clear => tab.click("Clear the tables")
    :sample => tab.click("Load the sample store")
    :units => tab.type("Units", "Centimeters and kilograms")
    :file => {
      tab.add_file("orders.csv", "text/csv", "Z9,BOOK".bytes)
      tab.drop_files(css(".source-orders"), ["orders.csv"])
    }
  }

  wait(1s)
}

fn saved_in(tab: BrowserTab) -> Inputs { json.decode<Inputs>(tab.stored(:local, "inputs") else "") }

test "whatever the page overwrites can be had back, and so can another tab's work since" {
  set_time_limit(240s)
  overwrite = each(Overwrite.all)
  tab = open_tiny_store()
  other = open_tab("/")
  for it in [tab, other] { it.click("Your data") }
  overwrite.carry_out(tab)
  other.type("Carrier rates", "10,1")
  wait(1s)
  edited = saved_in(tab)

  tab.click("Undo")
  rates = if overwrite is :clear | :sample { tiny_store.rates } else { "10,1" }
  expect saved_in(tab) == Inputs { ..tiny_store.tiny_inputs(), rates }
  tab.click("Redo")
  expect saved_in(tab) == edited
}

test "a table has all that was dropped on it, or else nothing changes and the page says why" {
  set_time_limit(240s)
  source = each(Source.all)
  tab = open_tiny_store()
  tab.click("Your data")
  names = List.filled_by(4, i => "{i}.csv")
  for name in names { tab.add_file(name, "text/csv", name.bytes) }

  var expected = saved_in(tab)
  for count in reverse 1..=names.size {
    tab.drop_files(css(".source-{source.name}"), names[..count].map(name => name[..]))
    wait(1s)
    if count == 1 { expected.text_of(source) = names[0] }
    expect saved_in(tab) == expected
    expect tab.has_text(css(".toast"), one_file) == (count > 1)
    expect tab.has_text(css(".toast"), "has replaced") == (count == 1)
    wait(1m)
  }
}

test "a quantity under an unknown heading stops the search, unless another column has it" {
  set_time_limit(120s)
  tab = open_store(mug_and_oar.store())
  tab.click("Your data")
  for heading in ["qty_ordered", "quantity-purchased", "Item Quantity"] {
    tab.type("Past orders", "order,sku,{heading}\nA,MUG,8")
    expect refusals(tab)
      == ["Line 1: “{heading}” isn't read as the quantity. Head the right column “quantity”."]
    expect not tab.is_visible("Run the search")
  }

  tab.type("Past orders", "order,sku,quantity,qty_refunded\nA,MUG,1,0")
  expect tab.is_visible("Columns that aren't used: qty_refunded")
  search(tab)
  expect tab.texts(css(".receipt .total dd")) == ["$5.00"]
}

test "a column that's headed twice stops the search" {
  set_time_limit(120s)
  tab = open_store(mug_and_oar.store())
  tab.click("Your data")
  (label, text, both) = each(
    (
      "Products",
      "sku,length,width,height,weight (lb),weight (oz)\nMUG,4,4,4,2,8\nOAR,30,2,2,3,0",
      "“weight (lb)” and “weight (oz)”",
    ),
    ("Carrier rates", "up to,price,price\n30,5,2", "“price” and “price”"),
  )
  tab.type(label, text)
  expect refusals(tab)
    == ["Line 1: {both} may add up or repeat each other. Keep one, with the whole value in it."]
  expect not tab.is_visible("Run the search")
}

test "a box's length and its inside length aren't one column headed twice" {
  set_time_limit(120s)
  tab = open_store(mug_and_oar.store())
  tab.click("Your data")
  tab.type("Box catalog", "box,length,inside length,width,height,price\nCube,5.5,5,5,5,0.50")
  search(tab)
  expect tab.texts(css(".slot-size"))[0] == "5 × 5 × 5 in"
}
