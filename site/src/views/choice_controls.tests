import test_tabs { css }
import ../reading/inputs { Inputs }
import ../testing/page { chips, open_store, receipt, reload, search, shelf, yearly_cost }
import ../testing/tiny_store { open_tiny_store, tiny_inputs }

with test_tabs

test "a pinned box is stocked and a banned one isn't, even after a reload" {
  tab = open_tiny_store()
  tab.click("Pin Flat")
  for _ in 0..4 { tab.click("One size fewer") }
  search(tab)
  expect shelf(tab) == ["Cube", "Flat", "Oversize"]
  tab.click("Ban Cube")
  search(tab)
  reload(tab)
  expect shelf(tab) == ["Flat", "Big", "Oversize"]
  expect yearly_cost(tab) == "$442 a year"
  expect chips(tab) == ["Pinned: Flat", "Banned: Cube"]
  tab.click("Allow Cube")
  tab.click("Unpin Flat")
  search(tab)
  expect shelf(tab) == ["Cube", "Big", "Oversize"]
}

test "banning a pinned box unpins it, and the changes can be discarded" {
  tab = open_tiny_store()
  tab.click("Pin Cube")
  tab.click("Ban Cube")
  expect chips(tab) == ["Banned: Cube"]
  tab.click("Discard")
  expect (tab.count(css(".chips")), tab.count(css(".run-bar"))) == (0, 0)
}

test "the pins can't outnumber the places on the shelf" {
  tab = open_tiny_store()
  tab.click("Pin Cube")
  tab.click("Pin Flat")
  for _ in 0..5 { tab.click("One size fewer") }
  tab.click("Pin Big")
  expect tab.is_visible("Room for 2 sizes") and tab.count(css(".toast")) == 2
  expect chips(tab) == ["Pinned: Cube", "Pinned: Flat"]
}

test "banning the only box saves nothing, however low the oversize charge is" {
  var inputs = Inputs { ..tiny_inputs(), orders: "1,MUG", boxes: "Big,10,10,6,1" }
  inputs.settings.oversize_charge = 0.01
  tab = open_store(inputs)
  expect yearly_cost(tab) == "$69 a year"
  tab.click("Ban Big")
  search(tab)
  expect tab.texts(css("h1")) == ["With 0 box sizes, shipping costs $69 a year"]
  expect tab.is_visible("The smallest box that it fits is Big, which isn't in this lineup.")
  expect receipt(tab) == ["$13.75"]
  expect tab.has_text(css(".billing"), "the dearest box")
}

test "a pin takes no place in the lineup once its box has left the catalog" {
  tab = open_tiny_store()
  tab.click("Pin Cube")
  tab.click("Your data")
  tab.type("Box catalog", "Big,10,10,6,1")
  search(tab)
  expect shelf(tab) == ["Big", "Oversize"]
  expect chips(tab) == ["Pinned: Cube (not in the catalog)"]
  expect tab.count(css(".run-bar")) == 0
  tab.click("Unpin Cube")
  expect tab.count(css(".chips")) == 0
}

test "undoing one pin or one ban keeps the others, even after a reload" {
  set_time_limit(120s)
  tab = open_tiny_store()
  tab.click("Catalog")
  for label in ["Pin Cube", "Ban Big", "Pin Huge", "Ban Flat"] { tab.click(label) }
  (undone, kept) = each(
    ("Pin Cube", "Pinned: Huge, Banned: Big, Banned: Flat"),
    ("Ban Big", "Pinned: Cube, Pinned: Huge, Banned: Flat"),
  )
  tab.click(undone)
  reload(tab)
  expect chips(tab).join(", ") == kept
}

test "a ban and the runs outlast a search of a catalog that lacks their boxes" {
  set_time_limit(120s)
  tab = open_tiny_store()
  tab.click("Ban Big")
  search(tab)
  for catalog in ["Crate,20,10,5,1", tiny_store.boxes] {
    tab.click("Your data")
    tab.type("Box catalog", catalog)
    search(tab)
  }

  expect shelf(tab) == ["Cube", "Flat", "Huge", "Oversize"]
  tab.click("Compare")
  expect tab.texts(css(".description strong")) == ["Stocked today", "Run 1", "Run 2"]
}

test "no change of the data lifts a pin or a ban" {
  set_time_limit(240s)
  tab = open_tiny_store()
  tab.click("Pin Flat")
  tab.click("Ban Big")
  tab.click("Your data")
  match each("the sample", "another catalog", "capitals") {
    "the sample" => tab.click("Load the sample store")
    "another catalog" => tab.type("Box catalog", "Crate,20,10,5,1")
    else => tab.type("Box catalog", tiny_store.boxes.upper_ascii())
  }

  search(tab)
  reload(tab)
  expect chips(tab) == ["Pinned: Flat (not in the catalog)", "Banned: Big (not in the catalog)"]
}
