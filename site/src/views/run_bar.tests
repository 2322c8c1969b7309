import test_tabs { css }
import ../reading/inputs { Inputs }
import ../testing/page { open_store, search }

with test_tabs

// Each order has 120 items, so it counts as 6,000 boxes before any are added.
fn store(orders: Int, boxes: Int) -> Inputs {
  Inputs {
    products: List.filled_by(100, i => "P{i},1,1,1,1").join("\n"),
    orders: List
      .filled_by(orders, i => "{i},P0,{1 + i / 99}\n{i},P{1 + i % 99},{119 - i / 99}")
      .join("\n"),
    boxes: List.filled_by(boxes, i => "B{i},2,2,2,1").join("\n"),
    rates: "2,4",
  }
}

test "a store that's too large is refused before the wait, and its tables are left to cut down" {
  set_time_limit(240s)
  (inputs, news) = each(
    (
      store(8000, 251),
      "8,000 different orders and 251 boxes. Cut down the past orders, or the catalog to 250 boxes.",
    ),
    (store(8333, 1), "8,333 different orders and 1 box. Cut down the past orders."),
  )
  tab = open_store(inputs)
  expect tab.texts(css(".run-bar")) == ["This store is too large to search, with {news}"]
  expect (tab.value("Past orders"), tab.value("Box catalog")) == (inputs.orders, inputs.boxes)

  tab.type("Past orders", "A,P0")
  search(tab)
  expect tab.texts(css("h1")) == ["With 1 box size, shipping costs $61 a year"]
}
