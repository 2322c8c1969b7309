import test_tabs { css }
import ../reading/inputs { Inputs }
import ../testing/page { column, open_store }
import ../testing/tiny_store { open_tiny_store, tiny_inputs }

with test_tabs

test "every order is listed once, with its box and its cost, and opens to its packing" {
  tab = open_tiny_store()
  tab.click("Orders")
  expect column(tab, 1) == ["B1", "A1", "C1", "A2", "A3", "D1"]
  expect column(tab, 3) == ["Flat", "Cube", "Big", "Cube", "Cube", "Oversize"]
  expect column(tab, 4) == ["50%", "100%", "55%", "100%", "100%", ""]
  expect column(tab, 5) == ["$0.80", "$0.00", "$4.70", "$0.00", "$0.00", ""]
  expect column(tab, 6) == ["$5.40", "$4.50", "$11.70", "$4.50", "$4.50", "$30.00"]
  tab.click("Open order A2")
  expect tab.texts(css("dialog .contents strong")) == ["Mug"]
  expect tab.texts(css("dialog .total dd")) == ["$4.50"]
  tab.press("escape")
  expect tab.count(css("dialog")) == 0
}

test "the download has every order" {
  tab = open_tiny_store()
  tab.click("Orders")
  tab.click("Download all as CSV")
  expect tab.downloads()[0].text().lines()[1..] == [
    "B1,Book,Flat,0.80,5.40",
    "A1,Mug,Cube,0.00,4.50",
    "C1,\"2 × Mug, Book\",Big,4.70,11.70",
    "A2,Mug,Cube,0.00,4.50",
    "A3,Mug,Cube,0.00,4.50",
    "D1,Oar,Oversize,,30.00",
  ]
}

// The page tries them 250 at a time.
test "no order is lost or repeated at the edge of a batch" {
  set_time_limit(120s)
  count = each(249, 250, 251, 500, 501)
  pasted = List.filled_by(count, i => if i % 3 == 0 { "{i},BOOK" } else { "{i},MUG" })
  tab = open_store(Inputs { ..tiny_inputs(), orders: pasted.join("\n") })
  tab.click("Orders")
  tab.click("Download all as CSV")
  expect tab.downloads()[0].text().lines()[1..].join("\n")
    == List
      .filled_by(count, i => {
        if i % 3 == 0 { "{i},Book,Flat,0.80,5.40" } else { "{i},Mug,Cube,0.00,4.50" }
      })
      .join("\n")
}
