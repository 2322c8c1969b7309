// Follows the setting "Longest box" to the page, for two orders. These are box + postage:
//
//              Cube     Tube     Bin
//   A: a mug   1 + 4             3 + 20
//   B: an oar           2 + 6
import test_tabs { BrowserTab, css }
import ./reading/inputs { Inputs }
import ./reading/settings { Settings }
import ./tiny_store { open_store }

with test_tabs

fn store() -> Inputs {
  Inputs {
    products: "MUG,4,4,4,1\nOAR,30,2,2,3",
    orders: "A,MUG\nB,OAR",
    boxes: "Cube,5,5,5,1\nTube,32,3,3,2\nBin,12,12,12,3",
    rates: "2,4\n4,6\n30,20",
    settings: Settings { days: 365, padding: 0, wall: 0, filler_price: 0 },
  }
}

fn yearly_cost(tab: BrowserTab) -> Text { tab.texts(css("h1 em")).join("") }

test "a point after a unit changes no cost" {
  set_time_limit(120s)
  headings = "sku,Length (in.),Width (in.),Height (in.),Weight (lb.)"
  inputs = each(
    Inputs { ..store(), rates: "Weight Not Over (lbs.),price\n{store().rates}" },
    Inputs { ..store(), products: "{headings}\n{store().products}" },
    Inputs { ..store(), products: "MUG,4,4,4,16 oz.\nOAR,30,2,2,3" },
  )
  expect yearly_cost(open_store(inputs)) == "$13 a year"
}

test "two points after a unit stop the search" {
  tab = open_store(Inputs { ..store(), products: "MUG,4,4,4,16 oz..\nOAR,30,2,2,3" })
  expect tab.texts(css(".problems li"))
    == ["Line 1: The weight “16 oz..” isn't from 0 to 10,000 lb."]
  expect not tab.is_visible("Run the search")
}
