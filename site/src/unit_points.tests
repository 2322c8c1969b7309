// Follows the point that carriers print after a unit, from the pasted text to the page.
import test_tabs
import ./reading/inputs { Inputs }
import ./testing/mug_and_oar { store }
import ./testing/page { open_store, refusals, yearly_cost }

with test_tabs

test "a point after a unit changes no cost" {
  set_time_limit(120s)
  headings = "sku,Length (in.),Width (in.),Height (in.),Weight (lb.)"
  inputs = each(
    Inputs { ..store(), rates: "Weight Not Over (lbs.),price\n{store().rates}" },
    Inputs { ..store(), products: "{headings}\n{store().products}" },
    Inputs { ..store(), products: "MUG,4,4,4,16 oz.\nOAR,30,2,2,3" },
  )
  expect yearly_cost(open_store(inputs)) == "$13 a year"
}

test "two points after a unit stop the search" {
  tab = open_store(Inputs { ..store(), products: "MUG,4,4,4,16 oz..\nOAR,30,2,2,3" })
  expect refusals(tab) == ["Line 1: The weight “16 oz..” isn't from 0 to 10,000 lb."]
  expect not tab.is_visible("Run the search")
}
