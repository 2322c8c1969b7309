// Follows weights from the pasted text to the price, for parcels that are on or near a rate's
// limit.
import test_tabs { css }
import ./reading/inputs { Inputs }
import ./reading/settings { Settings }
import ./reading/units { Units }
import ./tiny_store { open_store }

const ounce_rates = "up to (oz),price\n4,4.00\n5,4.50\n8,5.00\n12,6.00\n16,7.00\n32,9.00"

fn bare_settings(units: Units) -> Settings {
  Settings { ..Settings {}.in_units(units), padding: 0, wall: 0, filler_price: 0 }
}

// One order, for a product that's 1 × 1 × 1. The only box costs $0.50.
fn one_order(
  weight: Str,
  quantity: Int = 1,
  box_weight: Str = "0",
  rates: Str = ounce_rates,
  units: Units = :imperial,
) -> Inputs {
  Inputs {
    products: "ITEM,1,1,1,{weight}",
    orders: "1,ITEM,{quantity}",
    boxes: "Small,4,2,2,0.50,{box_weight}",
    rates,
    settings: bare_settings(units),
  }
}

test "a parcel on a rate's limit goes at that rate, and one over it doesn't" with test_tabs {
  set_time_limit(120s)
  (store, total) = each(
    (one_order("7 oz", box_weight: "1 oz"), "$5.50"),
    (one_order("7.01 oz", box_weight: "1 oz"), "$6.50"),
    (one_order("5 oz"), "$5.00"),
    (one_order("1 oz", quantity: 16, rates: "1 lb,7.00"), "$7.50"),
    (one_order("250 g", quantity: 2, rates: "500 g,5.00\n1 kg,8.00"), "$5.50"),
    (one_order("8 oz", quantity: 2, rates: "1 lb,5.00\n2 lb,8.00", units: :metric), "$5.50"),
    (one_order("62.5 g", quantity: 8, rates: "0.5,5.00\n1,8.00", units: :metric), "$5.50"),
  )
  expect open_store(store).texts(css(".receipt .total dd")) == [total]
}

test "the weights beside a packing agree with the rate that's charged" with test_tabs {
  expect open_store(one_order("7 oz", box_weight: "1 oz")).texts(css(".billing")) == [
    "It weighs 0.5 lb, and its bulk counts as 0.12 lb. It goes at the Standard rate for 0.5 lb.",
  ]
}
