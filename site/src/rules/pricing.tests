import ./fixtures { cube_box, inches, item, simple_tariff }
import ./measures { pound }

fn cube_load(side: Int, weight: Int) -> Load {
  load_of([item(inches(side, side, side), weight: weight)])
}

test "a light item in a large box pays for its bulk" {
  found = quote(cube_load(5, pound), cube_box(10), simple_tariff())
  expect found?.bulk_weight == 10 * pound

  // The item's own 125 cubic inches would go for $2, and 875 more have to be filled.
  expect found?.cost == Cost { boxes: 100, postage: 200, air_postage: 800, filler: 88 }
}

test "a heavy item pays for its weight and its box's, so its air travels free" {
  found = quote(cube_load(5, 12 * pound), Carton { ..cube_box(10), weight: 1 }, simple_tariff())
  expect found?.cost == Cost { boxes: 100, postage: 1300, filler: 88 }
}

test "the carrier measures the outside, and rounds each side up" {
  found = quote(cube_load(10, pound), cube_box(10), Tariff { ..simple_tariff(), wall: 1 })
  expect found?.bulk_weight == 1331 * pound / 100
  expect found?.cost == Cost { boxes: 100, postage: 1400 }
}

test "the cheapest service wins, wherever it's listed, and by its own divisor" {
  var tariff = simple_tariff()
  tariff.rates.push(Rate { service: "Roomy", up_to: 5 * pound, divisor: 200, price: 999 })
  expect quote(cube_load(5, pound), cube_box(10), tariff)?.rate.service == "Roomy"
  expect quote(cube_load(5, 5 * pound + 1), cube_box(10), tariff)?.rate.service == "Post"
}

test "a parcel past the end of the rate card has no price" {
  expect quote(cube_load(5, 20 * pound), cube_box(5), simple_tariff()) is not none
  expect quote(cube_load(5, 20 * pound + 1), cube_box(5), simple_tariff()) is none
  expect quote(cube_load(5, pound), cube_box(13), simple_tariff()) is none
}
