import ./fixtures { cube_box, inches, item, simple_tariff }
import ./measures { pound }
import ./shop { Fee }

fn cube_load(side: Int, weight: Int) -> Load {
  load_of([item(inches(side, side, side), weight: weight)])
}

test "a light item in a large box pays for its bulk" {
  found = quote(cube_load(5, pound), cube_box(10), none, simple_tariff())
  expect found?.bulk_weight == 10 * pound

  // The item's own 125 cubic inches would go for $2, and 875 more have to be filled.
  expect found?.cost == Cost { boxes: 100, postage: 200, air_postage: 800, filler: 88 }
}

test "a heavy item pays for its weight and its box's, so its air travels free" {
  found =
    quote(cube_load(5, 12 * pound), Carton { ..cube_box(10), weight: 1 }, none, simple_tariff())
  expect found?.cost == Cost { boxes: 100, postage: 1300, filler: 88 }
}

test "the carrier measures the outside, and rounds each side up" {
  found = quote(cube_load(10, pound), cube_box(10), none, Tariff { ..simple_tariff(), wall: 1 })
  expect found?.bulk_weight == 1331 * pound / 100
  expect found?.cost == Cost { boxes: 100, postage: 1400 }
}

test "the cheapest service wins, wherever it's listed, and by its own divisor" {
  var tariff = simple_tariff()
  tariff.rates.push(Rate { service: "Roomy", up_to: 5 * pound, divisor: 200, price: 999 })
  expect quote(cube_load(5, pound), cube_box(10), none, tariff)?.rate.service == "Roomy"
  expect quote(cube_load(5, 5 * pound + 1), cube_box(10), none, tariff)?.rate.service == "Post"
}

test "a parcel past the end of the rate card has no price" {
  expect quote(cube_load(5, 20 * pound), cube_box(5), none, simple_tariff()) is not none
  expect quote(cube_load(5, 20 * pound + 1), cube_box(5), none, simple_tariff()) is none
  expect quote(cube_load(5, pound), cube_box(13), none, simple_tariff()) is none
}

// A $1 rate that takes a pound, and a $9 one that takes 20.
fn two_rates() -> Tariff {
  rates = simple_tariff().rates
  Tariff { ..simple_tariff(), rates: [rates[0], Rate { ..rates[19], price: 900 }], filler_price: 0 }
}

test "bulk isn't counted up to its limit, which a parcel with no empty space may come under" {
  var tariff = two_rates()
  tariff.rates[0].bulk_over = inches(10, 10, 10).volume()
  on_it = quote(cube_load(5, pound), cube_box(10), none, tariff) else panic("it has a rate")
  expect (on_it.bulk_weight, on_it.cost) == (none, Cost { boxes: 100, postage: 100 })

  tariff.rates[0].bulk_over = inches(10, 10, 10).volume() - 1
  over = quote(cube_load(5, pound), cube_box(10), none, tariff) else panic("it has a rate")
  expect over.bulk_weight == 10 * pound
  expect over.cost == Cost { boxes: 100, postage: 100, air_postage: 800 }
}

test "a rate's longest side goes by the outside, rounded up, even with no empty space" {
  var tariff = Tariff { ..two_rates(), wall: 1 }
  tariff.rates[0].max_length = 400
  expect quote(cube_load(1, pound), cube_box(3), none, tariff)?.cost
    == Cost { boxes: 100, postage: 100 }
  tariff.rates[0].max_length = 399
  expect quote(cube_load(1, pound), cube_box(3), none, tariff)?.cost
    == Cost { boxes: 100, postage: 900 }
}

test "the cheapest rate is chosen with its fee, which counts as postage" {
  (price, over, postage, fee) = each((799, 299, 899, 799), (801, 299, 900, 0), (801, 300, 100, 0))
  var tariff = two_rates()
  tariff.rates[0].fee = Fee { price, over }
  found = quote(cube_load(1, pound), cube_box(3), none, tariff) else panic("it has a rate")
  expect (found.fee, found.cost) == (fee, Cost { boxes: 100, postage })
}

test "a parcel goes at the cheapest rate that's for its zone or for every zone" {
  rate = simple_tariff().rates[19]
  rates: List<Rate> = [
    Rate { ..rate, zone: "2", price: 400 },
    Rate { ..rate, zone: "8", price: 700 },
    Rate { ..rate, price: 600 },
  ]
  (zone, for_all, postage) =
    each(("2", 1, 400), ("8", 1, 600), ("8", 0, 700), ("9", 1, 600), ("9", 0, 0))
  tariff = Tariff { ..simple_tariff(), rates: rates[..2 + for_all] }
  found = quote(cube_load(5, pound), cube_box(5), zone, tariff)
  expect found?.cost.postage == if postage == 0 { none } else { some(postage) }
}
