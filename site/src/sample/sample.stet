// A made-up kitchen store, so that the page has something to show before anything is pasted.
import random
import ../reading/inputs { Inputs }

const products: Str = embed "products.csv"
const boxes: Str = embed "boxes.csv"
const rates: Str = embed "rates.csv"

pub fn store() -> Inputs { Inputs { products, orders: month_of_orders(), boxes, rates } }

// A kind of customer, who buys `count` of `sku` and perhaps some of the `extras`.
type Shopper { share: F64, sku: Text, count: Int = 1, extras: List<Text> = [] }

const shoppers: List<Shopper> = [
  Shopper { share: 13.0, sku: "TEA", extras: ["TEA", "HONEY", "MUG"] },
  Shopper { share: 12.0, sku: "COFFEE", extras: ["COFFEE", "FILTERS", "MUG"] },
  Shopper { share: 9.0, sku: "CANDLE", extras: ["SOAP", "CANDLE"] },
  Shopper { share: 8.0, sku: "MUG", count: 2, extras: ["TOWEL", "BOWL"] },
  Shopper { share: 6.0, sku: "TOWEL", count: 2, extras: ["SOAP", "NOTEBOOK"] },
  Shopper { share: 8.0, sku: "COOKBOOK", extras: ["APRON", "NOTEBOOK"] },
  Shopper { share: 5.0, sku: "TEAPOT", extras: ["TEA", "MUG", "MUG"] },
  Shopper { share: 5.0, sku: "DRIPPER", extras: ["FILTERS", "COFFEE", "KETTLE"] },
  Shopper { share: 3.0, sku: "PLATE", count: 2, extras: ["BOWL", "BOWL", "MUG"] },
  Shopper { share: 3.0, sku: "BOARD", extras: ["SPOON", "PIN", "APRON"] },
  Shopper { share: 2.5, sku: "VASE", extras: ["CANDLE"] },
  Shopper { share: 3.0, sku: "THROW", extras: ["CUSHION", "CANDLE"] },
  Shopper { share: 1.0, sku: "SHADE" },
  Shopper { share: 0.4, sku: "BROOM" },
]

const impulse_buys: List<Text> = ["SOAP", "TEA", "TOWEL", "HONEY", "CANDLE"]

fn month_of_orders() -> Text {
  var rng = random.new(7)
  var text = "order,sku,quantity\n"
  shares = shoppers.map(shopper => shopper.share)
  for id in 1001..=1900 {
    shopper = shoppers[rng.weighted(shares) else panic("the shares are positive")]
    text.add("{id},{shopper.sku},{shopper.count}\n")
    for sku in shopper.extras {
      if rng.chance(0.35) { text.add("{id},{sku},1\n") }
    }

    if rng.chance(0.2) {
      text.add("{id},{impulse_buys[rng.below(impulse_buys.size)]},1\n")
    }
  }

  text
}
