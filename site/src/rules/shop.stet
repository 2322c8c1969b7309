// What staff tell the page about their store.
import ./measures { Dimensions, Divisor, Price, Thickness, Weight }

pub data Product { sku: Text, name: Text, size: Dimensions, weight: Weight, padding: Thickness }

pub fn Product.padded(self) -> Dimensions { @size.grown_by(@padding) }

// A box in the supplier's catalog. `inside` is laid flat, and `weight` is the empty box's.
pub data Carton {
  name: Text,
  inside: Dimensions,
  price: Price,
  weight: Weight = 0,
  is_stocked_today: Bool = false,
}

// One line of a carrier's rate card.
pub data Rate { service: Text, up_to: Weight, divisor: Divisor, price: Price }

// All that a parcel's cost depends on, other than its box and its contents. `wall` is the
// cardboard's thickness, and `filler_price` buys `filler_volume` of paper or air pillows.
pub data Tariff { rates: List<Rate>, wall: Thickness, filler_price: Price, filler_volume: Int }
  where filler_volume > 0
