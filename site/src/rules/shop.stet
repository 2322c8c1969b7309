// What staff tell the page about their store.
import ./fair_price
import ./measures { Dimensions, Divisor, Length, Price, Thickness, Weight }

pub data Product { sku: Text, name: Text, size: Dimensions, weight: Weight, padding: Thickness }
  where size.length > 0 and size.width > 0 and size.height > 0

pub fn Product.padded(self) -> Dimensions { @size.grown_by(@padding) }

// A box in the supplier's catalog. `inside` is laid flat, and `weight` is the empty box's.
pub data Carton {
  name: Text,
  inside: Dimensions,
  price: Price,
  weight: Weight = 0,
  is_stocked_today: Bool = false,
}

// `longest_box` is the most that the shelf takes, or none if it has no limit.
pub fn Carton.is_too_long(self, longest_box: Length?) -> Bool {
  claim result
    == (longest_box is some(most)
      and (@inside.length > most or @inside.width > most or @inside.height > most))

  longest_box is some(most) and @inside.laid_flat().length > most
}

// A zone's name, which is spelled the same way in every rate and order.
pub type Zone = Text

// What a rate adds for a parcel whose longest side is `over` this length.
pub data Fee { price: Price, over: Size }

// One price on a carrier's rate card. With no `zone`, it serves every zone. A parcel's bulk isn't
// counted unless its volume is over `bulk_over`.
pub data Rate {
  service: Text,
  up_to: Weight,
  divisor: Divisor,
  price: Price,
  zone: Zone? = none,
  bulk_over: Size? = none,
  max_length: Size? = none,
  fee: Fee? = none,
}

// All that a parcel's cost depends on, other than its box and its contents. `unit_weight` is the
// pound or the kilogram that the rates' divisors are for, `wall` is the cardboard's thickness, and
// `filler_price` buys `filler_volume` of paper or air pillows.
pub data Tariff {
  rates: List<Rate>,
  unit_weight: Weight,
  wall: Thickness,
  filler_price: Price,
  filler_volume: Int,
} where filler_volume > 0

pub fn Tariff.has_zones(self) -> Bool { @rates.any(rate => rate.zone is not none) }

// Leaves out the rates that are for other zones, which would only slow the pricing.
pub fn Tariff.for_zone(self, zone: Zone?) -> Tariff {
  claim fair_price.agree_on(zone, self, result)

  Tariff { ..self, rates: @rates.filter(rate => rate.zone is none or rate.zone == zone) }
}

pub data Line { product: Product, quantity: Size }

// `zone` is none if the rates name no zones.
pub data Order { id: Text, lines: List<Line> = [], zone: Zone? = none }

pub spec fn Order.quantity_of(self, sku: Text) -> Int {
  @lines.sum(line => if line.product.sku == sku { Int(line.quantity) } else { 0 })
}

// Keeps one line for each product, with the bulkiest first. That's the order to pack them in, and
// it makes orders for the same things equal.
pub fn Order.add(edit self, product: Product, quantity: Size) {
  claim @id == old @id and @zone == old @zone
  claim every sku: Text {
    @quantity_of(sku)
      == (old self).quantity_of(sku) + (if sku == product.sku { quantity } else { 0 })
  }

  // No product's size or weight is changed on the way.
  claim every line in @lines {
    line.product == product or any before in old @lines { before.product == line.product }
  }

  if @lines.find_where(line => line.product.sku == product.sku) is some(at) {
    @lines[at].quantity += quantity
  } else {
    @lines.push(Line { product, quantity })
    @lines.sort_by(line => (-line.product.padded().volume(), line.product.sku[..]))
  }
}

// A line for three mugs is three items.
pub spec fn each_item(lines: [Line]) -> [Product] {
  lines.flat_map(line => range_list(0, line.quantity).map(_ => line.product))
}

pub proof fn count_of_items(lines: [Line]) {
  claim each_item(lines).size == lines.sum(line => Int(line.quantity))

  if lines.size > 0 { count_of_items(lines[..lines.size - 1]) }
}

pub fn items_of(lines: [Line]) -> List<Product> {
  claim result == each_item(lines)

  items = lines.flat_map(line => List.filled(line.quantity, line.product))
  prove every line in lines {
    identical(
      List.filled(line.quantity, line.product),
      range_list(0, line.quantity).map(_ => line.product),
    )
  }

  items
}
