// What a parcel ought to cost, as README.md gives it. Only claims use this. It calls none of the
// code that prices a parcel, so that a slip there can't change the rule too.
import ./pricing { Cost }
import ./shop { Carton, Product, Rate, Tariff, Zone }

// What's in a parcel, with no limit on the sums.
pub spec data Goods { weight: Int, volume: Int }

pub spec fn goods(items: [Product]) -> Goods {
  Goods { weight: items.sum(item => Int(item.weight)), volume: items.sum(item => room_for(item)) }
}

pub spec fn room_for(item: Product) -> Int {
  (size, padding) = (item.size, 2 * item.padding)
  (size.length + padding) * (size.width + padding) * (size.height + padding)
}

pub spec fn room_in(carton: Carton) -> Int {
  carton.inside.length * carton.inside.width * carton.inside.height
}

// A carrier measures across both walls, and rounds up to a whole inch or centimeter.
pub spec fn outer_side(inside: Int, wall: Int) -> Int {
  claim result % 100 == 0 and result - 100 < inside + 2 * wall <= result

  (inside + 2 * wall).ceil_div(100) * 100
}

pub spec fn outer_volume(carton: Carton, tariff: Tariff) -> Int {
  outer_side(carton.inside.length, tariff.wall) * outer_side(carton.inside.width, tariff.wall)
    * outer_side(carton.inside.height, tariff.wall)
}

// `divisor` cubic inches count as a pound, or that many cubic centimeters as a kilogram.
pub spec fn bulk_weight(volume: Int, rate: Rate, tariff: Tariff) -> Int {
  volume * tariff.unit_weight / 1_000_000 / rate.divisor
}

pub spec fn outer_length(carton: Carton, tariff: Tariff) -> Int {
  max(
    outer_side(carton.inside.length, tariff.wall),
    max(
      outer_side(carton.inside.width, tariff.wall),
      outer_side(carton.inside.height, tariff.wall),
    ),
  )
}

// All that a carrier goes by. `length` is the longest side.
pub spec data Shipment { weight: Int, volume: Int, length: Int, zone: Zone? }

pub spec fn shipment(contents: Goods, carton: Carton, zone: Zone?, tariff: Tariff) -> Shipment {
  Shipment {
    weight: contents.weight + carton.weight,
    volume: outer_volume(carton, tariff),
    length: outer_length(carton, tariff),
    zone,
  }
}

pub spec fn serves(rate: Rate, zone: Zone?) -> Bool { rate.zone is none or rate.zone == zone }

pub spec fn is_by_weight_alone(rate: Rate, volume: Int) -> Bool {
  rate.bulk_over is some(most) and volume <= most
}

pub spec fn takes(rate: Rate, sent: Shipment, tariff: Tariff) -> Bool {
  serves(rate, sent.zone)
    and sent.weight <= rate.up_to
    and (is_by_weight_alone(rate, sent.volume)
      or bulk_weight(sent.volume, rate, tariff) <= rate.up_to)
    and if rate.max_length is some(most) { sent.length <= most }
}

pub spec fn fee_for(rate: Rate, length: Int) -> Int {
  if rate.fee is some(fee) and length > fee.over { fee.price } else { 0 }
}

pub spec fn has_rate(contents: Goods, carton: Carton, zone: Zone?, tariff: Tariff) -> Bool {
  any rate in tariff.rates {
    takes(rate, shipment(contents, carton, zone, tariff), tariff)
  }
}

pub spec fn is_least_postage(postage: Int, sent: Shipment, tariff: Tariff) -> Bool {
  (any rate in tariff.rates {
    takes(rate, sent, tariff) and rate.price + fee_for(rate, sent.length) == postage
  })
    and every rate in tariff.rates {
      if takes(rate, sent, tariff) { postage <= rate.price + fee_for(rate, sent.length) }
    }
}

// Without its empty space, a parcel keeps its length. The filler is rounded to the nearest cent.
pub spec fn is_cost_of(
  cost: Cost,
  contents: Goods,
  carton: Carton,
  zone: Zone?,
  tariff: Tariff,
) -> Bool {
  sent = shipment(contents, carton, zone, tariff)
  empty = room_in(carton) - contents.volume
  cost.boxes == carton.price
    and is_least_postage(cost.postage + cost.air_postage, sent, tariff)
    and is_least_postage(cost.postage, Shipment { ..sent, volume: sent.volume - empty }, tariff)
    and cost.filler
      == (empty * tariff.filler_price + tariff.filler_volume / 2) / tariff.filler_volume
    and cost.oversize == 0
}

// What the parts of that cost come to.
pub spec fn is_total_of(
  total: Int,
  contents: Goods,
  carton: Carton,
  zone: Zone?,
  tariff: Tariff,
) -> Bool {
  empty = room_in(carton) - contents.volume
  filler = (empty * tariff.filler_price + tariff.filler_volume / 2) / tariff.filler_volume
  empty >= 0
    and is_least_postage(
      total - carton.price - filler,
      shipment(contents, carton, zone, tariff),
      tariff,
    )
}

// The rule leaves no part of a cost open.
pub proof fn has_one_cost(
  a: Cost,
  b: Cost,
  contents: Goods,
  carton: Carton,
  zone: Zone?,
  tariff: Tariff,
) {
  require is_cost_of(a, contents, carton, zone, tariff)
  require is_cost_of(b, contents, carton, zone, tariff)
  claim a == b
}

// The two differ only in rates that are for other zones.
pub spec fn agree_on(zone: Zone?, a: Tariff, b: Tariff) -> Bool {
  Tariff { ..a, rates: b.rates } == b
    and (every rate in a.rates {
      b.rates.has(rate) or (rate.zone is some(other) and zone != other)
    })
    and every rate in b.rates {
      a.rates.has(rate) or (rate.zone is some(other) and zone != other)
    }
}

// Changing, adding or removing another zone's rates never changes whether an order can go in a box,
// or what it costs there.
pub proof fn other_zones_make_no_difference(
  cost: Cost,
  contents: Goods,
  carton: Carton,
  zone: Zone?,
  before: Tariff,
  after: Tariff,
) {
  require agree_on(zone, before, after)
  claim has_rate(contents, carton, zone, before) == has_rate(contents, carton, zone, after)
  claim is_cost_of(cost, contents, carton, zone, before)
    == is_cost_of(cost, contents, carton, zone, after)
}

// This is the harm that staff would see. Making a parcel lighter, smaller or shorter never loses
// it a rate or adds a fee, so it never raises the postage.
pub proof fn less_never_costs_more(rate: Rate, less: Shipment, more: Shipment, tariff: Tariff) {
  require less.weight <= more.weight and less.volume <= more.volume and less.length <= more.length
  require less.zone == more.zone and takes(rate, more, tariff)
  claim takes(rate, less, tariff) and fee_for(rate, less.length) <= fee_for(rate, more.length)
}

// Rounding never puts a bulk that's on a limit over it, and never hides a whole microgram.
pub proof fn limits_are_exact(rate: Rate, sent: Shipment, tariff: Tariff) {
  require serves(rate, sent.zone) and sent.weight == rate.up_to and sent.volume >= 0
  require if rate.max_length is some(most) { sent.length == most }
  claim takes(rate, sent, tariff)
    == (sent.volume * tariff.unit_weight < (rate.up_to + 1) * rate.divisor * 1_000_000
      or (rate.bulk_over is some(most) and sent.volume <= most))
}

// A rate with no zone and no size rules goes by just the weight and the bulk, and has no fee.
pub proof fn plain_rates_go_by_weight_and_bulk(rate: Rate, sent: Shipment, tariff: Tariff) {
  require rate.zone is none
    and rate.bulk_over is none
    and rate.max_length is none
    and rate.fee is none
  claim takes(rate, sent, tariff)
    == (sent.weight <= rate.up_to and bulk_weight(sent.volume, rate, tariff) <= rate.up_to)
  claim fee_for(rate, sent.length) == 0
}

// The filler is never off by more than half a cent.
pub proof fn filler_is_close(
  cost: Cost,
  contents: Goods,
  carton: Carton,
  zone: Zone?,
  tariff: Tariff,
) {
  require is_cost_of(cost, contents, carton, zone, tariff) and contents.volume <= room_in(carton)

  spec exact = (room_in(carton) - contents.volume) * tariff.filler_price
  claim 2 * (cost.filler * tariff.filler_volume - exact).abs() <= tariff.filler_volume
}
