// What it costs to send some items in a box, and how much of that pays for empty space.
import ./fair_price {
  Goods, bulk_weight, fee_for, goods, has_rate, is_by_weight_alone, is_cost_of, takes,
}
import ./measures { Dimensions, Price, length_scale, volume_scale }
import ./shop { Carton, Product, Rate, Tariff, Zone }

// In cents. `postage` is what the carrier would charge if the parcel had no empty space, and
// `air_postage` is what it charges on top of that.
pub data Cost {
  boxes: Int = 0,
  postage: Int = 0,
  air_postage: Int = 0,
  filler: Int = 0,
  oversize: Int = 0,
}

pub fn Cost.empty_space(self) -> Int { @air_postage + @filler }

pub fn Cost.total(self) -> Int {
  claim result == @in_all()

  @boxes + @postage + @empty_space() + @oversize
}

// The total as claims see it, which can't overflow.
pub spec fn Cost.in_all(self) -> Int { @boxes + @postage + @air_postage + @filler + @oversize }

pub fn Cost.plus(self, other: Cost) -> Cost {
  Cost {
    boxes: @boxes + other.boxes,
    postage: @postage + other.postage,
    air_postage: @air_postage + other.air_postage,
    filler: @filler + other.filler,
    oversize: @oversize + other.oversize,
  }
}

// The items' weight, and the room that they take with their padding.
pub data Load { weight: Int, volume: Int }

pub spec fn Load.goods(self) -> Goods { Goods { weight: @weight, volume: @volume } }

pub fn load_of(items: [Product]) -> Load {
  claim result.goods() == goods(items)

  Load {
    weight: items.sum(item => Int(item.weight)),
    volume: items.sum(item => item.padded().volume()),
  }
}

// `weight` is what the parcel weighs, and `bulk_weight` is what its size counts as at this rate, or
// none if that isn't counted. `fee` is the part of the postage that's for its length.
pub data Quote { rate: Rate, weight: Int, bulk_weight: Int?, fee: Price, cost: Cost }

// Returns none if the parcel is too heavy, too bulky or too long for every rate to its zone.
pub fn quote(load: Load, carton: Carton, zone: Zone?, tariff: Tariff) -> Quote? {
  require load.volume <= carton.inside.volume()

  spec sent = fair_price.shipment(load.goods(), carton, zone, tariff)
  claim (result is not none) == has_rate(load.goods(), carton, zone, tariff)
  claim if result is some(found) { is_cost_of(found.cost, load.goods(), carton, zone, tariff) }

  // No order is charged another zone's rate.
  claim if result is some(found) and found.rate.zone is some(named) { zone == named }

  // The rate that staff are shown is on the card, and the bulk and the fee go by the box's outside.
  claim if result is some(found) {
    tariff.rates.has(found.rate)
      and takes(found.rate, sent, tariff)
      and found.fee == fee_for(found.rate, sent.length)
      and (found.bulk_weight is none) == is_by_weight_alone(found.rate, sent.volume)
      and if found.bulk_weight is some(bulk) {
        bulk == bulk_weight(sent.volume, found.rate, tariff)
      }
  }

  // Empty space is never a saving.
  claim if result is some(found) { found.cost.air_postage >= 0 and found.cost.filler >= 0 }

  // Splitting the postage in two loses none of it.
  claim if result is some(found) {
    found.cost.in_all() == carton.price + found.rate.price + found.fee + found.cost.filler
  }

  // The weight and the bulk that staff are shown are within the rate that they're charged.
  claim if result is some(found) {
    found.weight == load.weight + carton.weight
      and found.weight <= found.rate.up_to
      and if found.bulk_weight is some(bulk) { bulk <= found.rate.up_to }
  }

  outside = measured_by_carrier(carton.inside.grown_by(tariff.wall))
  (weight, length) = (load.weight + carton.weight, outside.laid_flat().length)
  empty = carton.inside.volume() - load.volume
  whole = Measures(weight, outside.volume(), length, tariff)
  snug = Measures(weight, outside.volume() - empty, length, tariff)
  rate = tariff.rates[try cheapest_rate(tariff.rates, whole, zone)]
  proof fair_price.less_never_costs_more(
    rate,
    fair_price.Shipment { ..sent, volume: snug.volume },
    sent,
    tariff,
  )
  snug_rate = cheapest_rate(tariff.rates, snug, zone)
    else panic("a rate that takes a parcel takes a smaller one")
  postage = postage_at(tariff.rates[snug_rate], length)
  air_postage = postage_at(rate, length) - postage
  Quote {
    rate,
    weight,
    bulk_weight: if counts_bulk(rate, whole) { whole.bulk / rate.divisor } else { none },
    fee: fee_at(rate, length),
    cost: Cost { boxes: carton.price, postage, air_postage, filler: filler_cost(empty, tariff) },
  }
}

// Carriers round each side up to a whole inch or centimeter.
fn measured_by_carrier(outside: Dimensions) -> Dimensions {
  Dimensions(rounded_up(outside.length), rounded_up(outside.width), rounded_up(outside.height))
}

fn rounded_up(length: Int) -> Int { length.ceil_div(length_scale) * length_scale }

fn filler_cost(empty: Size, tariff: Tariff) -> Int {
  Int((i128(empty) * tariff.filler_price + tariff.filler_volume / 2) / tariff.filler_volume)
}

// `length` is a parcel's longest side. `bulk` is the weight that its volume counts as, before
// that's divided by a rate's divisor.
data Measures { weight: Int, volume: Int, length: Int, bulk: Int }

fn Measures.new(weight: Int, volume: Int, length: Int, tariff: Tariff) -> Measures {
  Measures { weight, volume, length, bulk: Int(i128(volume) * tariff.unit_weight / volume_scale) }
}

fn counts_bulk(rate: Rate, parcel: Measures) -> Bool {
  if rate.bulk_over is some(limit) { parcel.volume > limit } else { true }
}

// A parcel has to be within a rate's limits by its weight, its bulk and its length, and be going
// to a zone that the rate serves.
fn carries(rate: Rate, parcel: Measures, zone: Zone?) -> Bool {
  if parcel.weight > rate.up_to { return false }
  if counts_bulk(rate, parcel) and parcel.bulk / rate.divisor > rate.up_to { return false }
  if rate.max_length is some(limit) and parcel.length > limit { return false }
  rate.zone is none or rate.zone == zone
}

fn fee_at(rate: Rate, length: Int) -> Price {
  if rate.fee is some(fee) and length > fee.over { fee.price } else { 0 }
}

fn postage_at(rate: Rate, length: Int) -> Int { rate.price + fee_at(rate, length) }

fn cheapest_rate(rates: [Rate], parcel: Measures, zone: Zone?) -> Size? {
  claim (result is none) == every rate in rates { not carries(rate, parcel, zone) }
  claim if result is some(best) {
    best < rates.size and carries(rates[best], parcel, zone) and every rate in rates {
      if carries(rate, parcel, zone) {
        postage_at(rates[best], parcel.length) <= postage_at(rate, parcel.length)
      }
    }
  }

  var cheapest: Size? = none, lowest = 0
  for i, rate in rates {
    if cheapest is not none and lowest <= rate.price { continue }
    if not carries(rate, parcel, zone) { continue }
    postage = postage_at(rate, parcel.length)
    if cheapest is none or postage < lowest { (cheapest, lowest) = (i, postage) }
  }

  cheapest
}
