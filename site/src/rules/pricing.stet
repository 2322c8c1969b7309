// What it costs to send some items in a box, and how much of that pays for empty space.
import ./fair_price { Goods, bulk_weight, goods, has_rate, is_cost_of, outer_volume }
import ./measures { Dimensions, length_scale, volume_scale }
import ./shop { Carton, Product, Rate, Tariff }

// In cents. `postage` is what the carrier would charge if the parcel had no empty space, and
// `air_postage` is what it charges on top of that.
pub data Cost {
  boxes: Int = 0,
  postage: Int = 0,
  air_postage: Int = 0,
  filler: Int = 0,
  oversize: Int = 0,
}

pub fn Cost.empty_space(self) -> Int { @air_postage + @filler }

pub fn Cost.total(self) -> Int {
  claim result == @in_all()

  @boxes + @postage + @empty_space() + @oversize
}

// The total as claims see it, which can't overflow.
pub spec fn Cost.in_all(self) -> Int { @boxes + @postage + @air_postage + @filler + @oversize }

pub fn Cost.plus(self, other: Cost) -> Cost {
  Cost {
    boxes: @boxes + other.boxes,
    postage: @postage + other.postage,
    air_postage: @air_postage + other.air_postage,
    filler: @filler + other.filler,
    oversize: @oversize + other.oversize,
  }
}

// The items' weight, and the room that they take with their padding.
pub data Load { weight: Int, volume: Int }

pub spec fn Load.goods(self) -> Goods { Goods { weight: @weight, volume: @volume } }

pub fn load_of(items: [Product]) -> Load {
  claim result.goods() == goods(items)

  Load {
    weight: items.sum(item => Int(item.weight)),
    volume: items.sum(item => item.padded().volume()),
  }
}

// `weight` is what the parcel weighs, and `bulk_weight` is what its size counts as at this rate.
pub data Quote { rate: Rate, weight: Int, bulk_weight: Int, cost: Cost }

// Returns none if the parcel is too heavy or too bulky for every rate.
pub fn quote(load: Load, carton: Carton, tariff: Tariff) -> Quote? {
  require load.volume <= carton.inside.volume()

  claim (result is not none) == has_rate(load.goods(), carton, tariff)
  claim if result is some(found) { is_cost_of(found.cost, load.goods(), carton, tariff) }

  // The rate that staff are shown is on the card, and the bulk is that of the box's outside.
  claim if result is some(found) {
    tariff.rates.has(found.rate)
      and found.bulk_weight == bulk_weight(outer_volume(carton, tariff), found.rate, tariff)
  }

  // Empty space is never a saving.
  claim if result is some(found) { found.cost.air_postage >= 0 and found.cost.filler >= 0 }

  // Splitting the postage in two loses none of it.
  claim if result is some(found) {
    found.cost.in_all() == carton.price + found.rate.price + found.cost.filler
  }

  // The weight and the bulk that staff are shown are within the rate that they're charged.
  claim if result is some(found) {
    found.weight == load.weight + carton.weight
      and found.weight <= found.rate.up_to
      and found.bulk_weight <= found.rate.up_to
  }

  weight = load.weight + carton.weight
  volume = measured_by_carrier(carton.inside.grown_by(tariff.wall)).volume()
  empty = carton.inside.volume() - load.volume
  bulk = bulk_of(volume, tariff)
  rate = tariff.rates[try cheapest_rate(tariff.rates, weight, bulk)]
  proof fair_price.less_never_costs_more(
    rate,
    Goods { weight, volume: volume - empty },
    Goods { weight, volume },
    tariff,
  )
  snug = cheapest_rate(tariff.rates, weight, bulk_of(volume - empty, tariff))
    else panic("a rate that takes a parcel takes a smaller one")
  postage = tariff.rates[snug].price
  filler = filler_cost(empty, tariff)
  cost = Cost { boxes: carton.price, postage, air_postage: rate.price - postage, filler }
  Quote { rate, weight, bulk_weight: bulk / rate.divisor, cost }
}

// Carriers round each side up to a whole inch or centimeter.
fn measured_by_carrier(outside: Dimensions) -> Dimensions {
  Dimensions(rounded_up(outside.length), rounded_up(outside.width), rounded_up(outside.height))
}

fn rounded_up(length: Int) -> Int { length.ceil_div(length_scale) * length_scale }

fn filler_cost(empty: Size, tariff: Tariff) -> Int {
  Int((i128(empty) * tariff.filler_price + tariff.filler_volume / 2) / tariff.filler_volume)
}

// The weight that a volume counts as, before it's divided by a rate's divisor.
fn bulk_of(volume: Int, tariff: Tariff) -> Int {
  Int(i128(volume) * tariff.unit_weight / volume_scale)
}

// A parcel has to be within a rate's limit both by its weight and by its bulk.
fn carries(rate: Rate, weight: Int, bulk: Int) -> Bool {
  weight <= rate.up_to and bulk / rate.divisor <= rate.up_to
}

fn cheapest_rate(rates: [Rate], weight: Int, bulk: Int) -> Size? {
  claim (result is none) == every rate in rates { not carries(rate, weight, bulk) }
  claim if result is some(best) {
    best < rates.size and carries(rates[best], weight, bulk) and every rate in rates {
      if carries(rate, weight, bulk) { rates[best].price <= rate.price }
    }
  }

  var cheapest: Size? = none
  for i, rate in rates {
    if cheapest is some(best) and rates[best].price <= rate.price { continue }
    if carries(rate, weight, bulk) { cheapest = i }
  }

  cheapest
}
