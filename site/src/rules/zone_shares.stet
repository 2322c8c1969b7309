// Splits a lineup's cost between the zones that have orders.
import ./plan { order_cents }
import ./shop { Zone }
import ./study { Study, TriedOrder }

// How many of the past orders go to a zone, and what they cost, whether they're in a box or not.
pub data ZoneShare { zone: Zone?, orders: Size = 0, cents: Int = 0 }

// Zones with numbers come first, in order, and then the rest by name.
pub fn of(study: Study, lineup: [Size]) -> List<ZoneShare> {
  require every box in lineup { box < study.cartons.size }
  claim result.all_distinct(share => share.zone)
  claim every share in result {
    share.orders > 0 and share.adds_up(study.orders, study, lineup)
  }

  // No order is left out, and the sum is the one that a plan has.
  claim result.sum(share => Int(share.orders)) == study.orders.size
  claim result.sum(share => share.cents)
    == study.orders.sum(order => order_cents(study, order.basket, lineup))

  var shares = Map<Zone?, ZoneShare>()
  for at, order in study.orders {
    invariant every zone, share in shares {
      share.zone == zone and share.orders > 0 and share.adds_up(study.orders[..at], study, lineup)
    }

    invariant every zone: Zone? {
      shares.has(zone) or ZoneShare { zone }.adds_up(study.orders[..at], study, lineup)
    }

    invariant shares.values().sum(share => Int(share.orders)) == at
    invariant shares.values().sum(share => share.cents)
      == study.orders[..at].sum(done => order_cents(study, done.basket, lineup))

    basket = study.baskets[order.basket]
    edit share = shares.get_or_insert(basket.zone, ZoneShare { zone: basket.zone })
    share.orders += 1
    share.cents += order_cents(study, order.basket, lineup)
  }

  shares.values().sorted_by(share => place_of(share.zone else ""))
}

spec fn ZoneShare.adds_up(self, orders: [TriedOrder], study: Study, lineup: [Size]) -> Bool {
  @orders == orders.count(order => study.baskets[order.basket].zone == @zone)
    and @cents == orders.sum(order => {
      basket = study.baskets[order.basket]
      if basket.zone == @zone { order_cents(study, order.basket, lineup) } else { 0 }
    })
}

fn place_of(zone: Str) -> (Int, Text) { (zone.to_int() else Int.max_value(), zone) }
