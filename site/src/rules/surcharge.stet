// What oversize orders cost beyond the flat charge, and which boxes are the cause.
import ./study { Study }

// Returns the box whose cost a basket pays when it's oversize, or none if it pays just the charge.
pub fn dearest_box(study: Study, at: Size) -> Size? {
  require at < study.baskets.size
  claim (result is none) == (study.baskets[at].oversize_cost == study.oversize_charge)
  claim if result is some(box) {
    box < study.cartons.size
      and study.baskets[at].cents_by_box[box] == study.baskets[at].oversize_cost
  }

  basket = study.baskets[at]
  if basket.oversize_cost == study.oversize_charge { return none }
  basket.cents_by_box.find_where(cents => cents == basket.oversize_cost)
}

// How many of the past orders are oversize and cost more than the charge, and how much more. Each
// one's cents are put down to its dearest box, in `by_box`.
pub data Surcharge { orders: Size, cents: Int, by_box: List<Int> }

pub fn Surcharge.new(study: Study, lineup: [Size]) -> Surcharge {
  require every box in lineup { box < study.cartons.size }
  claim result.orders == study.orders.count(order => extra(study, order.basket, lineup) > 0)
  claim result.cents == study.orders.sum(order => extra(study, order.basket, lineup))
  claim result.by_box.size == study.cartons.size and every box in 0..study.cartons.size {
    result.by_box[box] == study.orders.sum(order => extra_from(box, study, order.basket, lineup))
  }

  var found = Surcharge { orders: 0, cents: 0, by_box: List.filled(study.cartons.size, 0) }
  for at, order in study.orders {
    invariant found.orders
      == study.orders[..at].count(done => extra(study, done.basket, lineup) > 0)

    basket = study.baskets[order.basket]
    if not basket.fits_none_of(lineup) { continue }
    cents = basket.oversize_cost - study.oversize_charge
    if cents <= 0 { continue }
    box = dearest_box(study, order.basket) else panic("only a box raises the cost")
    found.orders += 1
    found.cents += cents
    found.by_box[box] += cents
  }

  found
}

// How much less a plan would add up for an order, if going oversize cost only the charge.
spec fn extra(study: Study, at: Size, lineup: [Size]) -> Int {
  if at >= study.baskets.size { return 0 }
  basket = study.baskets[at]
  is_oversize = every box in lineup {
    box < basket.cents_by_box.size and basket.cents_by_box[box] is none
  }

  if is_oversize { basket.oversize_cost - study.oversize_charge } else { 0 }
}

spec fn extra_from(box: Int, study: Study, at: Size, lineup: [Size]) -> Int {
  if dearest_box(study, at) == box { extra(study, at, lineup) } else { 0 }
}

// Returns none if no order costs more than the charge.
pub fn Surcharge.worst_box(self) -> Size? {
  claim (result is none) == every cents in @by_box { cents <= 0 }
  claim if result is some(box) {
    box < @by_box.size and every cents in @by_box { cents <= @by_box[box] }
  }

  most = try @by_box.max()
  if most > 0 { @by_box.find(most) } else { none }
}
