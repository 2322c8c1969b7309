// Sends each order to a box of a lineup, or lists it as oversize, and adds up the cost.
import ./basket { Basket, ships_alone }
import ./fair_price { goods, is_cost_of, is_total_of }
import ./pricing { Cost }
import ./shop { each_item }
import ./study { Study }

// The orders that go in one box, by their places in the study. `box` is none for the oversize ones.
pub data Group { box: Size?, orders: List<Size> = [], cost: Cost = Cost {} }

// There's a group for each box of the lineup, and a last one for the oversize orders.
pub data Plan { groups: List<Group>, cost: Cost }

pub fn Plan.new(study: Study, lineup: [Size]) -> Plan {
  require every box in lineup { box < study.cartons.size }
  claim result.groups.size == lineup.size + 1
  claim every slot in 0..=lineup.size { result.groups[slot].box == lineup.get(slot) }

  // Each order is listed once, in the group that `slot_for` picks, and nothing else is listed.
  claim every slot in 0..=lineup.size {
    every order in 0..study.orders.size {
      result.groups[slot].orders.has(order) == (slot == slot_for(study.basket_of(order), lineup))
    }
  }

  claim result.groups.sum(group => group.orders.size) == study.orders.size

  // Every order counts toward the cost, whether it's in a box or not.
  claim result.cost.in_all() == study.orders.sum(order => order_cents(study, order.basket, lineup))
  claim result.cost.in_all() == result.groups.sum(group => group.cost.in_all())

  // A box's cost is that of the orders that are listed under it, and so is its empty space's.
  claim every group in result.groups { group.adds_up(study) }
  claim result.cost.air_postage + result.cost.filler
    == result.groups.sum(group => group.cost.air_postage + group.cost.filler)

  var groups = List.filled_by(lineup.size + 1, slot => Group { box: lineup.get(slot) })
  var total = Cost {}
  costs = List.filled_by(study.baskets.size, at => itemized_order_cost(study, at, lineup))
  for at, order in study.orders {
    invariant every slot in 0..=lineup.size {
      every other in 0..study.orders.size {
        groups[slot].orders.has(other)
          == (other < at and slot == slot_for(study.basket_of(other), lineup))
      }
    }

    invariant total.in_all()
      == study.orders[..at].sum(done => order_cents(study, done.basket, lineup))
    invariant total.in_all() == groups.sum(group => group.cost.in_all())
    invariant every group in groups { group.adds_up(study) }
    invariant total.air_postage + total.filler
      == groups.sum(group => group.cost.air_postage + group.cost.filler)

    (slot, cost) = (slot_for(study.baskets[order.basket], lineup), costs[order.basket])
    groups[slot].orders.push(at)
    groups[slot].cost = groups[slot].cost.plus(cost)
    total = total.plus(cost)
  }

  Plan { groups, cost: total }
}

spec fn Group.adds_up(self, study: Study) -> Bool {
  @cost.in_all() == @orders.sum(order => recorded_cost(study, order, @box).in_all())
    and @cost.air_postage == @orders.sum(order => recorded_cost(study, order, @box).air_postage)
    and @cost.filler == @orders.sum(order => recorded_cost(study, order, @box).filler)
}

// What the study gives for an order in a box, or for going oversize if `box` is none. It's nothing
// for an order that a plan would never list there.
spec fn recorded_cost(study: Study, order: Size, box: Size?) -> Cost {
  if order >= study.orders.size { return Cost {} }
  basket = study.baskets[study.orders[order].basket]
  at = box else return Cost { oversize: basket.oversize_cost }
  if at < basket.cents_by_box.size and basket.cents_by_box[at] is not none {
    study.quote(study.orders[order].basket, at).cost
  } else {
    Cost {}
  }
}

// Returns the place in the lineup of the cheapest box that fits, or `lineup.size` for oversize.
fn slot_for(basket: Basket, lineup: [Size]) -> Size {
  require every box in lineup { box < basket.cents_by_box.size }
  claim result <= lineup.size
  claim (result == lineup.size) == every box in lineup { basket.cents_by_box[box] is none }
  claim if result < lineup.size {
    basket.cents_by_box[lineup[result]] is some(chosen) and every box in lineup {
      if basket.cents_by_box[box] is some(other) { chosen <= other }
    }
  }

  var best = lineup.size, lowest = 0
  for slot, box in lineup {
    cost = basket.cents_by_box[box] else continue
    if best == lineup.size or cost < lowest { (best, lowest) = (slot, cost) }
  }

  best
}

// What one order costs with this lineup. `at` is its basket's place in the study.
pub fn order_cents(study: Study, at: Size, lineup: [Size]) -> Int {
  require at < study.baskets.size and every box in lineup { box < study.cartons.size }
  claim match lineup.get(slot_for(study.baskets[at], lineup)) {
    some(picked) => study.baskets[at].cents_by_box[picked] == result
    none => result == study.baskets[at].oversize_cost
  }

  basket = study.baskets[at]
  box = lineup.get(slot_for(basket, lineup)) else return basket.oversize_cost
  basket.cents_by_box[box] else panic("only a box that fits is picked")
}

// Splits those cents by what they pay for, which is slower.
pub fn itemized_order_cost(study: Study, at: Size, lineup: [Size]) -> Cost {
  require at < study.baskets.size and every box in lineup { box < study.cartons.size }
  claim result.in_all() == order_cents(study, at, lineup)
  claim if study.baskets[at].fits_none_of(lineup) {
    result == Cost { oversize: study.baskets[at].oversize_cost }
  }

  basket = study.baskets[at]
  box = lineup.get(slot_for(basket, lineup)) else return Cost { oversize: basket.oversize_cost }
  study.quote(at, box).cost
}

// What all the orders cost with this lineup. That's its plan's total, but is quicker to find.
pub fn lineup_cents(study: Study, lineup: [Size]) -> Int {
  require every box in lineup { box < study.cartons.size }
  claim if Plan(study, lineup) returns plan { result == plan.cost.in_all() }

  study.orders.sum(order => order_cents(study, order.basket, lineup))
}

// What a plan adds up for an order in a box is the price of that order's items in that box, to
// its zone.
pub proof fn order_pays_for_its_own_parcel(study: Study, order: Size, lineup: [Size]) {
  require order < study.orders.size and every box in lineup { box < study.cartons.size }

  spec basket = study.basket_of(order)
  spec at = study.orders[order].basket
  spec contents = goods(each_item(basket.lines))
  claim if lineup.get(slot_for(basket, lineup)) is some(box) {
    is_total_of(
      order_cents(study, at, lineup),
      contents,
      study.cartons[box],
      basket.zone,
      study.tariff,
    )
      and if itemized_order_cost(study, at, lineup) returns cost {
        is_cost_of(cost, contents, study.cartons[box], basket.zone, study.tariff)
      }
  }
}

// An order of one item is oversize only if no box of the lineup could ship it.
pub proof fn one_item_is_never_wrongly_oversize(study: Study, order: Size, lineup: [Size]) {
  require order < study.orders.size and every box in lineup { box < study.cartons.size }

  spec basket = study.basket_of(order)
  spec items = each_item(basket.lines)
  claim if items.size == 1 {
    (slot_for(basket, lineup) < lineup.size) == any box in lineup {
      ships_alone(items, study.cartons[box], basket.zone, study.tariff)
    }
  }
}

// A lineup never looks cheaper than another for leaving an order out.
pub proof fn oversize_never_pays(study: Study, at: Size, leaves_out: [Size], other: [Size]) {
  require at < study.baskets.size and every box in other { box < study.cartons.size }
  require every box in leaves_out {
    box < study.cartons.size and study.baskets[at].cents_by_box[box] is none
  }

  claim order_cents(study, at, leaves_out) >= study.oversize_charge
  claim order_cents(study, at, leaves_out) >= order_cents(study, at, other)
}
