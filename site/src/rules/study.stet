// Every past order, tried in every box. This is the slow part, and it doesn't depend on the lineup.
import ./basket { Basket, Charge }
import ./fair_price { goods, is_cost_of }
import ./layouts { Layouts }
import ./pricing { Quote }
import ./shop { Carton, Line, Order, Tariff, Zone, each_item }

// Orders for the same things share their layouts, and those to the same zone share a basket too.
pub data TriedOrder { id: Text, basket: Size }

pub type Study {
  pub readonly cartons: List<Carton>,
  pub readonly tariff: Tariff,
  pub readonly oversize_charge: Charge,
  pub readonly layouts: List<Layouts> = [],
  pub readonly baskets: List<Basket> = [],
  pub readonly orders: List<TriedOrder> = [],
  known_layouts: Map<List<Line>, Size> = Map(),
  known_baskets: Map<(Size, Zone?), Size> = Map(),
}
  claim every basket in @baskets { basket.shows_its_fits(@layouts, @cartons) }
  claim every basket in @baskets { basket.prices_its_fits(@cartons, @tariff) }
  claim every basket in @baskets { basket.is_exact_for_one_item(@cartons, @tariff) }
  claim every basket in @baskets { basket.has_oversize_cost_for(@oversize_charge) }
  claim every order in @orders { order.basket < @baskets.size }
  claim every lines, at in @known_layouts {
    at < @layouts.size
      and @layouts[at].are_for(lines, @cartons)
      and @layouts[at].are_exact_for_one_item(lines, @cartons)
  }
  claim every a, at in @known_layouts {
    every b, other in @known_layouts { at != other or a == b }
  }
  claim every wanted, at in @known_baskets {
    at < @baskets.size
      and @baskets[at].zone == wanted.1
      and @known_layouts.get(@baskets[at].lines) == wanted.0
  }

// From here on, a box is known by its place in `cartons`, which runs from small to large.
pub fn Study.new(catalog: [Carton], tariff: Tariff, oversize_charge: Charge) -> Study {
  claim is_permutation(result.cartons, catalog) and result.orders.is_empty()
  claim result.tariff == tariff and result.oversize_charge == oversize_charge

  Study { cartons: catalog.sorted_by(carton => carton.inside.volume()), tariff, oversize_charge }
}

pub fn Study.add(edit self, order: Order) {
  claim @orders.size == old @orders.size + 1 and @orders[..old @orders.size] == old @orders
  claim @orders.last() is some(added)
    and added.id == order.id
    and @baskets[added.basket].lines == order.lines
    and @baskets[added.basket].zone == order.zone
  claim every at in 0..old @baskets.size { identical(@baskets[at], (old @baskets)[at]) }
  claim @cartons == old @cartons and @tariff == old @tariff
  claim @oversize_charge == old @oversize_charge

  layouts_at = @known_layouts.get(order.lines) else @layouts.size
  if layouts_at == @layouts.size {
    @layouts.push(Layouts(order.lines, @cartons))
    @known_layouts[order.lines] = layouts_at
  }

  basket = @known_baskets.get((layouts_at, order.zone)) else @baskets.size
  if basket == @baskets.size {
    @baskets.push(
      Basket(order.lines, order.zone, @layouts, layouts_at, @cartons, @tariff, @oversize_charge)
    )
    @known_baskets[(layouts_at, order.zone)] = basket
  }

  @orders.push(TriedOrder { id: order.id, basket })
}

pub fn Study.add_all(edit self, batch: [Order]) {
  claim @has_added(batch, old self)

  for order in batch { @add(order) }
}

// Each order of the batch has been tried once, with its own lines and zone, and nothing else has
// changed.
pub spec fn Study.has_added(self, batch: [Order], before: Study) -> Bool {
  start = before.orders.size
  @orders.size == start + batch.size
    and (every i in 0..start {
      basket = before.baskets[before.orders[i].basket]
      @has_order(i, before.orders[i].id, basket.lines, basket.zone)
    })
    and (every i in 0..batch.size {
      @has_order(start + i, batch[i].id, batch[i].lines, batch[i].zone)
    })
    and @cartons == before.cartons
    and @tariff == before.tariff
    and @oversize_charge == before.oversize_charge
}

spec fn Study.has_order(self, at: Int, id: Text, lines: [Line], zone: Zone?) -> Bool {
  0 <= at < @orders.size
    and @orders[at].id == id
    and @baskets[@orders[at].basket].lines == lines
    and @baskets[@orders[at].basket].zone == zone
}

pub fn Study.basket_of(self, order: Int) -> read Basket { @baskets[@orders[order].basket] }

// A basket only keeps its total for each box, so this works out the rest again.
pub fn Study.quote(self, at: Size, box: Size) -> Quote {
  require at < @baskets.size and box < @cartons.size and @baskets[at].cents_by_box[box] is not none
  claim @baskets[at].cents_by_box[box] == result.cost.in_all()
  claim is_cost_of(
    result.cost,
    goods(each_item(@baskets[at].lines)),
    @cartons[box],
    @baskets[at].zone,
    @tariff,
  )

  basket = @baskets[at]
  load = pricing.load_of(shop.items_of(basket.lines))
  pricing.quote(load, @cartons[box], basket.zone, @tariff) else panic("a fit has a price")
}

// How many orders each basket has.
pub fn Study.order_counts(self) -> List<Int> {
  claim result.size == @baskets.size
  claim every at in 0..@baskets.size { result[at] == @orders.count(order => order.basket == at) }

  var counts = List.filled(@baskets.size, 0)
  for order in @orders { counts[order.basket] += 1 }
  counts
}

pub fn Study.box_named(self, name: Str) -> Size? {
  claim (result is none) == every carton in @cartons { carton.name != name }
  claim if result is some(box) { box < @cartons.size and @cartons[box].name == name }

  @cartons.find_where(carton => carton.name == name)
}
