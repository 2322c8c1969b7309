// Gathers the pasted lines into orders, gives each order its zone, and finds those whose zone is
// missing, unclear or unknown.
import ./shop { Order, Product, Zone }

// `number` is the line's in the pasted text.
pub data PastedLine { number: Size, order: Text, product: Product, quantity: Size, zone: Zone? }

pub spec fn quantity_pasted(lines: [PastedLine], order: Text, sku: Text) -> Int {
  lines.sum(line => if line.order == order and line.product.sku == sku {
    Int(line.quantity)
  } else {
    0
  })
}

spec fn has_only_products_of(order: Order, lines: [PastedLine]) -> Bool {
  every kept in order.lines {
    any line in lines { line.product == kept.product }
  }
}

// There's just one order for each id that was pasted, and it has as many of each product as its
// lines add up to.
pub spec fn is_gathered(orders: [Order], lines: [PastedLine]) -> Bool {
  orders.all_distinct(order => order.id)
    and (every line in lines {
      any order in orders { order.id == line.order }
    })
    and (every order in orders {
      any line in lines { order.id == line.order }
    })
    and (every order in orders { has_only_products_of(order, lines) })
    and every order in orders {
      every sku: Text {
        order.quantity_of(sku) == quantity_pasted(lines, order.id, sku)
      }
    }
}

// An order only takes the usual zone if none of its lines gives one.
pub spec fn has_own_zone(order: Order, lines: [PastedLine], usual_zone: Zone?) -> Bool {
  if (any line in lines { line.order == order.id and line.zone is not none }) {
    order.zone is not none
      and any line in lines { line.order == order.id and line.zone == order.zone }
  } else {
    order.zone == usual_zone
  }
}

// An order's lines needn't be next to each other.
pub fn gather(lines: [PastedLine], usual_zone: Zone?) -> List<Order> {
  claim is_gathered(result, lines)
  claim every order in result { has_own_zone(order, lines, usual_zone) }

  var by_id = Map<Text, Order>()
  for at, line in lines {
    invariant every id, order in by_id { order.id == id and has_only_products_of(order, lines) }
    invariant every _, order in by_id { has_own_zone(order, lines[..at], usual_zone) }
    invariant every done in lines[..at] { by_id.has(done.order) }
    invariant every id, _ in by_id {
      any other in lines { other.order == id }
    }

    invariant every id: Text {
      every sku: Text {
        quantity_pasted(lines[..at], id, sku)
          == if by_id.get(id) is some(order) { order.quantity_of(sku) } else { 0 }
      }
    }

    edit order = by_id.get_or_insert(line.order, Order { id: line.order, zone: usual_zone })
    order.add(line.product, line.quantity)
    if line.zone is not none { order.zone = line.zone }
  }

  by_id.values()
}

// Each order has a zone that's among the `named` ones, and none of its lines gives another.
pub spec fn have_good_zones(lines: [PastedLine], gathered: [Order], named: [Zone]) -> Bool {
  every line in lines {
    every order in gathered {
      order.id != line.order or has_good_zone(line, order.zone, named)
    }
  }
}

spec fn has_good_zone(line: PastedLine, zone: Zone?, named: [Zone]) -> Bool {
  zone is some(name) and named.has(name) and (line.zone is none or line.zone == zone)
}

pub type ZoneFault = missing | two(Zone, Zone) | unknown(Zone) | unknown_usual(Zone)

// `line` is the number of the first pasted line that shows the fault.
pub data FaultyOrder { id: Text, line: Size, fault: ZoneFault }

// `named` has the zones that the rates name. Each order is listed once.
pub fn with_bad_zones(
  lines: [PastedLine],
  gathered: [Order],
  named: [Zone],
  usual_zone: Zone?,
) -> List<FaultyOrder> {
  proved require gathered.all_distinct(order => order.id)
  claim result.is_empty() == have_good_zones(lines, gathered, named)

  zone_of = Map.of(gathered, order => (order.id, order.zone))
  var faulty = List<FaultyOrder>(), listed = Set<Text>()
  for at, line in lines {
    invariant faulty.is_empty() == have_good_zones(lines[..at], gathered, named)
    invariant every _ in listed { not faulty.is_empty() }

    fault = zone_fault(line, zone_of[line.order], named, usual_zone) else continue
    if listed.has(line.order) { continue }
    listed.add(line.order)
    faulty.push(FaultyOrder { id: line.order, line: line.number, fault })
  }

  faulty
}

// `zone` is the one that the line's order was given.
fn zone_fault(line: PastedLine, zone: Zone?, named: [Zone], usual_zone: Zone?) -> ZoneFault? {
  claim (result is none) == has_good_zone(line, zone, named)

  name = zone else return :missing
  if line.zone is some(own) and own != name { return :two(own, name) }
  if named.has(name) { return none }
  if line.zone is none and zone == usual_zone { :unknown_usual(name) } else { :unknown(name) }
}
