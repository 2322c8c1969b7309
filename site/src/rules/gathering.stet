// Gathers the pasted lines into orders.
import ./shop { Order, Product, Zone }

// `number` is the line's in the pasted text.
pub data PastedLine { number: Size, order: Text, product: Product, quantity: Size, zone: Zone? }

pub spec fn quantity_pasted(lines: [PastedLine], order: Text, sku: Text) -> Int {
  lines.sum(line => if line.order == order and line.product.sku == sku {
    Int(line.quantity)
  } else {
    0
  })
}

spec fn has_only_products_of(order: Order, lines: [PastedLine]) -> Bool {
  every kept in order.lines {
    any line in lines { line.product == kept.product }
  }
}

// There's just one order for each id that was pasted, and it has as many of each product as its
// lines add up to.
pub spec fn is_gathered(orders: [Order], lines: [PastedLine]) -> Bool {
  orders.all_distinct(order => order.id)
    and (every line in lines {
      any order in orders { order.id == line.order }
    })
    and (every order in orders {
      any line in lines { order.id == line.order }
    })
    and (every order in orders { has_only_products_of(order, lines) })
    and every order in orders {
      every sku: Text {
        order.quantity_of(sku) == quantity_pasted(lines, order.id, sku)
      }
    }
}

// An order only takes the usual zone if none of its lines gives one.
pub spec fn has_own_zone(order: Order, lines: [PastedLine], usual_zone: Zone?) -> Bool {
  if (any line in lines { line.order == order.id and line.zone is not none }) {
    order.zone is not none
      and any line in lines { line.order == order.id and line.zone == order.zone }
  } else {
    order.zone == usual_zone
  }
}

// An order's lines needn't be next to each other.
pub fn gather(lines: [PastedLine], usual_zone: Zone?) -> List<Order> {
  claim is_gathered(result, lines)
  claim every order in result { has_own_zone(order, lines, usual_zone) }

  var by_id = Map<Text, Order>()
  for at, line in lines {
    invariant every id, order in by_id { order.id == id and has_only_products_of(order, lines) }
    invariant every _, order in by_id { has_own_zone(order, lines[..at], usual_zone) }
    invariant every done in lines[..at] { by_id.has(done.order) }
    invariant every id, _ in by_id {
      any other in lines { other.order == id }
    }

    invariant every id: Text {
      every sku: Text {
        quantity_pasted(lines[..at], id, sku)
          == if by_id.get(id) is some(order) { order.quantity_of(sku) } else { 0 }
      }
    }

    edit order = by_id.get_or_insert(line.order, Order { id: line.order, zone: usual_zone })
    order.add(line.product, line.quantity)
    if line.zone is not none { order.zone = line.zone }
  }

  by_id.values()
}
