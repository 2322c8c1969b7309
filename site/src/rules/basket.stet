// Tries one combination of items, to one zone, in every box of the catalog.
import ./arrangement { Placement, fits_alone, is_arrangement, is_packed }
import ./fair_price { goods, has_rate, is_cost_of }
import ./measures { Dimensions }
import ./packer
import ./pricing { Cost }
import ./shop { Carton, Line, Product, Tariff, Zone, each_item }

// The packer's time grows steeply with the number of items, so a larger order is left oversize.
pub const max_items = 120

// `layout` is a place in the basket's `layouts`, since one arrangement serves for many boxes.
pub data Fit { layout: Size, cost: Cost }

// `fits` has an entry for each box of the catalog.
pub data Basket {
  lines: List<Line>,
  zone: Zone?,
  layouts: List<List<Placement>>,
  fits: List<Fit?>,
  oversize_cost: Int,
}

// Every fit has an arrangement of all the items in that box.
pub spec fn Basket.shows_its_fits(self, cartons: [Carton]) -> Bool {
  @fits.size == cartons.size and every box in 0..cartons.size {
    if @fits[box] is some(fit) {
      fit.layout < @layouts.size
        and is_packed(each_item(@lines), @layouts[fit.layout], cartons[box].inside)
    }
  }
}

// Every fit costs what those items do in that box, to that zone.
pub spec fn Basket.prices_its_fits(self, cartons: [Carton], tariff: Tariff) -> Bool {
  @fits.size == cartons.size and every box in 0..cartons.size {
    if @fits[box] is some(fit) {
      is_cost_of(fit.cost, goods(each_item(@lines)), cartons[box], @zone, tariff)
    }
  }
}

// An order of one item fits just the boxes that could hold it and that a rate then takes.
pub spec fn Basket.is_exact_for_one_item(self, cartons: [Carton], tariff: Tariff) -> Bool {
  items = each_item(@lines)
  @fits.size == cartons.size
    and if items.size == 1 {
      every box in 0..cartons.size {
        (@fits[box] is not none) == ships_alone(items, cartons[box], @zone, tariff)
      }
    }
}

pub spec fn ships_alone(items: [Product], carton: Carton, zone: Zone?, tariff: Tariff) -> Bool {
  items.size == 1
    and fits_alone(items[0], carton.inside)
    and has_rate(goods(items), carton, zone, tariff)
}

// Going oversize is never free, and never cheaper than a box. If it were, the search would favor
// lineups that leave the costly orders out.
pub spec fn Basket.charges_for_oversize(self) -> Bool {
  @oversize_cost > 0 and every box in 0..@fits.size {
    if @fits[box] is some(fit) { fit.cost.in_all() <= @oversize_cost }
  }
}

// Going oversize costs the flat charge, or what the dearest box would if that's more.
pub spec fn Basket.has_oversize_cost_for(self, charge: Int) -> Bool {
  @charges_for_oversize()
    and @oversize_cost >= charge
    and (@oversize_cost == charge or any box in 0..@fits.size {
      @fits[box] is some(fit) and fit.cost.in_all() == @oversize_cost
    })
}

pub type Charge = Int where it > 0

pub fn Basket.new(
  lines: [Line],
  zone: Zone?,
  cartons: [Carton],
  tariff: Tariff,
  oversize_charge: Charge,
) -> Basket {
  claim result.lines == lines and result.zone == zone and result.shows_its_fits(cartons)
  claim result.prices_its_fits(cartons, tariff)
  claim result.is_exact_for_one_item(cartons, tariff)
  claim result.has_oversize_cost_for(oversize_charge)

  var layouts = List<List<Placement>>()
  var fits: List<Fit?> = List.filled(cartons.size, none)
  var oversize_cost: Int = oversize_charge
  if is_too_many(lines) { return Basket { lines, zone, layouts, fits, oversize_cost } }

  items = shop.items_of(lines)
  load = pricing.load_of(items)
  for box, carton in cartons {
    invariant if items.size == 1 {
      every other in 0..cartons.size {
        (fits[other] is not none)
          == (other < box and ships_alone(items, cartons[other], zone, tariff))
      }
    }

    if items.size == 1 {
      proof arrangement.has_the_volume(items[0], carton.inside)
    }

    if load.volume > carton.inside.volume() { continue }
    layout = find_layout(edit layouts, items, carton.inside) else continue
    quote = pricing.quote(load, carton, zone, tariff) else continue
    fits[box] = Fit { layout, cost: quote.cost }
    oversize_cost = max(oversize_cost, quote.cost.total())
  }

  Basket { lines, zone, layouts, fits, oversize_cost }
}

pub fn is_too_many(lines: [Line]) -> Bool {
  claim result == (each_item(lines).size > 120)

  proof shop.count_of_items(lines)
  lines.sum(line => Int(line.quantity)) > max_items
}

// Reusing an arrangement saves a search. And as the catalog runs from small to large, it means that
// what fits one box fits any that is no smaller on each side.
fn find_layout(edit layouts: List<List<Placement>>, items: [Product], inside: Dimensions) -> Size? {
  claim if result is some(at) { at < layouts.size and is_packed(items, layouts[at], inside) }
  claim if items.size == 1 { (result is not none) == fits_alone(items[0], inside) }
  claim layouts.size >= old layouts.size
  claim every at in 0..old layouts.size { identical(layouts[at], (old layouts)[at]) }

  for at, layout in layouts {
    if is_arrangement(items, layout, inside) { return at }
  }

  layouts.push(try packer.pack(items, inside))
  layouts.size - 1
}
