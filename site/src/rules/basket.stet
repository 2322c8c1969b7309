// Prices one combination of items, to one zone, in every box of the catalog.
import ./arrangement { fits_alone }
import ./fair_price { goods, has_rate, is_cost_of, is_total_of }
import ./layouts { Layouts, is_too_many }
import ./pricing { Cost, Load }
import ./shop { Carton, Line, Product, Tariff, Zone, each_item }

// `layouts_at` is a place in the study's list of layouts. `cents_by_box` has what an order costs in
// each box of the catalog, or none if it doesn't fit there. A large store has tens of millions of
// those, and a browser can't send that many records between threads, so they're plain numbers.
pub data Basket {
  lines: List<Line>,
  zone: Zone?,
  layouts_at: Size,
  cents_by_box: List<Int?>,
  oversize_cost: Int,
}

pub fn Basket.fits_none_of(self, lineup: [Size]) -> Bool {
  lineup.all(box => @cents_by_box[box] is none)
}

// Every fit has an arrangement of all the items in that box.
pub spec fn Basket.shows_its_fits(self, all: [Layouts], cartons: [Carton]) -> Bool {
  @layouts_at < all.size
    and all[@layouts_at].are_for(@lines, cartons)
    and @cents_by_box.size == cartons.size
    and every box in 0..cartons.size {
      @cents_by_box[box] is none or all[@layouts_at].by_box[box] is not none
    }
}

// Every fit costs what those items do in that box, to that zone.
pub spec fn Basket.prices_its_fits(self, cartons: [Carton], tariff: Tariff) -> Bool {
  @cents_by_box.size == cartons.size and every box in 0..cartons.size {
    if @cents_by_box[box] is some(total) {
      is_total_of(total, goods(each_item(@lines)), cartons[box], @zone, tariff)
    }
  }
}

// An order of one item fits just the boxes that could hold it and that a rate then takes.
pub spec fn Basket.is_exact_for_one_item(self, cartons: [Carton], tariff: Tariff) -> Bool {
  items = each_item(@lines)
  @cents_by_box.size == cartons.size
    and if items.size == 1 {
      every box in 0..cartons.size {
        (@cents_by_box[box] is not none) == ships_alone(items, cartons[box], @zone, tariff)
      }
    }
}

pub spec fn ships_alone(items: [Product], carton: Carton, zone: Zone?, tariff: Tariff) -> Bool {
  items.size == 1
    and fits_alone(items[0], carton.inside)
    and has_rate(goods(items), carton, zone, tariff)
}

// Going oversize is never free, and never cheaper than a box. If it were, the search would favor
// lineups that leave the costly orders out.
pub spec fn Basket.charges_for_oversize(self) -> Bool {
  @oversize_cost > 0 and every box in 0..@cents_by_box.size {
    if @cents_by_box[box] is some(total) { total <= @oversize_cost }
  }
}

// Going oversize costs the flat charge, or what the dearest box would if that's more.
pub spec fn Basket.has_oversize_cost_for(self, charge: Int) -> Bool {
  @charges_for_oversize()
    and @oversize_cost >= charge
    and (@oversize_cost == charge
      or any box in 0..@cents_by_box.size { @cents_by_box[box] == @oversize_cost })
}

pub type Charge = Int where it > 0

pub fn Basket.new(
  lines: [Line],
  zone: Zone?,
  all: [Layouts],
  layouts_at: Size,
  cartons: [Carton],
  tariff: Tariff,
  oversize_charge: Charge,
) -> Basket {
  proved require layouts_at < all.size and all[layouts_at].are_for(lines, cartons)
  proved require all[layouts_at].are_exact_for_one_item(lines, cartons)
  claim result.lines == lines and result.zone == zone and result.layouts_at == layouts_at
  claim result.shows_its_fits(all, cartons) and result.prices_its_fits(cartons, tariff)
  claim result.is_exact_for_one_item(cartons, tariff)
  claim result.has_oversize_cost_for(oversize_charge)

  var cents_by_box: List<Int?> = List.filled(cartons.size, none)
  var oversize_cost: Int = oversize_charge
  if is_too_many(lines) {
    return Basket { lines, zone, layouts_at, cents_by_box, oversize_cost }
  }

  items = shop.items_of(lines)
  load = pricing.load_of(items)
  own = tariff.for_zone(zone)
  for box, carton in cartons {
    invariant if items.size == 1 {
      every other in 0..cartons.size {
        (cents_by_box[other] is not none)
          == (other < box and ships_alone(items, cartons[other], zone, tariff))
      }
    }

    if all[layouts_at].by_box[box] is none { continue }
    cost = cost_of(load, carton, zone, tariff, own) else continue
    cents_by_box[box] = cost.total()
    oversize_cost = max(oversize_cost, cost.total())
  }

  Basket { lines, zone, layouts_at, cents_by_box, oversize_cost }
}

// Looks through just the zone's `own` rates, and gives what the whole card would.
fn cost_of(load: Load, carton: Carton, zone: Zone?, tariff: Tariff, own: Tariff) -> Cost? {
  proved require fair_price.agree_on(zone, tariff, own)
  claim (result is not none) == has_rate(load.goods(), carton, zone, tariff)
  claim if result is some(cost) { is_cost_of(cost, load.goods(), carton, zone, tariff) }

  cost = pricing.quote(load, carton, zone, own)?.cost
  proof fair_price.other_zones_make_no_difference(
    cost else Cost {},
    load.goods(),
    carton,
    zone,
    tariff,
    own,
  )
  cost
}
