// How a single order would ship.
import ../rules/arrangement { Placement }
import ../rules/basket { Basket }
import ../rules/layouts
import ../rules/pricing { Quote }
import ../rules/shop { Carton, Line, Product, Zone }
import ../rules/study { Study }
import ../rules/surcharge
import ./notation { Notation }
import ./report { Report }

// The orders that are for the same things, to the same zone.
pub data Batch { key basket: Size, order_ids: List<Text> = [] }

// The most common come first.
pub fn batches_at(report: Report, place: Size) -> List<Batch> {
  var batches = Map<Size, Batch>()
  for at in report.findings.plan.groups[place].orders {
    order = report.study.orders[at]
    batches.get_or_insert(order.basket, Batch { basket: order.basket }).order_ids.push(order.id)
  }

  batches.values().sorted_by(batch => -batch.order_ids.size)
}

pub data Packing { carton: Carton, items: List<Product>, layout: List<Placement>, quote: Quote }

pub type Reason =
  | needs_box(Text)
  | no_rate(zone: Zone?, has_max_length: Bool)
  | too_many_items
  | no_arrangement

// `priced_by` names the box that sets the cost, if that's more than the oversize charge.
pub type Fate = boxed(Packing) | oversize(reason: Reason, priced_by: Text?)

// `cost` is in cents.
pub data Parcel { lines: List<Line>, zone: Zone?, fate: Fate, cost: Int }

pub fn Parcel.new(report: Report, place: Size, basket_number: Size) -> Parcel {
  basket = report.study.baskets[basket_number]
  box = report.findings.plan.groups[place].box else {
    reason = why_oversize(basket, report.study)
    dearest = surcharge.dearest_box(report.study, basket_number)
    fate = Fate.oversize(reason, dearest.map(it => report.study.cartons[it].name))
    return Parcel { lines: basket.lines, zone: basket.zone, fate, cost: basket.oversize_cost }
  }

  arranged = report.study.layouts[basket.layouts_at]
  layout = arranged.by_box[box] else panic("an order is only assigned to a box that it fits")
  carton = report.study.cartons[box]
  items = shop.items_of(basket.lines)
  quote = report.study.quote(basket_number, box)
  packing = Packing { carton, items, layout: arranged.found[layout], quote }
  Parcel { lines: basket.lines, zone: basket.zone, fate: :boxed(packing), cost: quote.cost.total() }
}

fn why_oversize(tried: Basket, study: Study) -> Reason {
  if tried.cents_by_box.find_where(cents => cents is not none) is some(box) {
    return :needs_box(study.cartons[box].name)
  }

  if not study.layouts[tried.layouts_at].found.is_empty() {
    return :no_rate(tried.zone, study.tariff.rates.any(rate => rate.max_length is not none))
  }

  if layouts.is_too_many(tried.lines) { :too_many_items } else { :no_arrangement }
}

pub fn Reason.sentence(self) -> Text {
  match self {
    :needs_box(name) => "The smallest box that it fits is {name}, which isn't in this lineup."
    :no_rate(zone, has_max_length) => {
      faults = if has_max_length {
        "too heavy, too bulky or too long"
      } else {
        "too heavy or too bulky"
      }

      "It fits a box in the catalog, but is then {faults} for every rate{to_zone(zone)}."
    }
    :too_many_items => "It has more than the {layouts.max_items} items that this page will arrange."
    :no_arrangement => "No arrangement was found in any box of the catalog."
  }
}

pub fn billing(quote: Quote, notation: Notation) -> Text {
  limit = quote.rate.up_to
  weight = notation.weight_within(quote.weight, limit)
  bulk: Text = match quote.bulk_weight {
    some(counted) => "its bulk counts as {notation.weight_within(counted, limit)}"
    none => "it's small enough that its bulk wasn't counted"
  }

  var text = "It weighs {weight}, and {bulk}. "
    + "It goes at the {quote.rate.service} rate for {notation.weight(limit)}."
  if quote.fee > 0 and quote.rate.fee is some(fee) {
    text.add(" Its postage includes a fee of {notation.price(quote.fee)}, ")
    text.add("since it's over {notation.length(fee.over)} long.")
  }

  text
}

// Goes after a noun, and is empty if the rates name no zones.
pub fn to_zone(zone: Zone?) -> Text { zone.map(name => " to zone {name}") else "" }

pub fn contents(lines: [Line]) -> Text { lines.map(line => counted(line)).join(", ") }

pub fn counted(line: Line) -> Text {
  if line.quantity == 1 { line.product.name } else { "{line.quantity} × {line.product.name}" }
}
