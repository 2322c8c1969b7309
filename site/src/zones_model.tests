// Compares whole searches, from the pasted text on, with a slow model of README.md's rules.
import ./reading/inputs { Inputs }
import ./reading/settings { Hundredths, Settings }
import ./report/order_rows
import ./report/report
import ./rules/fixtures { with_slots }
import ./testing/searching { report_for }

// Sides are in inches, longest first. Weights are in pounds, and prices are in dollars.
table Item | length: Int | side: Int | weight: Int {
  mug      | 4           | 4         | 1
  oar      | 30          | 2         | 3
  anvil    | 6           | 5         | 12
}

table Carton | length: Int | side: Int | price: Int {
  cube       | 5           | 5         | 4
  roomy      | 7           | 7         | 1
  tube       | 32          | 4         | 2
  bin        | 12          | 12        | 3
}

table Volume | cubic_inches: Int {
  under_cube | 124
  cube       | 125
  under_bin  | 1727
  bin        | 1728
}

type Zone = near | far | abroad
type Small = Int where 1 <= it <= 15
type Inches = Int where 4 <= it <= 33

data Line {
  zone: Zone?,
  up_to: Small,
  price: Small,
  bulk_over: Volume?,
  max_length: Inches?,
  fee: (Small, Inches)?,
}

type Card = List<Line> where it.size <= 20
type Orders = List<(Item, Zone)> where 1 <= it.size <= 12

const charge = 9

fn cell(number: Int?) -> Text { number.map(it => "{it}") else "" }

// Each zone also gets a rate that takes nothing, so that the card names it.
fn store_of(card: [Line], orders: [(Item, Zone)], days: Small, longest_box: Inches?) -> Inputs {
  var inputs = Inputs {
    products: Item.all
      .map(it => "{it.name},{it.length},{it.side},{it.side},{it.weight}")
      .join("\n"),
    boxes: Carton.all.map(it => "{it.name},{it.length},{it.side},{it.side},{it.price}").join("\n"),
    orders: "order,sku,zone",
    rates: "up to,price,zone,bulk over,max length,fee,fee over",
    settings: Settings {
      days: days * 50,
      padding: 0,
      wall: 0,
      filler_price: 0,
      oversize_charge: 9,
      longest_box: longest_box.map(inches => Hundredths.units(inches * 100)),
    },
  }

  for id, (item, zone) in orders { inputs.orders.add("\n{id},{item.name},{zone.name}") }
  for zone in Zone.all { inputs.rates.add("\n0,0,{zone.name}") }
  for it in card {
    rules = [it.bulk_over?.cubic_inches, it.max_length, it.fee?.0, it.fee?.1].map(cell)
    inputs.rates.add("\n{it.up_to},{it.price},{it.zone?.name else "all"},{rules.join(",")}")
  }

  inputs
}

fn postage(card: [Line], zone: Zone, weight: Int, volume: Int, length: Int) -> Int? {
  var prices = List<Int>()
  for line in card {
    if line.zone is some(only) and only != zone { continue }
    if line.max_length is some(most) and length > most { continue }
    is_small = line.bulk_over is some(most) and volume <= most.cubic_inches
    if weight > line.up_to or (not is_small and volume > line.up_to * 139) { continue }
    prices.push(
      line.price + (if line.fee is some((fee, over)) and length > over { fee } else { 0 })
    )
  }

  prices.min()
}

// An order's cost in a box, and how much of that is postage on empty space.
fn cost(card: [Line], item: Item, zone: Zone, box: Carton) -> (Int, Int)? {
  if item.length > box.length or item.side > box.side { return none }
  whole = try postage(card, zone, item.weight, box.length * box.side * box.side, box.length)
  snug = try postage(card, zone, item.weight, item.length * item.side * item.side, box.length)
  (box.price + whole, whole - snug)
}

test "each order costs what the model says, and so does each zone" (
  card: Card,
  orders: Orders,
  days: Small,
  longest_box: Inches?,
) {
  report = report_for(store_of(card, orders, days, longest_box), choices: with_slots(each(1, 2, 4)))
  lineup = Carton.all.filter(box => report.slots().any(slot => slot.name() == box.name))
  too_long = Carton.all.filter(box => longest_box is some(most) and box.length > most)
  expect report.too_long_count() == too_long.size and not lineup.any(box => too_long.has(box))

  rows = order_rows.all(report)
  for at, (item, zone) in orders {
    in_boxes = Carton.all.filter_map(box => cost(card, item, zone, box)?.0)
    oversize = max(charge, in_boxes.max() else 0)
    least = lineup.filter_map(box => cost(card, item, zone, box)?.0).min()
    expect (rows[at].cost, rows[at].zone) == ((least else oversize) * 100, zone.name)
    expect (rows[at].box == "Oversize") == (least is none)
    if Carton.from_name(rows[at].box) is some(box) {
      expect cost(card, item, zone, box).map(((_, air)) => air * 100) == rows[at].empty_space
    }
  }

  listed = report.zone_costs()
  expect listed.sum(it => it.orders) == orders.size
  expect listed.sum(it => it.yearly_cost) == report.yearly_total()
  for it in listed {
    own = rows.filter(row => row.zone == it.zone)
    expect it.orders == own.size
    expect (it.yearly_cost - report.yearly(own.sum(row => row.cost))).abs() <= 1
  }
}

test "other zones' rates never change what an order costs in a box" (
  card: Card,
  others: Card,
  orders: Orders,
) {
  changed = card.filter(line => line.zone != :far) + others.map(line => Line { ..line, zone: :far })
  before = report_for(store_of(card, orders, 1, none))
  after = report_for(store_of(changed, orders, 1, none))
  for at, (_, zone) in orders {
    if zone == :far { continue }
    (basket, totals) = (before.study.orders[at].basket, before.study.basket_of(at).cents_by_box)
    expect totals == after.study.basket_of(at).cents_by_box
    for box, total in totals {
      if total is none { continue }
      expect before.study.quote(basket, box).cost == after.study.quote(basket, box).cost
    }
  }
}
