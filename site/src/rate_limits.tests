// Follows weights from the pasted text to the price, for parcels on or near a rate's limit.
import test_tabs { css }
import ./reading/inputs { Inputs, Reading }
import ./reading/settings { Settings }
import ./reading/units { Units }
import ./report/notation { Notation }
import ./report/parcels
import ./rules/pricing { Cost, Quote }
import ./rules/shop
import ./testing/page { open_store }

const ounce_rates = "up to (oz),price\n4,4.00\n5,4.50\n8,5.00\n12,6.00\n16,7.00\n32,9.00"

fn bare_settings(units: Units) -> Settings {
  Settings { ..Settings {}.in_units(units), padding: 0, wall: 0, filler_price: 0 }
}

// One order, for a product that's 1 × 1 × 1. The only box costs $0.50.
fn one_order(
  weight: Str,
  quantity: Int = 1,
  box_weight: Str = "0",
  rates: Str = ounce_rates,
  units: Units = :imperial,
) -> Inputs {
  Inputs {
    products: "ITEM,1,1,1,{weight}",
    orders: "1,ITEM,{quantity}",
    boxes: "Small,4,2,2,0.50,{box_weight}",
    rates,
    settings: bare_settings(units),
  }
}

test "a parcel on a rate's limit goes at that rate, and one over it doesn't" with test_tabs {
  set_time_limit(120s)
  (store, total) = each(
    (one_order("7 oz", box_weight: "1 oz"), "$5.50"),
    (one_order("7.01 oz", box_weight: "1 oz"), "$6.50"),
    (one_order("5 oz"), "$5.00"),
    (one_order("1 oz", quantity: 16, rates: "1 lb,7.00"), "$7.50"),
    (one_order("250 g", quantity: 2, rates: "500 g,5.00\n1 kg,8.00"), "$5.50"),
    (one_order("8 oz", quantity: 2, rates: "1 lb,5.00\n2 lb,8.00", units: :metric), "$5.50"),
    (one_order("62.5 g", quantity: 8, rates: "0.5,5.00\n1,8.00", units: :metric), "$5.50"),
  )
  expect open_store(store).texts(css(".receipt .total dd")) == [total]
}

test "the weights beside a packing agree with the rate that's charged" with test_tabs {
  set_time_limit(120s)
  (store, weight, limit) = each(
    (one_order("7 oz", box_weight: "1 oz"), "0.5", "0.5"),
    (one_order("7.01 oz", box_weight: "1 oz"), "0.51", "0.75"),
    (one_order("5 oz"), "0.3125", "0.3125"),
    (one_order("5.01 oz"), "0.32", "0.5"),
  )
  expect open_store(store).texts(css(".billing")) == [
    "It weighs {weight} lb, and its bulk counts as 0.12 lb. It goes at the Standard rate for {limit} lb.",
  ]
}

table Unit | nanograms: Int {
  lb       | 453_592_370_000
  oz       | 28_349_523_125
  g        | 1_000_000_000
  kg       | 1_000_000_000_000
}

fn billed_unit(units: Units) -> Unit {
  if units == :imperial { :lb } else { :kg }
}

// Exactly `nanograms / parts`.
data Exact { nanograms: i128, parts: Int = 1 }

const nothing = Exact { nanograms: 0 }

// README.md says that weights this far apart are told apart.
fn Exact.less_a_milligram(self) -> Exact {
  Exact { ..self, nanograms: @nanograms - 1_000_000 * @parts }
}

// One of the ways that staff can write a table's weights.
data Style { unit: Unit, is_in_heading: Bool }

fn Style.heading(self) -> Text {
  if @is_in_heading { "weight ({@unit.name})" } else { "weight" }
}

fn Style.cell(self, weight: Exact) -> Text {
  number = written(weight.nanograms, i128(weight.parts) * @unit.nanograms)
  if @is_in_heading { number } else { "{number} {@unit.name}" }
}

// Writes a decimal, or a fraction if the decimal wouldn't end.
fn written(above: i128, below: i128) -> Text {
  var text = "{above / below}.", rest = above % below
  for _ in 0..30 {
    text.add("{rest * 10 / below}")
    rest = rest * 10 % below
    if rest == 0 { return text }
  }

  "{above}/{below}"
}

data Styles { products: Style, boxes: Style, rates: Style }

// One order, for a quantity of each of some cubes, and a free box that's `box_length` × 1 × 1. The
// rates are $1 up to the first limit, $2 up to the second, and so on.
fn Styles.store(
  self,
  lines: [(Exact, Int)],
  box: Exact,
  limits: [Exact],
  settings: Settings,
  cube_side: Str = "0.01",
  box_length: Int = 1,
) -> Inputs {
  var store = Inputs {
    products: "sku,l,w,h,{@products.heading()}",
    boxes: "box,l,w,h,price,{@boxes.heading()}\nTube,{box_length},1,1,0,{@boxes.cell(box)}",
    rates: "{@rates.heading()},price",
    settings,
  }

  for i, (weight, quantity) in lines {
    store.products.add("\nP{i},{cube_side},{cube_side},{cube_side},{@products.cell(weight)}")
    store.orders.add("1,P{i},{quantity}\n")
  }

  for i, limit in limits { store.rates.add("\n{@rates.cell(limit)},{i + 1}") }
  store
}

fn quote_for(store: Inputs) -> Quote? {
  reading = Reading(store)
  load = pricing.load_of(shop.items_of(reading.orders.rows[0].lines))
  pricing.quote(load, reading.boxes.rows[0], none, reading.begin_study(store.settings).tariff)
}

test "the least, the most and the most awkward weights add up to their limits" (units: Units) {
  (weight, quantity, under, limit) = each(
    ("1/3 lb", 3, "453.591 g", "1 lb"),
    ("1/16 g", 120, "7.499 g", "7.5 g"),
    ("1.000000999 g", 120, "119.99911988 g", "120.00011988 g"),
    ("0.43750000000000006 lb", 2, "13.9999 oz", "14 oz"),
    ("250/3", 120, "9999.99999", "10000"),
  )
  var store = one_order(weight, quantity: quantity, rates: "{under},1\n{limit},2", units: units)
  store.boxes = "Large,6,5,4,0.50"
  store.settings.divisor = 100_000
  expect quote_for(store)?.cost == Cost { boxes: 50, postage: 200 }
}

test "a bulk of 5 oz goes at the rate for 5 oz" {
  var store = Inputs { ..one_order("1 oz"), boxes: "Tall,5,4,2,0.50" }
  store.settings.divisor = 128
  expect quote_for(store)?.cost == Cost { boxes: 50, postage: 400, air_postage: 50 }
}

type Count = Int where 1 <= it <= 60

// What a store's scales divide a unit into.
table Step  | parts: Int {
  whole     | 1
  third     | 3
  sixteenth | 16
  hundredth | 100
}

data Weighing { steps: Count, unit: Unit }
data Weighed { step: Step, first: (Weighing, Count), second: (Weighing, Count), box: Weighing }

fn Weighed.exact(self, weighing: Weighing) -> Exact {
  Exact { nanograms: i128(weighing.steps) * weighing.unit.nanograms, parts: @step.parts }
}

fn Weighed.lines(self) -> List<(Exact, Int)> {
  [@first, @second].map(((weighing, quantity)) => (@exact(weighing), Int(quantity)))
}

fn Weighed.total(self) -> Exact {
  box = @exact(@box)
  items = @lines().sum(((weight, quantity)) => weight.nanograms * quantity)
  Exact { ..box, nanograms: items + box.nanograms }
}

// The parcel is just over the $1 rate's limit and on the $2 rate's, and its bulk is slight.
fn Weighed.store(self, styles: Styles, units: Units) -> Inputs {
  settings = Settings { ..bare_settings(units), divisor: 100_000 }
  styles.store(@lines(), @exact(@box), [@total().less_a_milligram(), @total()], settings)
}

fn Exact.is_too_heavy_to_enter(self, units: Units) -> Bool {
  @nanograms / @parts / 1000 > 10_000 * billed_unit(units).nanograms / 1000
}

// A refusal quotes the limit as it was written, so just that quotation is left out.
fn unquoted_reading(store: Inputs) -> Reading {
  var reading = Reading(store)
  for edit problem in reading.rates.problems {
    if problem.message.cut_text("”") is (_, some(reason)) { problem.message = reason }
  }

  reading
}

test "a limit of over 10,000 pounds is refused in any unit" (style: Style) {
  heavy = Weighing { steps: 56, unit: :kg }
  parcel = Weighed {
    step: :whole,
    first: (heavy, 21),
    second: (heavy, 60),
    box: Weighing { steps: 1, unit: :oz },
  }

  reading = unquoted_reading(
    parcel.store(Styles { products: style, boxes: style, rates: style }, :imperial)
  )
  expect reading.rates.problems.map(problem => "{problem.line}{problem.message}")
    == ["2 isn't from 0 to 10,000 lb.", "3 isn't from 0 to 10,000 lb."]
}

test "any parcel goes at a rate for just its weight, and not at one for less" (
  parcel: Weighed,
  styles: Styles,
  units: Units,
) {
  store = parcel.store(styles, units)
  is_refused = Reading(store).rates.problems.any(problem => problem.line == 3)
  expect is_refused == parcel.total().is_too_heavy_to_enter(units)
  expect quote_for(store)?.cost == if is_refused { none } else { some(Cost { postage: 200 }) }
}

test "the search gets the same data, whichever units the weights are written in" (
  parcel: Weighed,
  styles: Styles,
  others: Styles,
  units: Units,
) {
  expect unquoted_reading(parcel.store(styles, units))
    == unquoted_reading(parcel.store(others, units))
}

type UsualDivisor = Int where 100 <= it <= 6000

test "any bulk goes at a rate for just that much, with its empty space and without it" (
  items: Count,
  spare: Count,
  divisor: UsualDivisor,
  styles: Styles,
  units: Units,
) {
  billed = billed_unit(units)
  snug = Exact { nanograms: i128(items) * billed.nanograms, parts: divisor }
  whole = Exact { nanograms: i128(items + spare) * billed.nanograms, parts: divisor }
  limits = [snug.less_a_milligram(), snug, whole.less_a_milligram(), whole]
  settings = Settings { ..bare_settings(units), divisor }
  store = styles.store(
    [(nothing, items)],
    nothing,
    limits,
    settings,
    cube_side: "1",
    box_length: items + spare,
  )
  expect quote_for(store)?.cost == Cost { postage: 200, air_postage: 200 }
}

test "any packing shows its rate's true limit, and a weight and a bulk that are within it" (
  item: Weighing,
  box_length: Count,
  styles: Styles,
  units: Units,
) {
  settings = bare_settings(units)
  unit = billed_unit(units).nanograms
  weight = item.steps * item.unit.nanograms
  bulk = (box_length * unit).ceil_div(settings.divisor)
  limit = max(weight, bulk) + each(0, Unit.g.nanograms)
  store = styles.store(
    [(Exact { nanograms: weight }, 1)],
    nothing,
    [Exact { nanograms: limit }],
    settings,
    box_length: box_length,
  )
  sentence = parcels.billing(quote_for(store) else panic("the rate takes it"), Notation(settings))
  [shown_weight, shown_bulk, shown_limit] = sentence.split(' ')
      .list()
      .filter_map(word => word.to_float())
    else panic("it has three figures")
  expect shown_weight <= shown_limit and shown_bulk <= shown_limit
  expect grams_over(shown_limit, limit, units).abs() <= 0.01

  // Neither seems light enough for a lower limit.
  expect grams_over(shown_weight, weight, units) > -0.001
  expect grams_over(shown_bulk, bulk, units) > -0.001
}

fn grams_over(shown: F64, nanograms: Int, units: Units) -> F64 {
  (shown * F64(billed_unit(units).nanograms) - F64(nanograms)) / F64(Unit.g.nanograms)
}
