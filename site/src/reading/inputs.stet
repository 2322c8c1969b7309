// Everything that staff have entered, and what it says once it's read.
import json { Json }
import ../rules/capacity { TooLarge }
import ../rules/measures { volume_scale }
import ../rules/shop { Carton, Order, Product, Rate, Tariff }
import ../rules/study { Study }
import ./box_table
import ./order_table
import ./product_table
import ./rate_table
import ./settings { Settings }
import ./sheet { Problem, Sheet }
import ./zones { Zones }

pub type Source = products | orders | boxes | rates

pub data Inputs {
  products: Text = "",
  orders: Text = "",
  boxes: Text = "",
  rates: Text = "",
  settings: Settings = Settings {},
}

pub Inputs is Json

pub fn Inputs.text_of(self, source: Source) -> edit Text {
  match source {
    :products => @products
    :orders => @orders
    :boxes => @boxes
    :rates => @rates
  }
}

// Takes the tables that were changed between `before` and `after`, and leaves the rest as they now
// are. The settings count as one table.
pub fn Inputs.with_change(self, before: Inputs, after: Inputs) -> Inputs {
  claim every source: Source {
    is_changed = before.text_of(source) != after.text_of(source)
    result.text_of(source) == if is_changed { after.text_of(source) } else { @text_of(source) }
  }

  claim result.settings
    == if before.settings != after.settings { after.settings } else { @settings }

  var changed = self
  for source in Source.all {
    if before.text_of(source) != after.text_of(source) {
      changed.text_of(source) = after.text_of(source)
    }
  }

  if before.settings != after.settings { changed.settings = after.settings }
  changed
}

pub data Reading {
  products: Sheet<Product>,
  orders: Sheet<Order>,
  boxes: Sheet<Carton>,
  rates: Sheet<Rate>,
  too_large: TooLarge?,
}

// The orders wait for the products, or one bad product would be reported at each of its orders.
pub fn Reading.new(inputs: Inputs) -> Reading {
  settings = inputs.settings
  products = product_table.read(inputs.products, settings.units, settings.padding.units)
  can_read_orders = products.problems.is_empty() and not products.rows.is_empty()
  rates = rate_table.read(inputs.rates, settings.units, settings.divisor)
  orders: Sheet<Order> = if can_read_orders {
    order_table.read(inputs.orders, products.rows, Zones(rates.rows), settings.usual_zone)
  } else {
    Sheet {}
  }

  boxes = box_table.read(inputs.boxes, settings.units)
  too_large = capacity.too_large(orders.rows, boxes.rows.size)
  Reading { products, orders, boxes, rates, too_large }
}

pub data Status { count: Size, problems: List<Problem>, unused: List<Text> }

pub fn Status.is_ready(self) -> Bool { @count > 0 and @problems.is_empty() }

pub fn Reading.status(self, source: Source) -> Status {
  match source {
    :products => status_of(@products)
    :orders => status_of(@orders)
    :boxes => status_of(@boxes)
    :rates => status_of(@rates)
  }
}

fn status_of<T: Owned>(sheet: Sheet<T>) -> Status {
  Status { count: sheet.rows.size, problems: sheet.problems, unused: sheet.unused }
}

// A line that can't be read stops the search, since skipping it would lose an order or an item.
pub fn Reading.is_ready(self) -> Bool {
  claim result
    == (is_clean(@products)
      and is_clean(@orders)
      and is_clean(@boxes)
      and is_clean(@rates)
      and @too_large is none)

  Source.all.all(source => @status(source).is_ready()) and @too_large is none
}

spec fn is_clean<T: Owned>(sheet: Sheet<T>) -> Bool {
  sheet.rows.size > 0 and sheet.problems.size == 0
}

// The study has no orders yet.
pub fn Reading.begin_study(self, settings: Settings) -> Study {
  tariff = Tariff {
    rates: @rates.rows,
    unit_weight: settings.units.unit_weight,
    wall: settings.wall.units,
    filler_price: settings.filler_price.units,
    filler_volume: settings.units.bulk_size * volume_scale,
  }

  Study(@boxes.rows, tariff, settings.oversize_charge.units)
}
