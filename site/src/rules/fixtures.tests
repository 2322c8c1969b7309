import ./choices { Choices, Slots }
import ./measures { Dimensions, Price, Thickness, Weight, pound }
import ./shop { Carton, Order, Product, Rate, Tariff }
import ./study { Study }

pub type Side = Int where 1 <= it <= 9

pub fn inches(length: Int, width: Int, height: Int) -> Dimensions {
  Dimensions(length * 100, width * 100, height * 100)
}

pub fn item(size: Dimensions, padding: Thickness = 0, weight: Weight = pound) -> Product {
  sku = "{size.length}x{size.width}x{size.height}"
  Product { sku, name: sku, size, weight, padding }
}

pub fn cube_box(side: Int, price: Price = 100) -> Carton {
  Carton { name: "Cube {side}", inside: inches(side, side, side), price }
}

// Postage is $1 a pound up to 20 pounds, and 100 cubic inches are billed as a pound. Filler is a
// cent for 10 cubic inches.
pub fn simple_tariff() -> Tariff {
  rates = List.filled_by(20, i => Rate {
    service: "Post",
    up_to: (i + 1) * pound,
    divisor: 100,
    price: (i + 1) * 100,
  })

  Tariff {
    rates,
    unit_weight: pound,
    wall: 0,
    filler_price: 1,
    filler_volume: inches(10, 1, 1).volume(),
  }
}

// Each order is a list of cubes that weigh a pound, and each box is a cube that costs $1.
pub fn cube_study(boxes: [Int], orders: [List<Int>], oversize_charge: Int = 3000) -> Study {
  var study = Study(boxes.map(side => cube_box(side)), simple_tariff(), oversize_charge)
  for number, sides in orders {
    var order = Order { id: "{number}" }
    for side in sides { order.add(item(inches(side, side, side)), 1) }
    study.add(order)
  }

  study
}

pub fn with_slots(slots: Slots) -> Choices {
  var choices = Choices()
  expect choices.set_slots(slots)
  choices
}
