import ./measures { Dimensions, Price, Thickness, Weight }
import ./shop { Carton, Product, Rate, Tariff }

pub type Side = Int where 1 <= it <= 9

pub fn inches(length: Int, width: Int, height: Int) -> Dimensions {
  Dimensions(length * 100, width * 100, height * 100)
}

pub fn item(size: Dimensions, padding: Thickness = 0, weight: Weight = 1000) -> Product {
  sku = "{size.length}x{size.width}x{size.height}"
  Product { sku, name: sku, size, weight, padding }
}

pub fn cube_box(side: Int, price: Price = 100) -> Carton {
  Carton { name: "Cube {side}", inside: inches(side, side, side), price }
}

// Postage is $1 a pound up to 20 pounds, and 100 cubic inches are billed as a pound. Filler is a
// cent for 10 cubic inches.
pub fn simple_tariff() -> Tariff {
  rates = List.filled_by(20, i => Rate {
    service: "Post",
    up_to: (i + 1) * 1000,
    divisor: 100,
    price: (i + 1) * 100,
  })

  Tariff { rates, wall: 0, filler_price: 1, filler_volume: inches(10, 1, 1).volume() }
}
