import ./measures { Dimensions, Thickness, Weight }
import ./shop { Product }

pub type Side = Int where 1 <= it <= 9

pub fn inches(length: Int, width: Int, height: Int) -> Dimensions {
  Dimensions(length * 100, width * 100, height * 100)
}

pub fn item(size: Dimensions, padding: Thickness = 0, weight: Weight = 1000) -> Product {
  sku = "{size.length}x{size.width}x{size.height}"
  Product { sku, name: sku, size, weight, padding }
}
