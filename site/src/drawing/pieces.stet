// Turns an arrangement into colored blocks.
import ../rules/arrangement { Placement }
import ../rules/shop { Product }
import ../rules/spaces { Block }

// style.css has a `series` class for each.
pub const color_count = 8

pub data Piece { item: Product, bare: Block, padded: Block, color: Int }

// The lowest come first, which is an order that someone could pack them in.
pub fn pieces_of(items: [Product], layout: [Placement]) -> List<Piece> {
  colors = colors_by_sku(items)
  pieces = List.filled_by(items.size, at => piece(items[at], layout[at], colors[items[at].sku]))
  pieces.sorted_by(it => it.padded.z)
}

fn piece(item: Product, at: Placement, color: Int) -> Piece {
  gap = item.padding
  bare = Block { x: at.x, y: at.y, z: at.z, size: at.size }
  padded = Block { x: at.x - gap, y: at.y - gap, z: at.z - gap, size: at.size.grown_by(gap) }
  Piece { item, bare, padded, color }
}

// A product keeps its color from one picture to the next, unless another in the box has taken it.
pub fn colors_by_sku(items: [Product]) -> Map<Text, Int> {
  var colors = Map<Text, Int>()
  for item in items {
    if colors.has(item.sku) { continue }
    var color = item.sku.bytes.sum(byte => Int(byte)) % color_count
    while colors.size < color_count and colors.any((_, taken) => taken == color) {
      color = (color + 1) % color_count
    }

    colors[item.sku] = color
  }

  colors
}
