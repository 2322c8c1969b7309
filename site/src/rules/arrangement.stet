// What it means for items to fit in a box. The packer proposes arrangements, and this file decides.
import ./fair_price { room_for }
import ./measures { Dimensions }
import ./shop { Product }

// Where a bare item lies. `x`, `y` and `z` run along the box's length, width and height, and `size`
// is the item's as it has been turned.
pub data Placement { x: Int, y: Int, z: Int, size: Dimensions }

// Whether `layout` puts each item in the box, with its own padding on all six faces.
pub fn is_arrangement(items: [Product], layout: [Placement], inside: Dimensions) -> Bool {
  claim result == is_packed(items, layout, inside)

  if layout.size != items.size { return false }
  for i, item in items {
    if not is_turn_of(layout[i].size, item.size) { return false }
    if not clears_walls(layout[i], item.padding, inside) { return false }
    for j in 0..i {
      if not are_apart(layout[i], layout[j], item.padding + items[j].padding) { return false }
    }
  }

  true
}

pub spec fn is_packed(items: [Product], layout: [Placement], inside: Dimensions) -> Bool {
  layout.size == items.size and every i in 0..items.size {
    is_turn_of(layout[i].size, items[i].size)
      and clears_walls(layout[i], items[i].padding, inside)
      and every j in 0..i {
        are_apart(layout[i], layout[j], items[i].padding + items[j].padding)
      }
  }
}

fn is_turn_of(turned: Dimensions, size: Dimensions) -> Bool {
  // Nothing is squashed to make it fit.
  claim if result { turned.volume() == size.volume() }

  (a, b, c) = (size.length, size.width, size.height)
  (x, y, z) = (turned.length, turned.width, turned.height)
  (x == a and ((y == b and z == c) or (y == c and z == b)))
    or (x == b and ((y == a and z == c) or (y == c and z == a)))
    or (x == c and ((y == a and z == b) or (y == b and z == a)))
}

fn clears_walls(item: Placement, gap: Int, inside: Dimensions) -> Bool {
  gap <= item.x <= inside.length - item.size.length - gap
    and gap <= item.y <= inside.width - item.size.width - gap
    and gap <= item.z <= inside.height - item.size.height - gap
}

fn are_apart(a: Placement, b: Placement, gap: Int) -> Bool {
  ends_before(a, b, gap) or ends_before(b, a, gap)
}

fn ends_before(a: Placement, b: Placement, gap: Int) -> Bool {
  a.x + a.size.length + gap <= b.x
    or a.y + a.size.width + gap <= b.y
    or a.z + a.size.height + gap <= b.z
}

// Whether a point is in an item or in its padding.
spec fn takes_up(item: Placement, padding: Int, x: Int, y: Int, z: Int) -> Bool {
  item.x - padding <= x < item.x + item.size.length + padding
    and item.y - padding <= y < item.y + item.size.width + padding
    and item.z - padding <= z < item.z + item.size.height + padding
}

// This is the harm that a packer would see. No point of an item or of its padding is outside the
// box, or is shared with another item or its padding.
pub proof fn nothing_pokes_out_or_overlaps(
  items: [Product],
  layout: [Placement],
  inside: Dimensions,
  i: Size,
  x: Int,
  y: Int,
  z: Int,
) {
  require is_packed(items, layout, inside) and i < items.size
  require takes_up(layout[i], items[i].padding, x, y, z)
  claim 0 <= x < inside.length and 0 <= y < inside.width and 0 <= z < inside.height
  claim every j in 0..items.size { j == i or not takes_up(layout[j], items[j].padding, x, y, z) }
}

pub spec fn goes_in_some_way(a: Int, b: Int, c: Int, room: Dimensions) -> Bool {
  (x, y, z) = (room.length, room.width, room.height)
  (a <= x and ((b <= y and c <= z) or (c <= y and b <= z)))
    or (b <= x and ((a <= y and c <= z) or (c <= y and a <= z)))
    or (c <= x and ((a <= y and b <= z) or (b <= y and a <= z)))
}

pub spec fn fits_alone(item: Product, inside: Dimensions) -> Bool {
  (size, padding) = (item.size, 2 * item.padding)
  goes_in_some_way(size.length + padding, size.width + padding, size.height + padding, inside)
}

// `fits_alone` turns down no item that has an arrangement.
pub proof fn no_other_way_in(items: [Product], layout: [Placement], inside: Dimensions) {
  require items.size == 1 and is_packed(items, layout, inside)
  claim fits_alone(items[0], inside)
}

// So ruling a box out by its volume loses no such item.
pub proof fn has_the_volume(item: Product, inside: Dimensions) {
  claim if fits_alone(item, inside) {
    room_for(item) <= inside.length * inside.width * inside.height
  }

  spec (size, padding) = (item.size, 2 * item.padding)
  spec (a, b, c) = (size.length + padding, size.width + padding, size.height + padding)

  // The item has the same volume in each of its six turns.
  is_no_larger(a, c, b, inside)
  is_no_larger(a, b, c, inside)
  is_no_larger(b, a, c, inside)
  is_no_larger(b, c, a, inside)
  is_no_larger(c, a, b, inside)
  is_no_larger(c, b, a, inside)
}

proof fn is_no_larger(a: Int, b: Int, c: Int, room: Dimensions) {
  claim if 0 < a <= room.length and 0 < b <= room.width and 0 < c <= room.height {
    a * b * c <= room.length * room.width * room.height
  }
}
