// Arranges one combination of items in every box of the catalog. That's the same in every zone.
import ./arrangement { Placement, fits_alone, is_arrangement, is_packed }
import ./measures { Dimensions }
import ./packer
import ./pricing
import ./shop { Carton, Line, Product, each_item }

// The packer's time grows steeply with the number of items, so a larger order is left oversize.
pub const max_items = 120

// `by_box` has an entry for each box of the catalog. That's a place in `found`, since one
// arrangement serves for many boxes.
pub data Layouts { found: List<List<Placement>>, by_box: List<Size?> }

// Each box that has an entry has an arrangement of all the items.
pub spec fn Layouts.are_for(self, lines: [Line], cartons: [Carton]) -> Bool {
  @by_box.size == cartons.size and every box in 0..cartons.size {
    if @by_box[box] is some(at) {
      at < @found.size and is_packed(each_item(lines), @found[at], cartons[box].inside)
    }
  }
}

// A single item has an arrangement in just the boxes that could hold it.
pub spec fn Layouts.are_exact_for_one_item(self, lines: [Line], cartons: [Carton]) -> Bool {
  items = each_item(lines)
  @by_box.size == cartons.size
    and if items.size == 1 {
      every box in 0..cartons.size {
        (@by_box[box] is not none) == fits_alone(items[0], cartons[box].inside)
      }
    }
}

pub fn Layouts.new(lines: [Line], cartons: [Carton]) -> Layouts {
  claim result.are_for(lines, cartons) and result.are_exact_for_one_item(lines, cartons)

  var found = List<List<Placement>>()
  var by_box: List<Size?> = List.filled(cartons.size, none)
  if is_too_many(lines) { return Layouts { found, by_box } }

  items = shop.items_of(lines)
  volume = pricing.load_of(items).volume
  for box, carton in cartons {
    invariant if items.size == 1 {
      every other in 0..cartons.size {
        (by_box[other] is not none) == (other < box and fits_alone(items[0], cartons[other].inside))
      }
    }

    if items.size == 1 {
      proof arrangement.has_the_volume(items[0], carton.inside)
    }

    if volume > carton.inside.volume() { continue }
    by_box[box] = find_layout(edit found, items, carton.inside)
  }

  Layouts { found, by_box }
}

pub fn is_too_many(lines: [Line]) -> Bool {
  claim result == (each_item(lines).size > 120)

  proof shop.count_of_items(lines)
  lines.sum(line => Int(line.quantity)) > max_items
}

// Reusing an arrangement saves a search. And as the catalog runs from small to large, it means that
// what fits one box fits any that is no smaller on each side.
fn find_layout(edit layouts: List<List<Placement>>, items: [Product], inside: Dimensions) -> Size? {
  claim if result is some(at) { at < layouts.size and is_packed(items, layouts[at], inside) }
  claim if items.size == 1 { (result is not none) == fits_alone(items[0], inside) }
  claim layouts.size >= old layouts.size
  claim every at in 0..old layouts.size { identical(layouts[at], (old layouts)[at]) }

  for at, layout in layouts {
    if is_arrangement(items, layout, inside) { return at }
  }

  layouts.push(try packer.pack(items, inside))
  layouts.size - 1
}
