// The room that's left in a box, kept as its largest empty blocks. They overlap one another, so
// that any gap which could hold an item is all within one of them.
import ./measures { Dimensions }

pub data Block { x: Int, y: Int, z: Int, size: Dimensions }

pub fn Block.end_x(self) -> Int { @x + @size.length }
pub fn Block.end_y(self) -> Int { @y + @size.width }
pub fn Block.end_z(self) -> Int { @z + @size.height }

fn Block.overlaps(self, other: Block) -> Bool {
  (@x < other.end_x() and other.x < @end_x())
    and (@y < other.end_y() and other.y < @end_y())
    and (@z < other.end_z() and other.z < @end_z())
}

fn Block.encloses(self, other: Block) -> Bool {
  (@x <= other.x and other.end_x() <= @end_x())
    and (@y <= other.y and other.end_y() <= @end_y())
    and (@z <= other.z and other.end_z() <= @end_z())
}

// Whether each of `sizes`, which are laid flat, could go somewhere if it were the only one.
pub fn has_room_for_each(free: [Block], sizes: [Dimensions]) -> Bool {
  rooms = free.map(space => space.size.laid_flat())
  sizes.all(size => rooms.any(room => size.is_within(room)))
}

// The spaces that remain once `taken` is filled, without any new ones that are under `thinnest`
// across. The lowest come first, so a box fills from its floor.
pub fn without(free: [Block], taken: Block, thinnest: Int) -> List<Block> {
  var largest = free.filter(space => not space.overlaps(taken))
  for space in free {
    if not space.overlaps(taken) { continue }
    for side in 0..6 {
      piece = beside(taken, side, space)
      if min(piece.size.length, min(piece.size.width, piece.size.height)) < thinnest { continue }
      if largest.any(other => other.encloses(piece)) { continue }
      largest.retain(other => not piece.encloses(other))
      largest.push(piece)
    }
  }

  largest.sort_with((a, b) => a.is_lower(b))
  largest
}

fn Block.is_lower(self, other: Block) -> Bool {
  if @z != other.z { @z < other.z } else if @y != other.y { @y < other.y } else { @x < other.x }
}

// The part of `space` that's on one of the six sides of `taken`.
fn beside(taken: Block, side: Int, space: Block) -> Block {
  var piece = space
  match side {
    0 => piece.size.length = taken.x - space.x
    1 => piece.size.width = taken.y - space.y
    2 => piece.size.height = taken.z - space.z
    3 => (piece.x, piece.size.length) = (taken.end_x(), space.end_x() - taken.end_x())
    4 => (piece.y, piece.size.width) = (taken.end_y(), space.end_y() - taken.end_y())
    else => (piece.z, piece.size.height) = (taken.end_z(), space.end_z() - taken.end_z())
  }

  piece
}
