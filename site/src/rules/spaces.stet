// The room that's left in a box, kept as its largest empty blocks. They overlap one another, so
// that any gap which could hold an item is all within one of them.
import ./measures { Dimensions }

pub data Block { x: Int, y: Int, z: Int, size: Dimensions }

pub fn Block.end_x(self) -> Int { @x + @size.length }
pub fn Block.end_y(self) -> Int { @y + @size.width }
pub fn Block.end_z(self) -> Int { @z + @size.height }

fn Block.overlaps(self, other: Block) -> Bool {
  (@x < other.end_x() and other.x < @end_x())
    and (@y < other.end_y() and other.y < @end_y())
    and (@z < other.end_z() and other.z < @end_z())
}

fn Block.encloses(self, other: Block) -> Bool {
  (@x <= other.x and other.end_x() <= @end_x())
    and (@y <= other.y and other.end_y() <= @end_y())
    and (@z <= other.z and other.end_z() <= @end_z())
}

// Whether each of `sizes`, which are laid flat, could go somewhere if it were the only one.
pub fn has_room_for_each(free: [Block], sizes: [Dimensions]) -> Bool {
  rooms = free.map(space => space.size.laid_flat())
  sizes.all(size => rooms.any(room => size.is_within(room)))
}

// The spaces that remain once `taken` is filled. The lowest come first, so a box fills from its
// floor.
pub fn without(free: [Block], taken: Block) -> List<Block> {
  var pieces = List<Block>()
  for space in free {
    if space.overlaps(taken) { pieces.append(around(taken, space)) } else { pieces.push(space) }
  }

  var largest = List<Block>()
  for piece in pieces {
    if largest.any(other => other.encloses(piece)) { continue }
    largest.retain(other => not piece.encloses(other))
    largest.push(piece)
  }

  largest.sort_by(space => (space.z, space.y, space.x))
  largest
}

// The parts of `space` on each of the six sides of `taken`.
fn around(taken: Block, space: Block) -> List<Block> {
  (x, y, z) = (taken.end_x(), taken.end_y(), taken.end_z())
  sides = [
    Block { ..space, size: Dimensions { ..space.size, length: taken.x - space.x } },
    Block { ..space, size: Dimensions { ..space.size, width: taken.y - space.y } },
    Block { ..space, size: Dimensions { ..space.size, height: taken.z - space.z } },
    Block { ..space, x, size: Dimensions { ..space.size, length: space.end_x() - x } },
    Block { ..space, y, size: Dimensions { ..space.size, width: space.end_y() - y } },
    Block { ..space, z, size: Dimensions { ..space.size, height: space.end_z() - z } },
  ]
  sides.filter(side => side.size.length > 0 and side.size.width > 0 and side.size.height > 0)
}
