// Looks for a way to arrange items in a box. It's a heuristic, so it may miss an arrangement, but
// whatever it returns has passed `is_arrangement`.
import ./arrangement { Placement, fits_alone, goes_in_some_way, is_arrangement, is_packed }
import ./measures { Dimensions }
import ./shop { Product }
import ./spaces { Block }

// How many placements each attempt may take back before it gives up.
const retries = 12

// One of the six ways that a block can lie.
type Turn = Int where 0 <= it < 6

pub fn pack(items: [Product], inside: Dimensions) -> List<Placement>? {
  claim if result is some(layout) { is_packed(items, layout, inside) }
  claim if items.size == 1 { (result is not none) == fits_alone(items[0], inside) }

  layout = try propose(items, inside)
  if not is_arrangement(items, layout, inside) { panic("the packer proposed a bad arrangement") }
  layout
}

fn propose(items: [Product], inside: Dimensions) -> List<Placement>? {
  claim if items.size == 1 and fits_alone(items[0], inside) { result is not none }

  if items.size == 1 {
    proof arrangement.has_the_volume(items[0], inside)
  }

  if items.sum(item => item.padded().volume()) > inside.volume() { return none }
  if not items.all(item => item.padded().laid_flat().is_within(inside.laid_flat())) { return none }

  // Each attempt favors one turn for all the items, which lines up equal items in a grid.
  sizes = items.map(item => item.padded().laid_flat())
  for favorite_turn in 0..6 {
    var attempt = Attempt { sizes, favorite_turn, steps_left: items.size + retries }
    if attempt.place_rest([Block { x: 0, y: 0, z: 0, size: inside }]) {
      return List.filled_by(items.size, i => unwrapped(attempt.placed[i], items[i].padding))
    }
  }

  none
}

fn unwrapped(block: Block, padding: Int) -> Placement {
  (x, y, z) = (block.x + padding, block.y + padding, block.z + padding)
  Placement { x, y, z, size: block.size.grown_by(-padding) }
}

// `sizes` include the padding. They're placed in order, which works best with the bulkiest first.
type Attempt { sizes: [Dimensions], favorite_turn: Turn, steps_left: Int, placed: List<Block> = [] }

// Tries the next item in the corner of each free space, and backs up if the rest won't follow.
fn Attempt.place_rest(edit self, free: [Block]) -> Bool {
  // An only item, which comes laid flat, is placed if there's any way to.
  claim if old @sizes.size == 1
      and old @placed.is_empty()
      and old @steps_left > 0
      and free.size == 1 {
    only = (old @sizes)[0]
    if only.length >= only.width >= only.height
        and goes_in_some_way(only.length, only.width, only.height, free[0].size) {
      result
    }
  }

  next = @placed.size
  if next == @sizes.size { return true }
  if not spaces.has_room_for_each(free, @sizes[next..]) { return false }

  choices = turns(@sizes[next], @favorite_turn)
  thinnest_left = @sizes[next + 1..].map(size => size.height).min()
  for passed, space in free {
    invariant if old @sizes.size == 1 {
      identical(self, old self) and every other in free[..passed] {
        every size in choices { not size.is_within(other.size) }
      }
    }

    for tried, size in choices {
      invariant if old @sizes.size == 1 {
        identical(self, old self)
          and every other in choices[..tried] { not other.is_within(space.size) }
      }

      if not size.is_within(space.size) { continue }
      if @steps_left == 0 { return false }
      @steps_left -= 1
      block = Block { ..space, size }
      @placed.push(block)
      limit = thinnest_left else return true
      if @place_rest(spaces.without(free, block, limit)) { return true }
      @placed.truncate(next)
    }
  }

  false
}

// The different ways that a block can lie, starting with the favorite.
fn turns(size: Dimensions, favorite: Turn) -> List<Dimensions> {
  claim every turn in 0..6 { result.has(turned(size, turn)) }

  var found = List<Dimensions>()
  for step in 0..6 {
    invariant every done in 0..6 {
      if (done + 6 - favorite) % 6 < step { found.has(turned(size, done)) }
    }

    turn = turned(size, (favorite + step) % 6)
    if not found.has(turn) { found.push(turn) }
  }

  found
}

fn turned(size: Dimensions, turn: Int) -> Dimensions {
  (a, b, c) = (size.length, size.width, size.height)
  match turn {
    0 => Dimensions(a, b, c)
    1 => Dimensions(b, a, c)
    2 => Dimensions(a, c, b)
    3 => Dimensions(c, a, b)
    4 => Dimensions(b, c, a)
    else => Dimensions(c, b, a)
  }
}
