// Draws blocks as flat polygons, seen from above and from any side.
import ../rules/measures { Dimensions }
import ../rules/spaces { Block }

const radians_per_degree = 3.141592653589793 / 180.0

// `turn` goes round the box and `tilt` looks down on it, both in degrees. The middle of a box of
// size `subject` is drawn at (0, 0).
pub data Camera { subject: Dimensions, scale: F64, turn: F64 = 32.0, tilt: F64 = 26.0 }

// Zooms so that the box stays within `radius` of the middle, however it's turned.
pub fn Camera.framing(subject: Dimensions, radius: F64) -> Camera {
  Camera { subject, scale: 2.0 * radius / diagonal(subject) }
}

pub fn diagonal(size: Dimensions) -> F64 {
  F64(size.length.pow(2) + size.width.pow(2) + size.height.pow(2)).sqrt()
}

// These are positive if the camera is at the end where x, or y, is highest.
fn Camera.toward_x(self) -> F64 { (@turn * radians_per_degree).sin() }
fn Camera.toward_y(self) -> F64 { (@turn * radians_per_degree).cos() }

pub fn Camera.project(self, x: Int, y: Int, z: Int) -> (F64, F64) {
  along = F64(2 * x - @subject.length) / 2.0
  across = F64(2 * y - @subject.width) / 2.0
  up = F64(2 * z - @subject.height) / 2.0
  right = along * @toward_y() - across * @toward_x()
  nearness = along * @toward_x() + across * @toward_y()
  tilt = @tilt * radians_per_degree
  (right * @scale, (nearness * tilt.sin() - up * tilt.cos()) * @scale)
}

// Which way a face points. An `end` is across the length, and a `side` runs along it.
pub type Facing = level | end | side

// `points` is as an SVG polygon takes them.
pub data Face { key facing: Facing, points: Text }

// The three faces of a solid block that can be seen.
pub fn Camera.near_faces(self, block: Block) -> List<Face> {
  x = if @toward_x() > 0.0 { block.end_x() } else { block.x }
  y = if @toward_y() > 0.0 { block.end_y() } else { block.y }
  @faces_meeting_at(block, x, y, block.end_z())
}

// The floor and the two back walls, which show when the rest is cut away.
pub fn Camera.far_faces(self, block: Block) -> List<Face> {
  x = if @toward_x() > 0.0 { block.x } else { block.end_x() }
  y = if @toward_y() > 0.0 { block.y } else { block.end_y() }
  @faces_meeting_at(block, x, y, block.z)
}

fn Camera.faces_meeting_at(self, block: Block, x: Int, y: Int, z: Int) -> List<Face> {
  (x0, y0, z0) = (block.x, block.y, block.z)
  (x1, y1, z1) = (block.end_x(), block.end_y(), block.end_z())
  [
    @face(:level, [(x0, y0, z), (x1, y0, z), (x1, y1, z), (x0, y1, z)]),
    @face(:end, [(x, y0, z0), (x, y1, z0), (x, y1, z1), (x, y0, z1)]),
    @face(:side, [(x0, y, z0), (x1, y, z0), (x1, y, z1), (x0, y, z1)]),
  ]
}

fn Camera.face(self, facing: Facing, corners: [(Int, Int, Int)]) -> Face {
  points = corners.map(((x, y, z)) => @project(x, y, z))
  Face { facing, points: points.map(((x, y)) => "{x.to_fixed(1)},{y.to_fixed(1)}").join(" ") }
}

// Returns the blocks' places in the order to paint them, so that nearer ones cover those behind.
// Three blocks can each cover the next, and then no order is exact and the least covering goes
// first.
pub fn Camera.back_to_front(self, blocks: [Block]) -> List<Size> {
  var covered = blocks.map(block => Int(blocks.count(other => @may_cover(block, other))))
  var waiting: List<Size> = List.filled_by(blocks.size, at => at)
  var painted = List<Size>()
  while waiting.min_by(at => covered[at]) is some(found) {
    next = copy found
    waiting.retain(at => at != next)
    painted.push(next)
    for at in waiting {
      if @may_cover(blocks[at], blocks[next]) { covered[at] -= 1 }
    }
  }

  painted
}

// If each block is wholly nearer than the other in some direction, neither hides the other.
fn Camera.may_cover(self, a: Block, b: Block) -> Bool { @is_nearer(a, b) and not @is_nearer(b, a) }

fn Camera.is_nearer(self, a: Block, b: Block) -> Bool {
  by_x = if @toward_x() > 0.0 { a.x >= b.end_x() } else { a.end_x() <= b.x }
  by_y = if @toward_y() > 0.0 { a.y >= b.end_y() } else { a.end_y() <= b.y }
  by_x or by_y or a.z >= b.end_z()
}
