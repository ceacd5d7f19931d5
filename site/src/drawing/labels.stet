// Where a node's height and the "−1" tag go, so that nothing covers them, however full the tree is.
//
// Labels shrink with the nodes. Their sizes here are for a node of `node_radius`, at which the
// levels are at least 44 apart, and so are two nodes on one level.
import ./layout { Frame, Point, Spot }
import ./marks { Shortage }
import ./picture { Picture }

pub const node_radius = 20.0
pub const badge_radius = 10.0
pub const tag_width = 24.0
pub const tag_height = 18.0

// The badge is above its node, since there's no room for two between neighbors. It leans away from
// the edge to the parent.
pub fn badge_offset(spot: Spot) -> Point {
  is_left_child = spot.parent is some(parent) and spot.key < parent
  Point { x: if is_left_child { -9.0 } else { 9.0 }, y: -23.0 }
}

// The line runs from the parent toward its short side, and the tag is centered on `at`.
pub data Tag { from: Point, to: Point, at: Point, scale: F64 }

pub fn Tag.of(shortage: Shortage, picture: Picture, frame: Frame) -> Tag? {
  from = try picture.node(shortage.parent)?.at
  scale = picture.radius / node_radius
  outward = if shortage.side == :left { -1.0 } else { 1.0 }

  // An empty side gets a stub, which stops halfway to the next column.
  key = shortage.child else {
    x = from.x + outward * frame.column_width(picture.nodes.size) / 2.0
    stub = Point { x, y: from.y + 35.0 * scale }
    return Tag { from, to: stub, at: stub, scale }
  }

  // The tag sits on the edge if that's long enough, and otherwise just above the child.
  child = try picture.node(key)?.at
  middle = from.toward(child, 0.5)
  has_room = (middle.x - from.x).abs() > (node_radius + tag_width / 2.0) * scale
    or (middle.y - from.y).abs() > (node_radius + tag_height / 2.0) * scale
  if has_room { return Tag { from, to: middle, at: middle, scale } }

  above = Point { x: child.x + outward * tag_width / 2.0 * scale, y: child.y - 30.0 * scale }
  Tag { from, to: child, at: above, scale }
}
