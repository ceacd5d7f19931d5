// Puts a tree on a grid. Each key has a column of its own, so a rotation only moves nodes up and
// down, and anyone can see that it keeps their order.
import ../rules/tree { Tree, height_of, keys_of }

pub data Spot { key: Int, depth: Int, parent: Int?, is_red: Bool, height: Int, is_unbalanced: Bool }

// A spot's position in the list is its column.
pub fn spots(tree: Tree, depth: Int = 0, parent: Int? = none) -> List<Spot> {
  claim result.map(spot => spot.key) == keys_of(tree)
  claim lays_out(result, tree, depth, parent)

  :node(left, key, _, right) = tree else return []
  is_unbalanced = (left.height() - right.height()).abs() > 1
  spot = Spot { key, depth, parent, is_red: tree.is_red(), height: tree.height(), is_unbalanced }
  spots(left, depth + 1, key) + [spot] + spots(right, depth + 1, key)
}

// Each node has its own key, color and height, and is between its two subtrees, which hang from it
// one level down.
pub spec fn lays_out(columns: [Spot], tree: Tree, depth: Int, parent: Int?) -> Bool {
  :node(left, key, color, right) = tree else return columns.is_empty()
  column = keys_of(left).size
  spot = columns.get(column) else return false
  spot.key == key
    and spot.depth == depth
    and spot.parent == parent
    and spot.is_red == (color == :red)
    and spot.height == height_of(tree)
    and spot.is_unbalanced == not (-1 <= height_of(left) - height_of(right) <= 1)
    and lays_out(columns[..column], left, depth + 1, key)
    and lays_out(columns[column + 1..], right, depth + 1, key)
}

pub data Point { x: F64, y: F64 }

// Both ends are exact, whatever the rounding on the way.
pub fn mix(from: F64, to: F64, progress: F64) -> F64 {
  if progress == 0.0 { return from }
  if progress == 1.0 { return to }
  from + (to - from) * progress
}

pub fn Point.toward(self, other: Point, progress: F64) -> Point {
  Point { x: mix(@x, other.x, progress), y: mix(@y, other.y, progress) }
}

// The room that a tree is drawn in. `levels` of it fit between `top` and `bottom`.
pub data Frame { width: F64, top: F64, bottom: F64, levels: F64 }

// A phone gets a narrower drawing, so that its nodes aren't scaled down as far.
pub const narrow_width = 420.0
pub const wide_width = 600.0

pub fn Frame.for_panel(width: F64, levels: F64) -> Frame {
  Frame { width, top: 36.0, bottom: 262.0, levels }
}

const side_margin = 16.0
const widest_column = 58.0
const largest_radius = 19.0

pub fn Frame.column_width(self, key_count: Int) -> F64 {
  min(widest_column, (@width - 2.0 * side_margin) / F64(max(key_count, 1)))
}

pub fn Frame.level_height(self) -> F64 { (@bottom - @top) / max(@levels - 1.0, 1.0) }

// Nodes on one level are at least two columns apart, so at this size none of them overlap.
pub fn Frame.radius(self, key_count: Int) -> F64 {
  min(largest_radius, min(@column_width(key_count) * 0.9, @level_height() * 0.45))
}

pub fn Frame.point(self, column: Int, key_count: Int, depth: Int) -> Point {
  from_middle = F64(column) - F64(key_count - 1) / 2.0
  Point {
    x: @width / 2.0 + from_middle * @column_width(key_count),
    y: @top + F64(depth) * @level_height(),
  }
}

// Rounding never puts two columns or two levels out of order, in a frame of any sensible size.
pub proof fn keeps_its_order(frame: Frame, column: Int, key_count: Int, depth: Int) {
  require 90.0 <= frame.width <= 2000.0 and 1.0 <= frame.levels <= 1000.0
  require 0.0 <= frame.top <= 50.0 and 60.0 <= frame.bottom <= 2000.0
  require 0 <= column < key_count <= 1000 and 0 <= depth < 1000

  spec here = frame.point(column, key_count, depth)
  spec beside = frame.point(column + 1, key_count, depth)
  spec below = frame.point(column, key_count, depth + 1)
  claim here.x.is_finite()
  claim beside.x > here.x and beside.y == here.y
  claim below.y > here.y and below.x == here.x
}
