// A binary search tree, and the rotation that both kinds of balanced tree are repaired with.

pub type Side = left | right
pub type Color = red | black

// Which key replaces a node that has two children, and the side of the node that it comes from.
pub table Neighbor | side: Side {
  larger           | :right
  smaller          | :left
}

// An AVL tree leaves all of its nodes black, and pays no attention to that.
pub type Tree = empty | node(left: Tree, key: Int, color: Color, right: Tree)

pub fn Side.other(self) -> Side {
  if self == :left { :right } else { :left }
}

// The keys from left to right.
pub spec fn keys_of(tree: Tree) -> [Int] {
  match tree {
    :empty => []
    :node(left, key, _, right) => keys_of(left) + [key] + keys_of(right)
  }
}

pub spec fn height_of(tree: Tree) -> Int {
  claim result >= 0

  match tree {
    :empty => 0
    :node(left, _, _, right) => 1 + max(height_of(left), height_of(right))
  }
}

pub fn leaf(key: Int, color: Color) -> Tree { :node(:empty, key, color, :empty) }

pub fn Tree.keys(self) -> List<Int> {
  claim result == keys_of(self)

  :node(left, key, _, right) = self else return []
  left.keys() + [key] + right.keys()
}

// The keys row by row from the top, each row from left to right.
pub fn Tree.keys_by_row(self) -> List<Int> {
  claim is_permutation(result, keys_of(self))

  @keys().sorted_by(key => @search_path(key).size)
}

// The number of nodes on the longest path down, so a leaf's height is 1.
pub fn Tree.height(self) -> Int {
  claim result == height_of(self)

  :node(left, _, _, right) = self else return 0
  1 + max(left.height(), right.height())
}

pub fn Tree.top(self) -> Int? {
  if self is :node(_, key, _, _) { key } else { none }
}

// An empty tree counts as black.
pub fn Tree.is_red(self) -> Bool { self is :node(_, _, :red, _) }

pub fn Tree.color(self) -> Color {
  if @is_red() { :red } else { :black }
}

pub fn Tree.child(self, side: Side) -> Tree {
  :node(left, _, _, right) = self else return :empty
  if side == :left { left } else { right }
}

// The side of a node's one red child.
pub fn Tree.red_side(self) -> Side {
  if @child(:left).is_red() { :left } else { :right }
}

// The subtree that's reached by taking these turns.
pub fn Tree.below(self, way: [Side]) -> Tree {
  decreases way.size

  side = way.first() else return self
  @child(side).below(way[1..])
}

// The subtree that has this key at its top, which is empty if a search doesn't find the key.
pub fn Tree.subtree_at(self, key: Int) -> Tree {
  :node(left, top, _, right) = self else return :empty
  if key == top { return self }
  if key < top { left.subtree_at(key) } else { right.subtree_at(key) }
}

pub fn Tree.has_two_children(self) -> Bool { self is :node(:node(..), _, _, :node(..)) }

pub fn Tree.with_child(self, side: Side, child: Tree) -> Tree {
  :node(left, key, color, right) = self else return :empty
  if side == :left { :node(child, key, color, right) } else { :node(left, key, color, child) }
}

pub fn Tree.painted(self, color: Color) -> Tree {
  :node(left, key, _, right) = self else return :empty
  :node(left, key, color, right)
}

pub fn Tree.with_child_painted(self, side: Side, color: Color) -> Tree {
  @with_child(side, @child(side).painted(color))
}

// A rotation: the child on `side` rises to the top, and hands its inner subtree to its old parent.
pub fn Tree.raised(self, side: Side) -> Tree {
  claim keys_of(result) == keys_of(self)
  claim if @child(side) != :empty { result.top() == @child(side).top() }

  riser = @child(side)
  if riser is :empty { return self }
  lowered = @with_child(side, riser.child(side.other()))
  riser.with_child(side.other(), lowered)
}

// The keys that a search for `key` is compared with, from the root down.
pub spec fn path_to(tree: Tree, key: Int) -> [Int] {
  match tree {
    :empty => []
    :node(left, top, _, _) if key < top => [top] + path_to(left, key)
    :node(_, top, _, right) if key > top => [top] + path_to(right, key)
    else => [key]
  }
}

pub fn Tree.search_path(self, key: Int) -> List<Int> {
  claim result == path_to(self, key)

  :node(left, top, _, right) = self else return []
  if key == top { return [top] }
  [top] + if key < top { left.search_path(key) } else { right.search_path(key) }
}
