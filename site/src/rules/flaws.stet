// Checks a tree that was written by hand, and finds what keeps it from being balanced.
import ./balance { black_height, is_avl, is_well_colored }
import ./pair { Species, is_balanced }
import ./tree { Tree, height_of }

// `left` and `right` measure the node's two sides, without the node itself.
pub type Flaw =
  | uneven_heights(key: Int, left: Int, right: Int)
  | red_root(key: Int)
  | red_under_red(key: Int, parent: Int)
  | uneven_blacks(key: Int, left: Int, right: Int)

pub fn Flaw.key(self) -> Int {
  match self {
    :uneven_heights(key, _, _) | :uneven_blacks(key, _, _) => key
    :red_root(key) | :red_under_red(key, _) => key
  }
}

// The first rule that's broken, at the deepest node that breaks it, and of those the leftmost.
pub fn flaw_in(species: Species, tree: Tree) -> Flaw? {
  claim (result is none) == is_balanced(species, tree)

  proof rules_are_balance(tree)
  if species == :avl { return deepest(:heights, tree)?.flaw }
  if tree is :node(_, key, :red, _) { return :red_root(key) }
  if deepest(:reds, tree) is some(found) { return found.flaw }
  deepest(:blacks, tree)?.flaw
}

type Rule = heights | reds | blacks
data Found { flaw: Flaw, depth: Int }

fn deepest(rule: Rule, tree: Tree, depth: Int = 0) -> Found? {
  claim (result is none) == holds_throughout(rule, tree)

  :node(left, _, _, right) = tree else return none
  match (deepest(rule, left, depth + 1), deepest(rule, right, depth + 1)) {
    (some(first), some(second)) => if second.depth > first.depth { second } else { first }
    (some(only), none) | (none, some(only)) => only
    (none, none) => Found { flaw: try flaw_at_top(rule, tree), depth }
  }
}

fn flaw_at_top(rule: Rule, tree: Tree) -> Flaw? {
  :node(left, key, color, right) = tree else return none
  match rule {
    :heights if (left.height() - right.height()).abs() > 1 =>
      :uneven_heights(key, left.height(), right.height())
    :reds if color == :red and tree.child(tree.red_side()) is :node(_, child, :red, _) =>
      :red_under_red(child, key)
    :blacks if count_blacks(left) != count_blacks(right) =>
      :uneven_blacks(key, count_blacks(left), count_blacks(right))
    else => none
  }
}

// One path stands for them all, since a side is only measured once it's known to be even.
fn count_blacks(tree: Tree) -> Int {
  claim result == black_height(tree)

  :node(left, _, color, _) = tree else return 0
  count_blacks(left) + if color == :black { 1 } else { 0 }
}

spec fn holds_throughout(rule: Rule, tree: Tree) -> Bool {
  :node(left, _, color, right) = tree else return true
  holds_at_top = match rule {
    :heights => -1 <= height_of(left) - height_of(right) <= 1
    :reds => color == :black or not (left.is_red() or right.is_red())
    :blacks => black_height(left) == black_height(right)
  }

  holds_at_top and holds_throughout(rule, left) and holds_throughout(rule, right)
}

// Checking one rule at a time comes to the same thing as the definitions of balance.
proof fn rules_are_balance(tree: Tree) {
  claim is_avl(tree) == holds_throughout(:heights, tree)
  claim is_well_colored(tree) == (holds_throughout(:reds, tree) and holds_throughout(:blacks, tree))

  :node(left, _, _, right) = tree else return
  rules_are_balance(left)
  rules_are_balance(right)
}
