import ./sketch { all_trees }
import ./tree { Color }

// A slow model, which looks at every node and every path, as a learner would.

data Place { subtree: Tree, parent: Tree, depth: Int }

fn places(subtree: Tree, parent: Tree = :empty, depth: Int = 0) -> List<Place> {
  :node(left, _, _, right) = subtree else return []
  places(left, subtree, depth + 1)
    + [Place { subtree, parent, depth }]
    + places(right, subtree, depth + 1)
}

fn blacks_on_each_path(tree: Tree) -> List<Int> {
  :node(left, _, color, right) = tree else return [0]
  (blacks_on_each_path(left) + blacks_on_each_path(right)).map(count => if color == :black {
    count + 1
  } else {
    count
  })
}

fn expected_flaw(species: Species, tree: Tree) -> Flaw? {
  var heights = List<Flaw>(), roots = List<Flaw>(), reds = List<Flaw>(), blacks = List<Flaw>()
  for place in places(tree).sorted_by(it => -it.depth) {
    :node(left, key, color, right) = place.subtree else panic("a place has a node")
    if left.height() > right.height() + 1 or right.height() > left.height() + 1 {
      heights.push(:uneven_heights(key, left.height(), right.height()))
    }

    if color == :red and place.depth == 0 { roots.push(:red_root(key)) }
    if color == :red and place.parent is :node(_, parent, :red, _) {
      reds.push(:red_under_red(key, parent))
    }

    for on_left in blacks_on_each_path(left) {
      for on_right in blacks_on_each_path(right) {
        if on_left != on_right { blacks.push(:uneven_blacks(key, on_left, on_right)) }
      }
    }
  }

  if species == :avl { heights.first() } else { (roots + reds + blacks).first() }
}

test "every AVL draft of up to 9 keys has the flaw that the model finds" {
  for tree in all_trees(0, each(0..=9), [:black]) {
    expect flaw_in(:avl, tree) == expected_flaw(:avl, tree)
  }
}

test "every red-black draft of up to 7 keys has the flaw that the model finds" {
  for tree in all_trees(0, each(0..=7), Color.all) {
    expect flaw_in(:red_black, tree) == expected_flaw(:red_black, tree)
  }
}

test "so has a draft of any size" (species: Species, tree: Tree) {
  expect flaw_in(species, tree) == expected_flaw(species, tree)
}
