import ./flaws { Flaw }
import ./pair { Operation }
import ./sketch { all_trees, sketch }
import ./tree { Color, leaf }

test "the other tree takes the keys row by row, and the given one isn't rebuilt" {
  tree: Tree =
    :node(leaf(10, :black), 20, :black, :node(leaf(30, :black), 40, :red, leaf(50, :black)))
  expect tree.keys_by_row() == [20, 10, 40, 30, 50]
  trees = Given.of(:red_black, tree).pair.trees
  expect (sketch(trees.avl), sketch(trees.red_black))
    == ("(10 20 (30 40 50))", "(10 20 (30 40* 50))")
}

expect Given.of(:red_black, leaf(7, :red)) fails Flaw.red_root(7)

fn grown_by_rows(tree: Tree) -> Pair {
  var pair = Pair(), row: List<Tree> = [tree]
  while not row.is_empty() {
    for key in row.filter_map(it => it.top()) {
      _ = pair.apply(Operation { verb: :add, key }, :larger)
    }

    row = row.flat_map(it => [it.child(:left), it.child(:right)]).filter(it => it is not :empty)
  }

  pair
}

test "of all the trees of 7 keys, just the balanced ones are accepted, and each is kept as it is" {
  (species, other, colors, balanced): (Species, Species, List<Color>, Int) =
    each((:avl, :red_black, [:black], 17), (:red_black, :avl, [:red, :black], 33))
  var accepted = 0
  for tree in all_trees(0, 7, colors) {
    given = Given.of(species, tree) catch _ { continue }
    expect given.tree() == tree
    expect given.pair.trees.get(other) == grown_by_rows(tree).trees.get(other)
    accepted += 1
  }

  expect accepted == balanced
}
