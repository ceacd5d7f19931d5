import ./sketch { sketch }
import ./tree { leaf }

fn sample() -> Tree {
  right = Tree.node(:node(:empty, 5, :black, leaf(6, :red)), 8, :red, leaf(9, :black))
  :node(leaf(1, :black), 3, :black, right)
}

fn without(key: Int, neighbor: Neighbor) -> Text {
  site = node_to_unlink(find(sample(), key), neighbor)
  sketch(site.trail.around(heir(site.subtree)))
}

test "a new key hangs where its search ends" {
  expect sketch(find(sample(), 4).trail.around(leaf(4, :red))) == "(1 3 ((4* 5 6*) 8* 9))"
}

test "a leaf just goes, an only child moves up, and otherwise the chosen neighbor steps in" {
  expect without(9, each(Neighbor.all)) == "(1 3 ((. 5 6*) 8* .))"
  expect without(5, each(Neighbor.all)) == "(1 3 (6* 8* 9))"
  expect without(3, :larger) == "(1 5 (6* 8* 9))"
  expect without(3, :smaller) == "(. 1 ((. 5 6*) 8* 9))"
  expect without(8, :smaller) == "(1 3 (5 6* 9))"
}
