import ./cursor { Trail }
import ./sketch { sketch }
import ./tree { Tree, leaf }

test "a red uncle moves the red up, and a red root is then painted black" {
  trail = Trail.under(:left, 2, :red, :empty, :under(:left, 3, :black, leaf(4, :red), :root))
  trace = settle_red(Cursor { subtree: leaf(1, :red), trail })
  expect trace.repairs.map(repair => repair.case) == [:red_uncle(:left), :red_root]
  expect trace.repairs.map(repair => sketch(repair.after)) == ["((1* 2 .) 3* 4)", "((1* 2 .) 3 4)"]
  expect trace.repairs.all(repair => repair.riser() is none)
}

test "a removal can take three rotations" {
  sibling = Tree.node(:node(leaf(3, :red), 4, :black, :empty), 5, :red, leaf(6, :black))
  trace = replace_black(Cursor { subtree: :empty, trail: :under(:left, 2, :black, sibling, :root) })
  expect trace.repairs.map(repair => repair.case)
    == [:red_sibling(:left), :near_nephew(:left), :far_nephew(:left)]
  expect trace.repairs.filter_map(repair => repair.riser()) == [5, 3, 3]
  expect sketch(trace.tree()) == "((2 3* 4) 5 6)"
}
