import ./cursor { Trail }
import ./sketch { sketch }
import ./tree { leaf }

test "a bent shape takes two rotations, and the same node rises in both" {
  trail = Trail.under(:right, 1, :black, :empty, :under(:left, 3, :black, :empty, :root))
  trace = rebalance(Cursor { subtree: leaf(2, :black), trail })
  expect sketch(trace.edited) == "((. 1 2) 3 .)"
  expect trace.repairs.map(repair => repair.case) == [:bent(:left), :straight(:left)]
  expect trace.repairs.map(repair => sketch(repair.after)) == ["((1 2 .) 3 .)", "(1 2 3)"]
  expect trace.repairs.all(repair => repair.riser() == 2)
}
