fn holding(keys: [Int]) -> Pair {
  var trees = Pair()
  for key in keys { _ = trees.apply(Operation { verb: :add, key }, :larger) }
  trees
}

test "a surprise causes a rotation when one can be had" {
  expect surprises(holding([20, 40]), :larger).map(operation => operation.key) == [30, 70]
  expect surprises(holding([]), :larger) == [Operation { verb: :add, key: 50 }]
}

test "a surprise stays within the page's limits" {
  expect surprises(holding([0, 999]), :larger) == [Operation { verb: :add, key: 499 }]
  from_full = surprises(holding(List.filled_by(31, i => i * 3)), each(Neighbor.all))
  expect not from_full.is_empty() and from_full.all(operation => operation.verb == :remove)
}

test "a surprise passes over removals that would rotate, until there are 10 keys" {
  nine = holding([1, 2, 3, 4, 5, 6, 7, 8, 9])
  rotating = leading_to(nine, :larger, repairs => repairs.any(it => it.riser() is not none))
  expect [4, 5].all(key => rotating.has(Operation { verb: :remove, key }))
  expect surprises(nine, :larger) == [Operation { verb: :add, key: 55 }]

  removals = List.filled_by(7, i => Operation { verb: :remove, key: i + 1 })
  expect surprises(holding([1, 2, 3, 4, 5, 6, 7, 8, 9, 10]), :larger)
    == [Operation { verb: :add, key: 55 }] + removals
}

test "an exercise starts with its case when it can" {
  // Adding 30 would come to Right-Right too, but only after Right-Left.
  expect exercises(holding([20, 40]), :larger, :right_right) == [Operation { verb: :add, key: 70 }]
  expect exercises(holding([20, 10, 30]), :larger, :red_root).map(it => it.key) == [4, 15, 25, 65]
  expect exercises(holding([20, 40]), :larger, :red_sibling).is_empty()
}

test "looking ahead goes by the chosen neighbor" {
  // Removing 40 rotates nothing if 50 replaces it, but 30 leaves the AVL tree's 20 leaning left.
  trees = holding([40, 20, 60, 10, 30, 50, 70, 5, 45, 55, 80])
  (removal, neighbor) = (Operation { verb: :remove, key: 40 }, each(Neighbor.all))
  expect exercises(trees, neighbor, :left_left).has(removal) == (neighbor == :smaller)
  expect surprises(trees, neighbor).has(removal) == (neighbor == :smaller)
}
