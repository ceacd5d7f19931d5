import ./sketch { sketch }

fn sample() -> Tree {
  :node(:node(leaf(1, :black), 2, :red, leaf(3, :black)), 4, :black, leaf(5, :black))
}

test "a rotation hands the inner subtree over, and the opposite one undoes it" {
  expect sketch(sample()) == "((1 2* 3) 4 5)"
  expect sketch(sample().raised(:left)) == "(1 2* (3 4 5))"
  expect sample().raised(:left).raised(:right) == sample()
}

test "a search stops at its key, or where the key would hang" {
  expect sample().search_path(2) == [4, 2]
  expect sample().search_path(0) == [4, 2, 1]
  expect Tree.empty.search_path(7).is_empty()
}

expect sample().keys() == [1, 2, 3, 4, 5]
expect sample().height() == 3
