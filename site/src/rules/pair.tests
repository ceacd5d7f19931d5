import ./sketch { sketch }

// A negative number removes that key.
fn after(numbers: [Int]) -> (Text, Text) {
  var pair = Pair()
  for number in numbers {
    _ = pair.apply(Operation { verb: if number < 0 { :remove } else { :add }, key: number.abs() })
  }

  (sketch(pair.trees.avl), sketch(pair.trees.red_black))
}

test "ascending keys fill the AVL tree evenly, while the red-black tree leans" {
  expect after([1, 2, 3, 4, 5, 6, 7]) == ("((1 2 3) 4 (5 6 7))", "(1 2 (3 4* (5* 6 7*)))")
}

test "the red-black tree matches exercises 13.3-2 and 13.4-3 of Introduction to Algorithms" {
  expect after([41, 38, 31, 12, 19, 8]).1 == "(((8* 12 .) 19* 31) 38 41)"
  expect after([41, 38, 31, 12, 19, 8, -8]).1 == "((12 19* 31) 38 41)"
  expect after([41, 38, 31, 12, 19, 8, -8, -12]).1 == "((. 19 31*) 38 41)"
  expect after([41, 38, 31, 12, 19, 8, -8, -12, -19]).1 == "(31 38 41)"
  expect after([41, 38, 31, 12, 19, 8, -8, -12, -19, -31]).1 == "(. 38 41*)"
  expect after([41, 38, 31, 12, 19, 8, -8, -12, -19, -31, -38]).1 == "41"
}

test "adding a key twice, or removing one that's missing, changes nothing" {
  expect after([1, 2, 3, 2, -9]) == after([1, 2, 3])
  expect after([-1]) == (".", ".")
}

fn parent_of(tree: Tree, key: Int) -> Int? {
  path = tree.search_path(key)
  path.get(path.size - 2)
}

type SmallKey = Int where 0 <= it < 24

test "the riser is the one key that has become its old parent's parent" (keys: List<SmallKey>) {
  var pair = Pair()
  for key in keys {
    traces = pair.apply(Operation { verb: if pair.keys().has(key) { :remove } else { :add }, key })
    for repair in traces.avl.repairs + traces.red_black.repairs {
      risers = pair.keys().filter(
        child => parent_of(repair.before, child) is some(parent)
          and parent_of(repair.after, parent) == child
      )
      expect risers.size <= 1 and risers.first() == repair.riser()
    }
  }
}
