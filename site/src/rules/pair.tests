import random
import ./sketch { sketch, toggling }

// A negative number removes that key.
fn after(numbers: [Int], neighbor: Neighbor = :larger) -> (Text, Text) {
  var pair = Pair()
  for number in numbers {
    _ = pair.apply(
      Operation { verb: if number < 0 { :remove } else { :add }, key: number.abs() },
      neighbor,
    )
  }

  (sketch(pair.trees.avl), sketch(pair.trees.red_black))
}

test "ascending keys fill the AVL tree evenly, while the red-black tree leans" {
  expect after([1, 2, 3, 4, 5, 6, 7]) == ("((1 2 3) 4 (5 6 7))", "(1 2 (3 4* (5* 6 7*)))")
}

test "the red-black tree matches exercises 13.3-2 and 13.4-3 of Introduction to Algorithms" {
  expect after([41, 38, 31, 12, 19, 8]).1 == "(((8* 12 .) 19* 31) 38 41)"
  expect after([41, 38, 31, 12, 19, 8, -8]).1 == "((12 19* 31) 38 41)"
  expect after([41, 38, 31, 12, 19, 8, -8, -12]).1 == "((. 19 31*) 38 41)"
  expect after([41, 38, 31, 12, 19, 8, -8, -12, -19]).1 == "(31 38 41)"
  expect after([41, 38, 31, 12, 19, 8, -8, -12, -19, -31]).1 == "(. 38 41*)"
  expect after([41, 38, 31, 12, 19, 8, -8, -12, -19, -31, -38]).1 == "41"
}

test "the two neighbors leave different trees" {
  numbers = [1, 2, 3, 4, 5, 6, 7, -4]
  expect after(numbers) == ("((1 2 3) 5 (. 6 7))", "(1 2 (3 5* (. 6 7*)))")
  expect after(numbers, neighbor: :smaller) == ("((1 2 .) 3 (5 6 7))", "(1 2 ((. 3 5*) 6* 7))")
}

test "adding a key twice, or removing one that's missing, changes nothing" {
  expect after([1, 2, 3, 2, -9]) == after([1, 2, 3])
  expect after([-1]) == (".", ".")
}

fn parent_of(tree: Tree, key: Int) -> Int? {
  path = tree.search_path(key)
  path.get(path.size - 2)
}

type SmallKey = Int where 0 <= it < 24

test "the riser is the one key that has become its old parent's parent" (
  keys: List<SmallKey>,
  neighbor: Neighbor,
) {
  var pair = Pair()
  for key in keys {
    traces = pair.apply(toggling(key, pair.keys()), neighbor)
    for repair in traces.avl.repairs + traces.red_black.repairs {
      risers = pair.keys().filter(
        child => parent_of(repair.before, child) is some(parent)
          and parent_of(repair.after, parent) == child
      )
      expect risers.size <= 1 and risers.first() == repair.riser()
    }
  }
}

fn mirrored(tree: Tree) -> Tree {
  :node(left, key, color, right) = tree else return :empty
  :node(mirrored(right), -key, color, mirrored(left))
}

fn stages(trace: Trace) -> List<Tree> { [trace.edited] + trace.repairs.map(repair => repair.after) }

test "the next smaller key is the mirror image of the next larger, through every repair" {
  var rng = random.new(u64(each(0..5))), pair = Pair(), mirror = Pair()
  for _ in 0..300 {
    operation = toggling(rng.below(31), pair.keys())
    smaller = pair.apply(operation, :smaller)
    larger = mirror.apply(Operation { ..operation, key: -operation.key }, :larger)
    for species in Species.all {
      expect stages(smaller.get(species)) == stages(larger.get(species)).map(tree => mirrored(tree))
    }
  }
}
