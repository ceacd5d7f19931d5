// Looks ahead, to find operations that are worth predicting.
import ../rules/pair { Operation, Pair }
import ../rules/trace { Repair }
import ./entry { largest_key, most_keys }

// Every key in a gap has the same effect on the shape, so one for each gap is enough.
fn additions(keys: [Int]) -> List<Operation> {
  var found = List<Operation>(), low = -1
  if keys.size >= most_keys { return found }

  ceiling = ((keys.last() else 0) + 10).clamp(101, largest_key + 1)
  for high in keys + [ceiling] {
    if high - low > 1 { found.push(Operation { verb: :add, key: (low + high) / 2 }) }
    low = high
  }

  found
}

// The operations on these trees that lead to a repair of the kind that's wanted.
pub fn leading_to(trees: Pair, is_wanted: fn(Repair) -> Bool) -> List<Operation> {
  keys = trees.keys()
  (additions(keys) + keys.map(key => Operation { verb: :remove, key })).filter(operation => {
    var trial = copy trees
    traces = trial.apply(operation)
    (traces.avl.repairs + traces.red_black.repairs).any(is_wanted)
  })
}

const smallest_to_prune = 10

// Operations that cause a rotation, if any do. Small trees are only added to.
pub fn surprises(trees: Pair) -> List<Operation> {
  keys = trees.keys()
  rotating = leading_to(trees, repair => repair.riser() is not none)
    .filter(operation => operation.verb == :add or keys.size >= smallest_to_prune)
  if not rotating.is_empty() { return rotating }
  if keys.size < most_keys {
    additions(keys)
  } else {
    keys.map(key => Operation { verb: :remove, key })
  }
}
