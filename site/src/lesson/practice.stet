// Looks ahead, to find operations that are worth predicting.
import ../rules/pair { Operation, Pair }
import ../rules/trace { Repair }
import ../rules/tree { Neighbor }
import ./entry { largest_key, most_keys }
import ./topics { Topic, topic_of }

// Every key in a gap has the same effect on the shape, so one for each gap is enough.
fn additions(keys: [Int]) -> List<Operation> {
  var found = List<Operation>(), low = -1
  if keys.size >= most_keys { return found }

  ceiling = ((keys.last() else 0) + 10).clamp(101, largest_key + 1)
  for high in keys + [ceiling] {
    if high - low > 1 { found.push(Operation { verb: :add, key: (low + high) / 2 }) }
    low = high
  }

  found
}

// The operations on these trees for which either tree's repairs are wanted.
fn leading_to(
  trees: Pair,
  neighbor: Neighbor,
  are_wanted: fn([Repair]) -> Bool,
) -> List<Operation> {
  keys = trees.keys()
  (additions(keys) + keys.map(key => Operation { verb: :remove, key })).filter(operation => {
    var trial = copy trees
    traces = trial.apply(operation, neighbor)
    are_wanted(traces.avl.repairs) or are_wanted(traces.red_black.repairs)
  })
}

// Operations that start with this case, or failing that, that come to it later.
pub fn exercises(trees: Pair, neighbor: Neighbor, topic: Topic) -> List<Operation> {
  direct = leading_to(
    trees,
    neighbor,
    repairs => repairs.first() is some(first) and topic_of(first.case) == topic,
  )
  if not direct.is_empty() { return direct }
  leading_to(trees, neighbor, repairs => repairs.any(repair => topic_of(repair.case) == topic))
}

const smallest_to_prune = 10

// Operations that cause a rotation, if any do. Small trees are only added to.
pub fn surprises(trees: Pair, neighbor: Neighbor) -> List<Operation> {
  keys = trees.keys()
  rotating = leading_to(
    trees,
    neighbor,
    repairs => repairs.any(repair => repair.riser() is not none),
  ).filter(operation => operation.verb == :add or keys.size >= smallest_to_prune)
  if not rotating.is_empty() { return rotating }
  if keys.size < most_keys {
    additions(keys)
  } else {
    keys.map(key => Operation { verb: :remove, key })
  }
}
