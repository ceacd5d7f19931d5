import ./tree { Color, Tree }

// Writes a tree as "(left key right)", with a dot for an empty side and a star on a red key.
pub fn sketch(tree: Tree) -> Text {
  :node(left, key, color, right) = tree else return "."
  label = if color == :red { "{key}*" } else { "{key}" }
  if left is :empty and right is :empty { return label }
  "({sketch(left)} {label} {sketch(right)})"
}

// Every shape that the keys `from..to` can make, in every way that these colors can paint it.
pub fn all_trees(from: Int, to: Int, colors: [Color]) -> List<Tree> {
  if from == to { return [:empty] }

  var trees = List<Tree>()
  for key in from..to {
    rights = all_trees(key + 1, to, colors)
    for left in all_trees(from, key, colors) {
      for right in rights {
        for color in colors { trees.push(:node(left, key, color, right)) }
      }
    }
  }

  trees
}
