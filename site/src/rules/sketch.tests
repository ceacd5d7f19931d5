import ./tree { Tree }

// Writes a tree as "(left key right)", with a dot for an empty side and a star on a red key.
pub fn sketch(tree: Tree) -> Text {
  :node(left, key, color, right) = tree else return "."
  label = if color == :red { "{key}*" } else { "{key}" }
  if left is :empty and right is :empty { return label }
  "({sketch(left)} {label} {sketch(right)})"
}
