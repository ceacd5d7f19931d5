// What the page says about the trees. Every key that it mentions is read from the tree in question.
import ../rules/cases { Case }
import ../rules/neighbors { finds_the_next, is_next }
import ../rules/pair { Operation, Species }
import ../rules/search { is_ascending, neighbor_of }
import ../rules/trace { Repair }
import ../rules/tree { Neighbor, Side, Tree, keys_of }
import ./round { Answer, Lane, mark }

pub table tree_name(species: Species) -> Str {
  :avl       => "AVL tree"
  :red_black => "Red-black tree"
}

pub fn operation_name(operation: Operation) -> Text {
  "{if operation.verb == :add { "Add" } else { "Remove" }} {operation.key}"
}

// Says how the key goes in or comes out, before any repair.
pub fn change(operation: Operation, neighbor: Neighbor, start: Tree) -> Text {
  // The key that's said to replace a node with two children is the next one on the chosen side.
  claim if operation.verb == :remove
      and is_ascending(keys_of(start))
      and start.subtree_at(operation.key).has_two_children() {
    any next in keys_of(start) {
      is_next(keys_of(start), operation.key, neighbor, next)
        and result.starts_with(
          "{operation.key} goes, and the next {neighbor.name} key, {next}, takes its place"
        )
    }
  }

  key = operation.key
  place = start.subtree_at(key)
  proof {
    if is_ascending(keys_of(start)) and place.has_two_children() {
      finds_the_next(start, key, neighbor)
    }
  }

  match (operation.verb, place) {
    (:add, :empty) => {
      parent = start.search_path(key).last() else return "{key} becomes the root."
      "{key} joins as the {if key < parent { "left" } else { "right" }} child of {parent}."
    }
    (:add, _) => "{key} is already here."
    (:remove, :empty) => "{key} isn't here."
    (:remove, :node(left, _, _, right)) => match (left.top(), right.top()) {
      (none, none) => "{key} has no children, so it just goes."
      (some(only), none) | (none, some(only)) => "{key} goes, and its only child, {only}, moves up."
      else => "{key} goes, and {succession(place, neighbor)}."
    }
  }
}

// The neighbor's key moves to the top of `place`, which keeps its color.
fn succession(place: Tree, neighbor: Neighbor) -> Text {
  :node(_, key, color, _) = neighbor_of(place, neighbor) else never
  move = "the next {neighbor.name} key, {key}, takes its place"
  if color == place.color() {
    move
  } else {
    "{move} and its color, so {key} turns {place.color().name}"
  }
}

table capitalized(side: Side) -> Str {
  :left  => "Left"
  :right => "Right"
}

fn turns(first: Side, second: Side) -> Text { "{capitalized(first)}-{capitalized(second)}" }

pub fn case_name(case: Case) -> Text {
  match case {
    :straight(side) => turns(side, side)
    :bent(side) => turns(side, side.other())
    :red_root => "Red root"
    :red_uncle(_) => "Red uncle"
    :triangle(side) => "{turns(side, side.other())} triangle"
    :line(side) => "{turns(side, side)} line"
    :red_heir(_) => "Red replacement"
    :red_sibling(_) => "Red sibling"
    :black_nephews(_) => "Black nephews"
    :near_nephew(_) => "Near red nephew"
    :far_nephew(_) => "Far red nephew"
  }
}

fn key_at(repair: Repair, way: [Side]) -> Int {
  repair.site.subtree.below(way).top() else panic("a case's shape has this node")
}

fn is_second_half(lane: Lane, index: Int) -> Bool {
  lane.trace.repairs.get(index - 1)?.case is some(:bent(_))
}

// Says what's wrong, without giving away the case or the answer.
pub fn trouble(lane: Lane, index: Int) -> Text {
  repair = lane.trace.repairs[index]
  (subtree, top) = (repair.site.subtree, key_at(repair, []))
  match repair.case {
    :straight(side) | :bent(side) => {
      still = if is_second_half(lane, index) { "still " } else { "" }
      (tall, short) = (subtree.child(side).height(), subtree.child(side.other()).height())
      "{top} is {still}out of balance: its {side.name} side has height {tall}, "
        + "and its {side.other().name} side {short}.{halfway_note(repair, side)}"
    }
    :red_root => "The root, {top}, is red."
    :red_uncle(side) | :triangle(side) | :line(side) => {
      turn = subtree.child(side).red_side()
      "{key_at(repair, [side, turn])} is red, and so is its parent, {key_at(repair, [side])}."
    }
    :red_heir(side)
      | :red_sibling(side)
      | :black_nephews(side)
      | :near_nephew(side)
      | :far_nephew(side) => "Paths down the {side.name} of {top} have one black node too few."
  }
}

// Repairs go from the bottom up, so a child is only out of balance if it has just risen in the
// first half of a double rotation. It then looks like the node to repair.
fn halfway_note(repair: Repair, side: Side) -> Text {
  child = repair.site.subtree.child(side)
  if (child.child(:left).height() - child.child(:right).height()).abs() <= 1 { return "" }

  " {key_at(repair, [side])} is out of balance only because it's halfway through a double "
    + "rotation, so it gets no repair of its own. The repair is still at {key_at(repair, [])}, "
    + "the ringed node."
}

// Says why this is the case that applies, and what its repair does.
pub fn explanation(lane: Lane, index: Int) -> Text {
  repair = lane.trace.repairs[index]
  top = key_at(repair, [])
  match repair.case {
    :straight(side) => explain_straight(repair, side, is_second_half(lane, index))
    :bent(side) => {
      (child, riser) = (key_at(repair, [side]), key_at(repair, [side, side.other()]))
      "{top} leaned {side.name}, but {child} leaned {side.other().name}. A bend takes two "
        + "rotations: first {riser} rises over {child}, to straighten it."
    }
    :red_root =>
      "{top} turns black. Every path starts at the root, so they all gain one black node."
    :red_uncle(side) =>
      "The uncle, {key_at(repair, [side.other()])}, was red too. It and {key_at(repair, [side])} "
        + "turn black, and {top} turns red, so no path's count of blacks changes."
    :triangle(side) => "{black_uncle(repair, side)}, and the two reds made a bend. First "
      + "{key_at(repair, [side, side.other()])} rises over {key_at(repair, [side])}, to straighten it."
    :line(side) => "{black_uncle(repair, side)}, and the two reds were in line. "
      + "{key_at(repair, [side])} rises over {top}, and they trade colors."
    :red_heir(side) =>
      "{key_at(repair, [side])} was red, and had taken a black node's place. It turns black."
    :red_sibling(side) =>
      "The short side's sibling, {key_at(repair, [side.other()])}, was red. It rises over {top}, "
        + "and they trade colors. That side is still short, but now its sibling is black."
    :black_nephews(side) => explain_black_nephews(repair, side)
    :near_nephew(side) =>
      "The black sibling, {key_at(repair, [side.other()])}, had a red child only on the near side. "
        + "{key_at(repair, [side.other(), side])} rises over it, and they trade colors, which puts "
        + "a red on the far side."
    :far_nephew(side) =>
      "The black sibling, {key_at(repair, [side.other()])}, had a red child on the far side. It "
        + "rises and takes {top}'s color. {top} and "
        + "{key_at(repair, [side.other(), side.other()])} end up black, one for each side."
  }
}

fn explain_straight(repair: Repair, side: Side, ends_a_pair: Bool) -> Text {
  (top, riser) = (key_at(repair, []), key_at(repair, [side]))
  child = repair.site.subtree.child(side)
  reason = if ends_a_pair {
    "The first rotation left a straight line to the {side.name}."
  } else if child.child(:left).height() == child.child(:right).height() {
    "{top} leaned {side.name}, and {riser} was level, so one rotation is enough."
  } else {
    "{top} leaned {side.name}, and so did {riser}, so one rotation is enough."
  }

  "{reason} {riser} rises, and {top} sinks to its {side.other().name}."
}

fn black_uncle(repair: Repair, side: Side) -> Text {
  uncle = repair.site.subtree.child(side.other()).top()
    else return "There was no uncle, which counts as a black one"
  "The uncle, {uncle}, was black"
}

fn explain_black_nephews(repair: Repair, side: Side) -> Text {
  top = key_at(repair, [])
  sequel = if repair.site.subtree.is_red() {
    "{top} turns black to make up for both."
  } else if repair.site.trail is :root {
    "{top} is the root, so every path is now even."
  } else {
    "The shortage moves up to {top}."
  }

  "The black sibling, {key_at(repair, [side.other()])}, had no red child. It turns red, which "
    + "leaves its side short too. {sequel}"
}

pub fn verdict(answer: Answer, repair: Repair) -> Text {
  truth = if repair.riser() is some(key) { "{key} rises" } else { "nothing rises" }
  match (mark(answer, repair), answer) {
    (:right, _) => "Yes, {truth}."
    (:wrong, :rises(key)) => "Not {key}: {truth}."
    (:wrong, _) => "Colors aren't enough: {truth}."
    (:watched, _) => "Here, {truth}."
  }
}
