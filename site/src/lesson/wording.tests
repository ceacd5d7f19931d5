import random
import ../drawing/layout { spots }
import ../rules/given { Given }
import ../rules/pair { Pair }
import ../rules/sketch { random_tree, toggling }
import ./script { Script }
import ./session { Session }

// All that's said about the repairs of the script's last operation.
fn story(species: Species, done: Str) -> List<Text> {
  session = Script.built_in(done).session()
  lane = session.rounds[session.rounds.size - 1].lanes.get(species)
  var lines = List<Text>()
  for index, repair in lane.trace.repairs {
    lines.push("{case_name(repair.case)}: {trouble(lane, index)}")
    lines.push(explanation(lane, index))
  }

  lines
}

expect story(:avl, "10_20_30") == [
  "Right-Right: 10 is out of balance: its right side has height 2, and its left side 0.",
  "10 leaned right, and so did 20, so one rotation is enough. 20 rises, and 10 sinks to its left.",
]

expect story(:avl, "30_10_20") == [
  "Left-Right: 30 is out of balance: its left side has height 2, and its right side 0.",
  "30 leaned left, but 10 leaned right. A bend takes two rotations: first 20 rises over 10, to straighten it.",
  "Left-Left: 30 is still out of balance: its left side has height 2, and its right side 0.",
  "The first rotation left a straight line to the left. 20 rises, and 30 sinks to its right.",
]

expect story(:avl, "40_20_50_10_30_-50") == [
  "Left-Left: 40 is out of balance: its left side has height 2, and its right side 0.",
  "40 leaned left, and 20 was level, so one rotation is enough. 20 rises, and 40 sinks to its right.",
]

expect story(:red_black, "20_10_30_15") == [
  "Red uncle: 15 is red, and so is its parent, 10.",
  "The uncle, 30, was red too. It and 10 turn black, and 20 turns red, so no path's count of blacks changes.",
  "Red root: The root, 20, is red.",
  "20 turns black. Every path starts at the root, so they all gain one black node.",
]

expect story(:red_black, "10_30_20") == [
  "Right-Left triangle: 20 is red, and so is its parent, 30.",
  "There was no uncle, which counts as a black one, and the two reds made a bend. First 20 rises over 30, to straighten it.",
  "Right-Right line: 30 is red, and so is its parent, 20.",
  "There was no uncle, which counts as a black one, and the two reds were in line. 20 rises over 10, and they trade colors.",
]

expect story(:red_black, "1_2_3_4_5_6_7_8").last()
  == "The uncle, 1, was black, and the two reds were in line. 4 rises over 2, and they trade colors."

expect story(:red_black, "20_10_30_5_-10") == [
  "Red replacement: Paths down the left of 20 have one black node too few.",
  "5 was red, and had taken a black node's place. It turns black.",
]

expect story(:red_black, "60_50_40_30_20_10_-60") == [
  "Red sibling: Paths down the right of 50 have one black node too few.",
  "The short side's sibling, 30, was red. It rises over 50, and they trade colors. That side is still short, but now its sibling is black.",
  "Black nephews: Paths down the right of 50 have one black node too few.",
  "The black sibling, 40, had no red child. It turns red, which leaves its side short too. 50 turns black to make up for both.",
]

expect story(:red_black, "2_1_3_4_-4_-1")[1].ends_with("2 is the root, so every path is now even.")
expect story(:red_black, "1_2_3_4_5_6_7_8_9_10_-1")[1].ends_with("The shortage moves up to 2.")

expect story(:red_black, "20_10_40_30_-10") == [
  "Near red nephew: Paths down the left of 20 have one black node too few.",
  "The black sibling, 40, had a red child only on the near side. 30 rises over it, and they trade colors, which puts a red on the far side.",
  "Far red nephew: Paths down the left of 20 have one black node too few.",
  "The black sibling, 30, had a red child on the far side. It rises and takes 20's color. 20 and 40 end up black, one for each side.",
]

fn last_change(done: Str) -> Text {
  session = Script.built_in(done).session()
  round = session.rounds[session.rounds.size - 1]
  change(round.operation, round.neighbor, round.lanes.avl.start)
}

test "each way of coming and going is described" {
  expect last_change("5") == "5 becomes the root."
  expect last_change("5_2_8_7") == "7 joins as the left child of 8."
  expect last_change("5_2_8_7_-2") == "2 has no children, so it just goes."
  expect last_change("5_2_8_7_-8") == "8 goes, and its only child, 7, moves up."
  expect last_change("5_2_8_7_-5") == "5 goes, and the next larger key, 7, takes its place."
  expect last_change("5_5") == "5 is already here."
  expect last_change("5_-6") == "6 isn't here."
}

type SmallKey = Int where 0 <= it < 12

test "a key is said to change color before the first repair just when it does" (
  keys: List<SmallKey>,
  neighbor: Neighbor,
) {
  var pair = Pair()
  for key in keys {
    operation = toggling(key, pair.keys())
    start = copy pair.trees.red_black
    (said, edited) =
      (change(operation, neighbor, start), pair.apply(operation, neighbor).red_black.edited)
    for now in spots(edited) {
      has_turned = spots(start).any(was => was.key == now.key and was.is_red != now.is_red)
      expect said.contains(" {now.key} turns red") == (has_turned and now.is_red)
      expect said.contains(" {now.key} turns black") == (has_turned and not now.is_red)
    }
  }
}

// Every subtree's way down from the top.
fn ways_in(tree: Tree) -> List<List<Side>> {
  if tree is :empty { return [] }
  [List<Side>()] + Side.all.flat_map(side => ways_in(tree.child(side)).map(way => [side] + way))
}

test "the card names the key that takes the place, which is the next in order on the chosen side" {
  (species, neighbor) = (each(Species.all), each(Neighbor.all))
  for seed in u64(0)..20 {
    given = Given.of(species, random_tree(species, seed))
    for way in ways_in(given.tree()) {
      :node(:node(..), key, color, :node(..)) = given.tree().below(way) else continue

      // The tree's keys are numbered in order.
      next = if neighbor == :smaller { key - 1 } else { key + 1 }
      operation = Operation { verb: :remove, key }
      var pair = copy given.pair
      place = pair.apply(operation, neighbor).get(species).edited.below(way)
      expect place.top() == next and place.color() == color
      expect change(operation, neighbor, given.tree())
        .starts_with("{key} goes, and the next {neighbor.name} key, {next}, takes its place")
    }
  }
}

// A learner is taught to repair the lowest node that's out of balance.
test "an AVL question explains each amber node below its ring, and no other, and names no riser" {
  neighbor = each(Neighbor.all)
  var rng = random.new(u64(each(0..10))), played = Session(), explained = 0
  for _ in 0..400 {
    key = rng.below(31)
    played.enqueue([toggling(key, played.tree(:avl).keys())])
    played.skip_to_end(neighbor)
  }

  for round in played.rounds {
    for index, repair in round.lanes.avl.trace.repairs {
      said = trouble(round.lanes.avl, index)
      expect not said.contains("rise")
      for spot in spots(repair.site.subtree) {
        misleads = spot.is_unbalanced and spot.depth > 0
        expect said.contains(" {spot.key} is out of balance only because") == misleads
        if misleads { explained += 1 }
      }
    }
  }

  expect explained > 0
}
