import ../rules/pair { Pair, Species }
import ../rules/sketch { toggling }
import ../rules/tree { Neighbor, leaf }

// With five keys, the columns are at x = 36, 76, 116, 156 and 196.
const frame = Frame { width: 232.0, top: 0.0, bottom: 200.0, levels: 3.0 }

fn rotating(progress: F64) -> Picture {
  before = Tree.node(:node(leaf(1, :black), 2, :red, leaf(3, :black)), 4, :black, leaf(5, :black))
  Picture.between(before, before.raised(:left), progress, frame)
}

test "a rotation moves nodes only up and down" {
  for progress in [0.0, 0.5, 1.0] {
    expect rotating(progress).nodes.map(node => node.at.x) == [36.0, 76.0, 116.0, 156.0, 196.0]
  }

  expect rotating(0.0).nodes.map(node => node.at.y) == [200.0, 100.0, 200.0, 0.0, 100.0]
  expect rotating(0.5).nodes.map(node => node.at.y) == [150.0, 50.0, 200.0, 50.0, 150.0]
  expect rotating(1.0).nodes.map(node => node.at.y) == [100.0, 0.0, 200.0, 100.0, 200.0]
}

fn top_of_edge_to(key: Int, progress: F64) -> F64? {
  rotating(progress).edges.first_where(edge => edge.branch.child == key)?.from.x
}

test "the inner subtree's edge swings from its old parent to its new one" {
  expect [0.0, 0.5, 1.0].filter_map(progress => top_of_edge_to(3, progress)) == [76.0, 116.0, 156.0]
  expect rotating(0.5).edges.size == 4
}

test "a new node and its edge fade in" {
  (before, after) = (leaf(1, :black), Tree.node(:empty, 1, :black, leaf(2, :red)))
  expect Picture.between(before, after, 0.0, frame).nodes.size == 1
  partway = Picture.between(before, after, 0.25, frame)
  expect partway.nodes.map(node => node.presence) == [1.0, 0.25]
  expect partway.edges.map(edge => edge.presence) == [0.25]
}

fn lines(picture: Picture) -> List<Text> {
  picture.edges
    .map(edge => {
      [edge.from, edge.to].map(end => "{end.x.to_fixed(3)},{end.y.to_fixed(3)}").sorted().join(" ")
    })
    .sorted()
}

type SmallKey = Int where 0 <= it < 16

test "every change starts and ends with exactly its trees' edges" (
  keys: List<SmallKey>,
  species: Species,
  neighbor: Neighbor,
) {
  var pair = Pair()
  for key in keys {
    start = copy pair.trees.get(species)
    trace = pair.apply(toggling(key, pair.keys()), neighbor).get(species)
    trees = [start, trace.edited] + trace.repairs.map(repair => repair.after)
    for i in 1..trees.size {
      (before, after) = (trees[i - 1], trees[i])
      expect lines(Picture.between(before, after, 0.0, frame))
        == lines(Picture.between(before, before, 0.0, frame))
      expect lines(Picture.between(before, after, 1.0, frame))
        == lines(Picture.between(after, after, 0.0, frame))
    }
  }
}
