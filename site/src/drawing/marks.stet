// What's pointed out on a drawing, beyond the tree itself.
import ../rules/trace { Repair }
import ../rules/tree { Side }
import ./layout { Point }
import ./picture { Picture }

// A subtree that a rotation moves in one piece.
pub data Bundle { keys: List<Int>, changes_parent: Bool }

// Paths down this side of `parent` lack a black node. `child` is none if that side is empty.
pub data Shortage { parent: Int, side: Side, child: Int? }

pub data Marks {
  // The keys that a search is passing.
  path: List<Int> = [],
  // The keys that make up the named case's shape.
  cast: List<Int> = [],
  bundles: List<Bundle> = [],
  riser: Int? = none,
  // The node that breaks a rule, if it's pointed out by a ring.
  ringed: Int? = none,
  shortage: Shortage? = none,
}

// Points out what's wrong, and nothing that would give the answer away.
pub fn Marks.for_question(repair: Repair) -> Marks {
  subtree = repair.site.subtree
  parent = subtree.top() else panic("a repair is at a node")
  if repair.case.short_side() is some(side) {
    return Marks { shortage: Shortage { parent, side, child: subtree.child(side).top() } }
  }

  Marks { ringed: if repair.case.is_for_avl() { parent } else { none } }
}

pub fn Marks.for_repair(repair: Repair) -> Marks {
  Marks {
    ..Marks.for_question(repair),
    cast: cast_of(repair),
    bundles: bundles(repair),
    riser: repair.riser(),
  }
}

pub fn cast_of(repair: Repair) -> List<Int> {
  top = repair.site.subtree
  ways: List<List<Side>> = match repair.case {
    :straight(side) => [[], [side], [side, side]]
    :bent(side) => [[], [side], [side, side.other()]]
    :red_root | :red_heir(_) => [[], [:left], [:right]]
    :red_uncle(side) | :triangle(side) | :line(side) => [
      [],
      [:left],
      [:right],
      [side, top.child(side).red_side()],
    ]
    :red_sibling(side) | :black_nephews(side) | :near_nephew(side) | :far_nephew(side) => [
      [],
      [:left],
      [:right],
      [side.other(), :left],
      [side.other(), :right],
    ]
  }

  ways.filter_map(way => top.below(way).top())
}

fn bundles(repair: Repair) -> List<Bundle> {
  way = repair.case.way_to_riser() else return []
  side = way[way.size - 1]
  sinker = repair.site.subtree.below(way[..way.size - 1])
  all = [
    Bundle { keys: sinker.below([side, side]).keys(), changes_parent: false },
    Bundle { keys: sinker.below([side, side.other()]).keys(), changes_parent: true },
    Bundle { keys: sinker.child(side.other()).keys(), changes_parent: false },
  ]

  all.filter(bundle => not bundle.keys.is_empty())
}

// An SVG path through the bundle's nodes and edges, which covers them when it's drawn thickly.
pub fn Bundle.skeleton(self, picture: Picture) -> Text {
  var path = ""
  for node in picture.nodes {
    if @keys.has(node.spot.key) { path.add("M{node.at.x} {node.at.y}h0") }
  }

  for edge in picture.edges {
    if @keys.has(edge.branch.parent) {
      path.add("M{edge.from.x} {edge.from.y}L{edge.to.x} {edge.to.y}")
    }
  }

  path
}

// Where the search has got to. It lingers on the last key.
pub fn Marks.probe(self, picture: Picture, progress: F64) -> Point? {
  stops = @path.filter_map(key => picture.node(key)?.at)
  last = try stops.last()
  distance = progress * F64(stops.size)
  passed = distance.floor().to_int_clamped(0, stops.size - 1)
  stops[passed].toward(stops.get(passed + 1) else last, distance - F64(passed))
}
