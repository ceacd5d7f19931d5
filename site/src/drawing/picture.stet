// Where every node and edge is, part of the way from one tree to the next. A picture depends only
// on how far along it is, so playing a change backward needs no code of its own.
import ../rules/search { is_ascending }
import ../rules/tree { Tree, keys_of }
import ./layout { Frame, Point, Spot, lays_out, mix, spots }

// `presence` and `redness` go from 0 to 1, so that a node can fade and change color.
pub data Node { spot: Spot, at: Point, presence: F64, redness: F64 }

// A branch says which two keys are joined, and an edge is where that's drawn.
pub data Branch { parent: Int, child: Int }
pub data Edge { branch: Branch, from: Point, to: Point, presence: F64 }

pub data Picture { nodes: List<Node>, edges: List<Edge>, radius: F64 }

pub fn Picture.between(before: Tree, after: Tree, progress: F64, frame: Frame) -> Picture {
  // A question's picture, and both ends of a repair's, show just the tree that they stand for.
  claim if keys_of(before) == keys_of(after) and is_ascending(keys_of(before)) {
    (progress != 0.0 or shows(result.nodes, before, frame))
      and (progress != 1.0 or shows(result.nodes, after, frame))
  }

  claim if before == after and is_ascending(keys_of(before)) and progress == 0.0 {
    are_joined(result.nodes, result.edges)
  }

  // All through a repair, played either way, each key stays in its own column.
  claim if keys_of(before) == keys_of(after)
      and is_ascending(keys_of(before))
      and 0.0 <= progress <= 1.0 {
    are_in_columns(result.nodes, keys_of(before), frame)
  }

  (starts, ends) = (placed(before, frame), placed(after, frame))
  nodes = moved_nodes(starts, ends, progress)
  edges = moved_edges(branches(starts), branches(ends), nodes, progress)
  prove if before == after and is_ascending(keys_of(before)) and progress == 0.0 {
    identical(nodes.filter(it => it.presence > 0.0), nodes)
      and identical(edges.filter(it => it.presence > 0.0), edges)
      and are_joined(nodes, edges)
  } by {
    prove identical(nodes, starts)
  }

  prove if keys_of(before) == keys_of(after)
      and is_ascending(keys_of(before))
      and 0.0 <= progress <= 1.0 {
    identical(nodes.filter(it => it.presence > 0.0), nodes)
      and are_in_columns(nodes, keys_of(before), frame)
  }

  Picture {
    edges: edges.filter(it => it.presence > 0.0),
    nodes: nodes.filter(it => it.presence > 0.0),
    radius: mix(frame.radius(starts.size), frame.radius(ends.size), progress),
  }
}

// These are the tree's nodes, each in full view and full color, at its own column and level.
pub spec fn shows(nodes: [Node], tree: Tree, frame: Frame) -> Bool {
  lays_out(nodes.map(node => node.spot), tree, 0, none) and every column, node in nodes {
    identical(node.at, frame.point(column, nodes.size, node.spot.depth))
      and node.presence == 1.0
      and node.redness == if node.spot.is_red { 1.0 } else { 0.0 }
  }
}

// `keeps_its_order` shows that a column's place is finite.
pub spec fn are_in_columns(nodes: [Node], keys: [Int], frame: Frame) -> Bool {
  nodes.size == keys.size and every column, node in nodes {
    x = frame.point(column, nodes.size, 0).x
    node.spot.key == keys[column] and (node.at.x == x or not x.is_finite())
  }
}

// Each node but the root has an edge from its parent, and there are no other edges.
pub spec fn are_joined(nodes: [Node], edges: [Edge]) -> Bool {
  are_branches_of(nodes, edges.map(it => it.branch))
    and every it in edges { is_attached(it, nodes) }
}

spec fn are_branches_of(nodes: [Node], all: [Branch]) -> Bool {
  has_no_others = every branch in all {
    any node in nodes {
      node.spot.key == branch.child and node.spot.parent == branch.parent
    }
  }

  has_no_others and every node in nodes {
    if node.spot.parent is some(parent) { all.has(Branch { parent, child: node.spot.key }) }
  }
}

spec fn is_attached(line: Edge, nodes: [Node]) -> Bool {
  line.presence == 1.0
    and (any node in nodes {
      node.spot.key == line.branch.parent and identical(node.at, line.from)
    })
    and (any node in nodes {
      node.spot.key == line.branch.child and identical(node.at, line.to)
    })
}

pub fn Picture.node(self, key: Int) -> Node? { node_for(@nodes, key) }

pub fn Picture.joins_two_reds(self, branch: Branch) -> Bool {
  [branch.parent, branch.child].all(key => @node(key) is some(node) and node.spot.is_red)
}

fn node_for(nodes: [Node], key: Int) -> Node? { nodes.first_where(node => node.spot.key == key) }

fn placed(tree: Tree, frame: Frame) -> List<Node> {
  claim shows(result, tree, frame)
  claim result.map(node => node.spot.key) == keys_of(tree)

  all = spots(tree)
  List.filled_by(all.size, column => {
    spot = all[column]
    at = frame.point(column, all.size, spot.depth)
    Node { spot, at, presence: 1.0, redness: if spot.is_red { 1.0 } else { 0.0 } }
  })
}

fn moved_nodes(starts: [Node], ends: [Node], progress: F64) -> List<Node> {
  spec keys = starts.map(node => node.spot.key)
  claim if is_ascending(keys) and ends.map(node => node.spot.key) == keys {
    result.size == starts.size and every i, node in result {
      node.presence == 1.0
        and (progress != 0.0 or identical(node, Node { ..starts[i], presence: 1.0 }))
        and (progress != 1.0 or identical(node, Node { ..ends[i], presence: 1.0 }))
    }
  }

  claim if is_ascending(keys)
      and ends.map(node => node.spot.key) == keys
      and 0.0 <= progress <= 1.0 {
    every i, node in result {
      x = starts[i].at.x
      node.spot.key == keys[i] and if x.is_finite() and ends[i].at.x == x { node.at.x == x }
    }
  }

  var nodes = starts.map(start => {
    end = node_for(ends, start.spot.key) else return Node { ..start, presence: 1.0 - progress }
    Node {
      spot: if progress < 0.5 { start.spot } else { end.spot },
      at: start.at.toward(end.at, progress),
      presence: 1.0,
      redness: mix(start.redness, end.redness, progress),
    }
  })

  for end in ends {
    if node_for(starts, end.spot.key) is none { nodes.push(Node { ..end, presence: progress }) }
  }

  nodes.sorted_by(node => node.spot.key)
}

fn branches(nodes: [Node]) -> List<Branch> {
  claim are_branches_of(nodes, result)

  nodes.filter_map(node => node.spot.parent.map(parent => Branch { parent, child: node.spot.key }))
}

fn Branch.flipped(self) -> Branch { Branch { parent: @child, child: @parent } }

fn Branch.is_in(self, others: [Branch]) -> Bool { others.has(self) or others.has(@flipped()) }

fn Branch.has_same_socket(self, other: Branch) -> Bool {
  @parent == other.parent and (@child < @parent) == (other.child < other.parent)
}

// An edge that loses one of its ends swings over to its new one. Any other edge fades in or out.
fn moved_edges(starts: [Branch], ends: [Branch], nodes: [Node], progress: F64) -> List<Edge> {
  claim if starts == ends and progress == 0.0 {
    result.map(it => it.branch) == starts and every it in result { is_attached(it, nodes) }
  }

  var fresh = ends.filter(branch => not branch.is_in(starts)), edges = List<Edge>()
  for done, start in starts {
    invariant if starts == ends and progress == 0.0 {
      fresh.is_empty()
        and edges.map(it => it.branch) == starts[..done]
        and every it in edges { is_attached(it, nodes) }
    }

    if start.is_in(ends) {
      branch = if progress < 0.5 or ends.has(start) { start } else { start.flipped() }
      edges.push(edge(branch, branch, nodes, progress))
    } else if replacement(start, fresh) is some(position) {
      edges.push(edge(start, fresh.remove(position), nodes, progress))
    } else {
      edges.push(Edge { ..edge(start, start, nodes, progress), presence: 1.0 - progress })
    }
  }

  edges + fresh.map(end => Edge { ..edge(end, end, nodes, progress), presence: progress })
}

fn replacement(lost: Branch, fresh: [Branch]) -> Int? {
  fresh.find_where(branch => branch.child == lost.child)
    else try fresh.find_where(branch => branch.has_same_socket(lost))
}

fn edge(start: Branch, end: Branch, nodes: [Node], progress: F64) -> Edge {
  Edge {
    branch: if progress < 0.5 { start } else { end },
    from: center(nodes, start.parent).toward(center(nodes, end.parent), progress),
    to: center(nodes, start.child).toward(center(nodes, end.child), progress),
    presence: 1.0,
  }
}

fn center(nodes: [Node], key: Int) -> Point {
  node_for(nodes, key)?.at else panic("an edge joins two nodes")
}
