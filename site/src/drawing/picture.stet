// Where every node and edge is, part of the way from one tree to the next. A picture depends only
// on how far along it is, so playing a change backward needs no code of its own.
import ../rules/tree { Tree }
import ./layout { Frame, Point, Spot, mix, spots }

// `presence` and `redness` go from 0 to 1, so that a node can fade and change color.
pub data Node { spot: Spot, at: Point, presence: F64, redness: F64 }

pub data Link { parent: Int, child: Int }
pub data Edge { link: Link, from: Point, to: Point, presence: F64 }

pub data Picture { nodes: List<Node>, edges: List<Edge>, radius: F64 }

pub fn Picture.between(before: Tree, after: Tree, progress: F64, frame: Frame) -> Picture {
  (starts, ends) = (placed(before, frame), placed(after, frame))
  nodes = moved_nodes(starts, ends, progress)
  Picture {
    edges: moved_edges(links(starts), links(ends), nodes, progress).filter(it => it.presence > 0.0),
    nodes: nodes.filter(it => it.presence > 0.0),
    radius: mix(frame.radius(starts.size), frame.radius(ends.size), progress),
  }
}

pub fn Picture.node(self, key: Int) -> Node? { node_for(@nodes, key) }

pub fn Picture.joins_two_reds(self, link: Link) -> Bool {
  [link.parent, link.child].all(key => @node(key) is some(node) and node.spot.is_red)
}

fn node_for(nodes: [Node], key: Int) -> Node? { nodes.first_where(node => node.spot.key == key) }

fn placed(tree: Tree, frame: Frame) -> List<Node> {
  all = spots(tree)
  List.filled_by(all.size, column => {
    spot = all[column]
    at = frame.point(column, all.size, spot.depth)
    Node { spot, at, presence: 1.0, redness: if spot.is_red { 1.0 } else { 0.0 } }
  })
}

fn moved_nodes(starts: [Node], ends: [Node], progress: F64) -> List<Node> {
  var nodes = starts.map(start => {
    end = node_for(ends, start.spot.key) else return Node { ..start, presence: 1.0 - progress }
    Node {
      spot: if progress < 0.5 { start.spot } else { end.spot },
      at: start.at.toward(end.at, progress),
      presence: 1.0,
      redness: mix(start.redness, end.redness, progress),
    }
  })

  for end in ends {
    if node_for(starts, end.spot.key) is none { nodes.push(Node { ..end, presence: progress }) }
  }

  nodes.sorted_by(node => node.spot.key)
}

fn links(nodes: [Node]) -> List<Link> {
  nodes.filter_map(node => node.spot.parent.map(parent => Link { parent, child: node.spot.key }))
}

fn Link.flipped(self) -> Link { Link { parent: @child, child: @parent } }

fn Link.is_in(self, others: [Link]) -> Bool { others.has(self) or others.has(@flipped()) }

fn Link.has_same_socket(self, other: Link) -> Bool {
  @parent == other.parent and (@child < @parent) == (other.child < other.parent)
}

// An edge that loses one of its ends swings over to its new one. Any other edge fades in or out.
fn moved_edges(starts: [Link], ends: [Link], nodes: [Node], progress: F64) -> List<Edge> {
  var fresh = ends.filter(link => not link.is_in(starts)), edges = List<Edge>()
  for start in starts {
    if start.is_in(ends) {
      link = if progress < 0.5 or ends.has(start) { start } else { start.flipped() }
      edges.push(edge(link, link, nodes, progress))
    } else if replacement(start, fresh) is some(position) {
      edges.push(edge(start, fresh.remove(position), nodes, progress))
    } else {
      edges.push(Edge { ..edge(start, start, nodes, progress), presence: 1.0 - progress })
    }
  }

  edges + fresh.map(end => Edge { ..edge(end, end, nodes, progress), presence: progress })
}

fn replacement(lost: Link, fresh: [Link]) -> Int? {
  fresh.find_where(link => link.child == lost.child)
    else try fresh.find_where(link => link.has_same_socket(lost))
}

fn edge(start: Link, end: Link, nodes: [Node], progress: F64) -> Edge {
  Edge {
    link: if progress < 0.5 { start } else { end },
    from: center(nodes, start.parent).toward(center(nodes, end.parent), progress),
    to: center(nodes, start.child).toward(center(nodes, end.child), progress),
    presence: 1.0,
  }
}

fn center(nodes: [Node], key: Int) -> Point {
  node_for(nodes, key)?.at else panic("an edge joins two nodes")
}
