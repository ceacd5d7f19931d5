// A small drawing of just the nodes in a case's shape, before and after its repair.
import ../drawing/layout { Frame }
import ../drawing/marks { Shortage, cast_of }
import ../drawing/picture { Picture }
import ../rules/trace { Repair }
import ../rules/tree { Tree }
import ./node_shape { NodeShape }

pub view Glyph(repair: Repair) {
  keys = cast_of(repair)

  <svg class="glyph" class.avl={repair.case.is_for_avl()} viewBox="8 0 176 80" aria-hidden="true">
    <Miniature
      tree={pruned(repair.site.subtree, keys)}
      shortage={marks.Marks.for_question(repair).shortage}
    />
    <path class="arrow" d="M89 40h14m-5 -5l5 5l-5 5"/>
    <g transform="translate(100 0)">
      <Miniature tree={pruned(repair.case.applied_to(repair.site.subtree), keys)} shortage={none}/>
    </g>
  </svg>
}

view Miniature(tree: Tree, shortage: Shortage?) {
  frame = Frame { width: 92.0, top: 14.0, bottom: 68.0, levels: F64(max(tree.height(), 3)) }
  drawn = Picture.between(tree, tree, 0.0, frame)

  for i, edge in drawn.edges key i {
    <line x1={edge.from.x} y1={edge.from.y} x2={edge.to.x} y2={edge.to.y}/>
  }
  for node in drawn.nodes key node.spot.key {
    <NodeShape
      class="bead"
      class.is-red={node.spot.is_red}
      radius={10.0}
      redness={node.redness}
      at={node.at}
    />
    <text x={node.at.x} y={node.at.y}>"{node.spot.key}"</text>
    if shortage is some(short) and short.parent == node.spot.key {
      <text
        class="short"
        x={node.at.x + if short.side == :left { -19.0 } else { 19.0 }}
        y={node.at.y + 7.0}
      >
        "−1"
      </text>
    }
  }
}

fn pruned(tree: Tree, kept: [Int]) -> Tree {
  match tree {
    :node(left, key, color, right) if kept.has(key) =>
      :node(pruned(left, kept), key, color, pruned(right, kept))
    else => :empty
  }
}
