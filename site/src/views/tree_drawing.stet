// Draws a tree, over a ruler that lists its keys from left to right.
import ../drawing/labels { Tag, badge_offset, badge_radius, node_radius, tag_height, tag_width }
import ../drawing/layout { Frame }
import ../drawing/marks { Marks }
import ../drawing/picture { Node, Picture }
import ../rules/pair { Species }
import ./node_shape { NodeShape }

const ruler_gap = 44.0
const ruler_height = 34.0

// With `invites_clicks`, the node under the pointer is outlined.
pub view TreeDrawing(
  id: HtmlName,
  species: Species,
  picture: Picture,
  frame: Frame,
  marks: Marks,
  progress: F64,
  invites_clicks: Bool,
  on.pick: Int,
) {
  <svg
    id={id}
    class.inviting={invites_clicks}
    class="tree {species.name}"
    viewBox="0 0 {frame.width} {frame.bottom + ruler_gap + ruler_height}"
    role="group"
    aria-label="Nodes, from left to right"
  >
    <Ruler picture={picture} frame={frame}/>
    for i, bundle in marks.bundles key i {
      <path
        class="bundle"
        class.handed-over={bundle.changes_parent}
        d={bundle.skeleton(picture)}
        stroke-width={picture.radius * 2.9}
      />
    }
    for i, edge in picture.edges key i {
      <line
        class="edge"
        class.in-shape={marks.cast.has(edge.branch.parent) and marks.cast.has(edge.branch.child)}
        class.clash={picture.joins_two_reds(edge.branch)}
        x1={edge.from.x}
        y1={edge.from.y}
        x2={edge.to.x}
        y2={edge.to.y}
        opacity={edge.presence}
      />
    }
    <g opacity={1.0 - progress}>
      <Halo kind="fault" around={marks.ringed} picture={picture}/>
      if marks.shortage is some(shortage) and Tag.of(shortage, picture, frame) is some(tag) {
        <ShortageTag tag={tag}/>
      }
    </g>
    <Halo kind="riser" around={marks.riser} picture={picture}/>
    for node in picture.nodes key node.spot.key {
      <NodeButton
        species={species}
        node={node}
        radius={picture.radius}
        on.click={on.pick(node.spot.key)}
      />
    }
    if marks.probe(picture, progress) is some(at) {
      <circle class="probe" cx={at.x} cy={at.y} r={picture.radius + 5.0}/>
    }
    if picture.nodes.is_empty() {
      <text class="bare" x={frame.width / 2.0} y={(frame.top + frame.bottom) / 2.0}>
        "Empty. Add a key to plant it."
      </text>
    }
  </svg>
}

view Halo(kind: Literal, around: Int?, picture: Picture) {
  node = picture.node(around else return) else return

  <circle class={kind} cx={node.at.x} cy={node.at.y} r={picture.radius + 5.0}/>
}

view ShortageTag(tag: Tag) {
  (width, height) = (tag_width * tag.scale, tag_height * tag.scale)

  <g class="shortage" aria-hidden="true">
    <line x1={tag.from.x} y1={tag.from.y} x2={tag.to.x} y2={tag.to.y}/>
    <rect
      x={tag.at.x - width / 2.0}
      y={tag.at.y - height / 2.0}
      width={width}
      height={height}
      rx={5.0 * tag.scale}
    />
    <text x={tag.at.x} y={tag.at.y} font-size={14.0 * tag.scale}>"−1"</text>
  </g>
}

view Ruler(picture: Picture, frame: Frame) {
  live y = frame.bottom + ruler_gap
  live is_crowded = frame.column_width(picture.nodes.size) < 26.0

  <g class="ruler" aria-hidden="true">
    <line x1="0" y1={@y} x2={frame.width} y2={@y}/>
    for column, node in picture.nodes key node.spot.key {
      drop = if not @is_crowded { 17.0 } else if column % 2 == 0 { 10.0 } else { 24.0 }
      <g opacity={node.presence}>
        <line class="plumb" x1={node.at.x} y1={node.at.y} x2={node.at.x} y2={@y}/>
        <text x={node.at.x} y={@y + drop}>"{node.spot.key}"</text>
      </g>
    }
  </g>
}

// A node is drawn at one size, and scaled to fit. The Tab key skips it, since the card
// below has a button for each likely answer.
view NodeButton(species: Species, node: Node, radius: F64, on.click) {
  <g
    class="node"
    data-key="{node.spot.key}"
    transform="translate({node.at.x} {node.at.y}) scale({radius / node_radius})"
    opacity={node.presence}
    role="button"
    tabindex="-1"
    on.keydown.enter={on.click()}
    aria-label={description(species, node)}
    on.click={on.click()}
  >
    <circle class="reach" r="25"/>
    <NodeShape class="body" radius={node_radius} redness={node.redness}/>
    if species == :red_black {
      <NodeShape class="red" radius={node_radius} redness={node.redness} opacity={node.redness}/>
    }
    <text class="key" class.long={node.spot.key > 99}>"{node.spot.key}"</text>
    if species == :avl {
      offset = badge_offset(node.spot)
      <g
        class="height"
        class.unbalanced={node.spot.is_unbalanced}
        transform="translate({offset.x} {offset.y})"
      >
        <circle r={badge_radius}/>
        <text>"{node.spot.height}"</text>
      </g>
    }
  </g>
}

fn description(species: Species, node: Node) -> Text {
  spot = node.spot
  detail = match species {
    :avl => "height {spot.height}"
    :red_black => if spot.is_red { "red" } else { "black" }
  }

  place = match spot.parent {
    none => "root"
    some(parent) => "{if spot.key < parent { "left" } else { "right" }} child of {parent}"
  }

  "{spot.key}, {detail}, {place}"
}
