// Says what the shapes of the red-black tree's nodes mean.
import ./node_shape { NodeShape }

pub view Legend() {
  <p class="legend">
    <span><Sample is_red={true}/>"Square is red"</span>
    <span><Sample is_red={false}/>"Round is black"</span>
  </p>
}

view Sample(is_red: Bool) {
  <svg viewBox="-8 -8 16 16" aria-hidden="true">
    <NodeShape
      class="sample"
      class.is-red={is_red}
      radius={7.0}
      redness={if is_red { 1.0 } else { 0.0 }}
    />
  </svg>
}
