// The shape of a node, wherever one is drawn. The caller's class colors it.
import ../drawing/layout { Point }
import ../drawing/outline { Outline }

pub view NodeShape(radius: F64, redness: F64, at: Point = Point { x: 0.0, y: 0.0 }, ...rect) {
  Outline { side, corner } = Outline.of(radius, redness)

  <rect x={at.x - side / 2.0} y={at.y - side / 2.0} width={side} height={side} rx={corner} .../>
}
