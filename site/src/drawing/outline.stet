// A red node is square and any other is round, so that nobody has to tell them apart by color.
import ./layout { mix }

// A square with rounded corners, which is a circle when `corner` is half of `side`.
pub data Outline { side: F64, corner: F64 }

// The shape changes along with the color. The square is narrower than the circle, so that a ring
// round it isn't broken by its corners.
pub fn Outline.of(radius: F64, redness: F64) -> Outline {
  Outline { side: radius * mix(2.0, 1.8, redness), corner: radius * mix(1.0, 0.2, redness) }
}
