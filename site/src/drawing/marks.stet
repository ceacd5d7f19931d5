// What's pointed out on a drawing, beyond the tree itself.
import ./layout { Point }
import ./picture { Picture }

pub data Marks {
  // The keys that a search is passing.
  path: List<Int> = [],
}

// Where the search has got to. It lingers on the last key.
pub fn Marks.probe(self, picture: Picture, progress: F64) -> Point? {
  stops = @path.filter_map(key => picture.node(key)?.at)
  last = try stops.last()
  distance = progress * F64(stops.size)
  passed = distance.floor().to_int_clamped(0, stops.size - 1)
  stops[passed].toward(stops.get(passed + 1) else last, distance - F64(passed))
}
