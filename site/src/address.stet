// Keeps any given tree, the operations and the chosen neighbor in the page's address, so that a
// reload or a link shows the same trees.
import router
import url
import ./lesson/link { Link, opening }
import ./lesson/script { Script }
import ./lesson/session { Session }
import ./rules/tree { Neighbor }

fn link() -> Link {
  Link.of(url.parse_query(router.url.cut('#').0.cut('?').1 else ""))
}

pub fn linked() -> Script { link().script() }

pub fn first_session() -> Session {
  linked().session() else opening.session() else panic("the opening is a good script")
}

pub fn first_neighbor() -> Neighbor {
  if linked().is_valid() and linked().neighbor() is some(chosen) { chosen } else { :larger }
}

pub fn first_notice() -> Text { link().notice() }

pub fn show(current: Script) {
  // A damaged link opens the example too, so it stays to be mended while that's what there is.
  if current == opening and not linked().is_valid() { return }

  (done, next) = (current.done, current.next)
  match (current.tree, current.neighbor() == :smaller) {
    (some(tree), false) => router.replace("?tree={tree}&done={done}&next={next}")
    (some(tree), true) => router.replace("?tree={tree}&done={done}&next={next}&replace=smaller")
    (none, false) => router.replace("?done={done}&next={next}")
    (none, true) => router.replace("?done={done}&next={next}&replace=smaller")
  }
}
