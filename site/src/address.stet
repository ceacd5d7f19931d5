// Keeps any given tree, the operations and the chosen neighbor in the page's address, so that a
// reload or a link shows the same trees.
import router
import ./lesson/script { Script }
import ./lesson/session { Session }
import ./rules/tree { Neighbor }

// The page opens on a key that makes both trees rotate, each in a different place.
const opening = Script { done: "45_55_50_60_40_25_65_30_10_35_15", next: "20" }

pub fn linked() -> Script {
  (tree, done, next) = (router.query("tree"), router.query("done"), router.query("next"))
  chosen = router.query("replace") else opening.replace
  if tree is none and done is none and next is none { return Script { ..opening, replace: chosen } }
  Script { tree, done: done else "", next: next else "", replace: chosen }
}

pub fn first_session() -> Session {
  linked().session() else opening.session() else panic("the opening is a good script")
}

pub fn first_neighbor() -> Neighbor {
  if linked().is_valid() and linked().neighbor() is some(chosen) { chosen } else { :larger }
}

pub fn first_notice() -> Text {
  if linked().is_valid() { "" } else { "That link couldn't be read, so here is the usual example." }
}

pub fn show(current: Script) {
  (done, next) = (current.done, current.next)
  match (current.tree, current.neighbor() == :smaller) {
    (some(tree), false) => router.replace("?tree={tree}&done={done}&next={next}")
    (some(tree), true) => router.replace("?tree={tree}&done={done}&next={next}&replace=smaller")
    (none, false) => router.replace("?done={done}&next={next}")
    (none, true) => router.replace("?done={done}&next={next}&replace=smaller")
  }
}
