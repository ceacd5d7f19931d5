// Keeps any given tree and the operations in the page's address, so that a reload or a link shows
// the same trees.
import router
import ./lesson/script { Script }
import ./lesson/session { Session }

// The page opens on a key that makes both trees rotate, each in a different place.
const opening = Script { done: "45_55_50_60_40_25_65_30_10_35_15", next: "20" }

pub fn linked() -> Script {
  (tree, done, next) = (router.query("tree"), router.query("done"), router.query("next"))
  if tree is none and done is none and next is none { return opening }
  Script { tree, done: done else "", next: next else "" }
}

pub fn first_session() -> Session {
  linked().session() else opening.session() else panic("the opening is a good script")
}

pub fn first_notice() -> Text {
  if linked().is_valid() { "" } else { "That link couldn't be read, so here is the usual example." }
}

pub fn show(current: Script) {
  match current.tree {
    some(tree) => router.replace("?tree={tree}&done={current.done}&next={current.next}")
    none => router.replace("?done={current.done}&next={current.next}")
  }
}
