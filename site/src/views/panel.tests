// A learner who has only the drawing and the textbook names each case, and answers each question.
import test_tabs { BrowserTab, css }
import ../lesson/topics { Topic }
import ../reading { card, choose, drawn_tree, open_at, position }
import ../rules/tree { Side, Tree }

with test_tabs

data Reading { name: Text, riser: Int? = none }

// Every subtree, with children before their parents.
fn subtrees(top: Tree) -> List<Tree> {
  :node(left, _, _, right) = top else return []
  subtrees(left) + subtrees(right) + [top]
}

fn turns(first: Side, second: Side) -> Text {
  [first, second].map(side => if side == :left { "Left" } else { "Right" }).join("-")
}

fn starts_at(tab: BrowserTab, panel: Str, mark: Str, attribute: Str, top: Tree) -> Bool {
  x = tab.attribute(css("#{panel} {mark}"), attribute)?.to_float()
  top.top() is some(key) and position(tab, panel, key).0 == x
}

// Halfway through a double rotation two nodes may be out of balance, so this goes by the ring.
fn read_avl(tab: BrowserTab) -> Reading {
  all = subtrees(drawn_tree(tab, "avl"))
  expect tab.texts(css("#avl .height"))
    == all.sorted_by(it => it.top() else 0).map(it => "{it.height()}")

  top = all.first_where(it => starts_at(tab, "avl", ".fault", "cx", it)) else panic("no ring")
  tall = if top.child(:left).height() > top.child(:right).height() { Side.left } else { :right }
  child = top.child(tall)
  expect child.height() == top.child(tall.other()).height() + 2

  inner = child.child(tall.other())
  if inner.height() > child.child(tall).height() {
    return Reading { name: turns(tall, tall.other()), riser: inner.top() }
  }

  Reading { name: turns(tall, tall), riser: child.top() }
}

fn blacks(top: Tree) -> Int {
  :node(_, _, color, right) = top else return 0
  blacks(right) + if color == :black { 1 } else { 0 }
}

fn read_red_black(tab: BrowserTab) -> Reading {
  root = drawn_tree(tab, "red_black")
  for top in subtrees(root) {
    for side in Side.all {
      if blacks(top.child(side)) < blacks(top.child(side.other())) {
        expect starts_at(tab, "red_black", ".shortage line", "x1", top)
        return read_shortage(top, side)
      }
    }
  }

  for top in subtrees(root) {
    if read_two_reds(top) is some(found) { return found }
  }

  expect root.is_red()
  Reading { name: "Red root" }
}

fn read_shortage(top: Tree, short: Side) -> Reading {
  sibling = top.child(short.other())
  (near, far) = (sibling.child(short), sibling.child(short.other()))
  if top.child(short).is_red() { return Reading { name: "Red replacement" } }
  if sibling.is_red() { return Reading { name: "Red sibling", riser: sibling.top() } }
  if far.is_red() {
    return Reading { name: "Far red nephew", riser: sibling.top() }
  }

  if near.is_red() {
    return Reading { name: "Near red nephew", riser: near.top() }
  }

  Reading { name: "Black nephews" }
}

fn read_two_reds(top: Tree) -> Reading? {
  for first in Side.all {
    for second in Side.all {
      (parent, child) = (top.child(first), top.child(first).child(second))
      if not (parent.is_red() and child.is_red()) { continue }
      if top.child(first.other()).is_red() { return Reading { name: "Red uncle" } }
      if first == second {
        return Reading { name: "{turns(first, second)} line", riser: parent.top() }
      }

      return Reading { name: "{turns(first, second)} triangle", riser: child.top() }
    }
  }

  none
}

// Each key is taken from 100, so that left and right change places.
fn mirrored(operations: Str) -> Text {
  operations.split('_')
    .list()
    .map(word => {
      number = word.to_int() else panic("an operation is a number")
      "{if number < 0 { -100 - number } else { 100 - number }}"
    })
    .join("_")
}

test "every case and its mirror image is named for what's drawn, and replays back to it" {
  set_time_limit(120s)
  topic = Topic.all[each(0..Topic.all.size)]
  tab = open_at(
    each(
      "/?done={topic.done}&next={topic.next}",
      "/?done={mirrored(topic.done)}&next={mirrored(topic.next)}",
    )
  )

  panel = if topic.group == :avl { "avl" } else { "red_black" }
  loop {
    asked = drawn_tree(tab, panel)
    seen = if topic.group == :avl { read_avl(tab) } else { read_red_black(tab) }
    (button, verdict) = match seen.riser {
      some(key) => ("{key}", "Yes, {key} rises.")
      none => ("None, only colors change", "Yes, nothing rises.")
    }

    choose(tab, panel, button)
    expect card(tab, panel) == ["{seen.name} case", verdict]
    if seen.riser is some(key) {
      (x, y) = position(tab, panel, key)
      expect tab.count(css("#{panel} .riser[cx='{x}'][cy='{y}']")) == 1
    }

    repaired = drawn_tree(tab, panel)
    expect repaired != asked and repaired.keys() == asked.keys()

    choose(tab, panel, "Replay backward")
    expect drawn_tree(tab, panel) == asked
    is_last = not tab.is_visible("Next repair")
    choose(tab, panel, if is_last { "Done" } else { "Next repair" })
    expect drawn_tree(tab, panel) == repaired
    if is_last { return }
  }
}
