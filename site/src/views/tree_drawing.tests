// How a tree is drawn: its edges, marks and shapes, and that none of them is covered.
import test_tabs { BoundingBox, BrowserTab, css, role }
import ../lesson/topics { Topic }
import ../reading {
  choose, drawn_tree, enter, is_inside, load, node, open_at, open_with, position, settle,
  type_draft,
}

with test_tabs

fn has_line(tab: BrowserTab, kind: Str, parent: Int, child: Int) -> Bool {
  ((x1, y1), (x2, y2)) = (position(tab, "red_black", parent), position(tab, "red_black", child))
  tab.count(css("#red_black .{kind}[x1='{x1}'][y1='{y1}'][x2='{x2}'][y2='{y2}']")) == 1
}

test "each edge joins a parent to its child, and the one between two reds is marked" {
  tab = open_with("1-4")
  enter(tab, "Add", "5")
  settle()
  expect [(2, 1), (2, 3), (3, 4), (4, 5)].all(
    ((parent, child)) => has_line(tab, "edge", parent, child)
  )
  expect tab.count(css("#red_black .edge")) == 4
  expect has_line(tab, "clash", 4, 5) and tab.count(css(".clash")) == 1
  expect tab.texts(css("#avl .unbalanced")) == ["4", "3"]

  choose(tab, "red_black", "4")
  expect [(2, 1), (2, 4), (4, 3), (4, 5)].all(
    ((parent, child)) => has_line(tab, "edge", parent, child)
  )
  expect tab.count(css(".clash")) == 0
}

test "the side that lacks a black node is tagged" {
  tab = open_with("1-4")
  enter(tab, "Remove", "1")
  settle()
  tag_x = tab.attribute(css(".shortage text"), "x")?.to_float() else panic("there's a tag")
  expect tag_x < position(tab, "red_black", 2).0
}

test "the ruler lists the keys in order, and the card's inset keeps the shape that was named" {
  tab = open_with("20 10 40 30")
  enter(tab, "Remove", "10")
  settle()
  choose(tab, "red_black", "30")
  expect tab.texts(css("#red_black .ruler text")) == ["20", "30", "40"]

  // Before the rotation 30 is on the bottom level, and afterward 40 is. Each is red while it's
  // there, and a square's top is 9 above its middle.
  expect tab.texts(css("#red_black .glyph text[y='68']")) == ["30", "40"]
  expect tab.count(css("#red_black .glyph .is-red[y='59']")) == 2
}

fn drawn_keys(tab: BrowserTab, tree: Str) -> List<Int> {
  tab.texts(css("#{tree} .key")).map(text => text.to_int() else panic("a key is a number"))
}

// A node is square if its corners are only a little rounded.
fn square_keys(tab: BrowserTab, tree: Str) -> List<Int> {
  drawn_keys(tab, tree).filter(key => {
    body = css("#{tree} .node[data-key='{key}'] .body")
    tab.attribute(body, "rx")?.to_float() is some(corner)
      and tab.attribute(body, "width")?.to_float() is some(side)
      and corner < side / 6.0
  })
}

test "the red nodes' square follows their color through a repair, played either way" {
  tab = open_at("/?done=2_1_3_4&next=5")
  expect square_keys(tab, "red_black") == [4, 5] and square_keys(tab, "avl") == []
  choose(tab, "red_black", "4")
  expect square_keys(tab, "red_black") == [3, 5]
  choose(tab, "red_black", "Replay backward")
  expect square_keys(tab, "red_black") == [4, 5]
}

test "the red-black panel alone has a legend, whose red sample is the square one" {
  tab = load("/?done=")
  expect tab.count(css("#avl .legend")) == 0
  expect tab.texts(css("#red_black .legend span:has(.is-red:not([rx='7']))")) == ["Square is red"]
  expect tab.texts(css("#red_black .legend span:has([rx='7']:not(.is-red))")) == ["Round is black"]
}

test "in every red-black case, a node at rest is square if it's red, and only then" {
  set_time_limit(120s)
  topic = each(Topic.all.filter(it => it.group != :avl))
  tab = open_at("/?done={topic.done}&next={topic.next}")
  for button in ["", "Just show me", "Replay backward", "Forward"] {
    if not button.is_empty() { choose(tab, "red_black", button) }
    reds = drawn_keys(tab, "red_black")
      .filter(key => tab.name_of(node("red_black", key)).contains(", red,"))
    expect square_keys(tab, "red_black") == reds and square_keys(tab, "avl") == []
  }
}

// A disc doesn't reach the corners of its box.
fn touches_disc(box: BoundingBox, disc: BoundingBox) -> Bool {
  radius = disc.width / 2.0
  (x, y) = (disc.x + radius, disc.y + radius)
  (across, down) = (x - x.clamp(box.x, box.x + box.width), y - y.clamp(box.y, box.y + box.height))
  across * across + down * down < radius * radius
}

test "in the fullest trees, nothing is cut off, and no height, tag or key is covered" {
  set_time_limit(120s)

  // The tag comes at the left end, at the right end, and between two nodes that nearly touch.
  (added, pruned, removed) =
    each(("969-999", "", "969"), ("999-969", "", "999"), ("969-999", "997", "998"))
  tab = open_with(added)
  if not pruned.is_empty() { enter(tab, "Remove", pruned) }
  settle()
  enter(tab, "Remove", removed)
  settle()

  for width in [1280, 390] {
    tab.resize(width, 800)
    settle()
    for tree in ["avl", "red_black"] {
      drawing = tab.bounding_box(css("#{tree} .tree"))
      parts = tab.bounding_boxes(css("#{tree} .tree :is(circle, rect, text)"))
      expect parts.all(part => is_inside(part, drawing))
    }

    for labels in [css(".height circle"), css("#avl .ruler text")] {
      boxes = tab.bounding_boxes(labels)
      for i, box in boxes { expect not boxes[..i].any(other => other.overlaps(box)) }
    }

    // A height touches its own node, and no other.
    discs = tab.bounding_boxes(css("#avl .body"))
    badges = tab.bounding_boxes(css(".height circle"))
    expect badges.size == discs.size
    for i, badge in badges {
      expect discs.filter(disc => touches_disc(badge, disc)) == [discs[i]]
    }

    tag = tab.bounding_box(css(".shortage rect"))
    expect tab.bounding_box(css(".shortage text")).width < tag.width
    expect not tab.bounding_boxes(css("#red_black .body")).any(disc => touches_disc(tag, disc))
    expect not tab.bounding_boxes(css(".red[opacity='1']")).any(square => square.overlaps(tag))
  }
}

fn expect_keys_clear(tab: BrowserTab, tree: Str, holder: Str) {
  (drawing, outer) = (tab.bounding_box(css("#{tree} .tree")), tab.bounding_box(css(holder)))
  expect is_inside(drawing, outer)
  expect tab.bounding_boxes(css("#{tree} .tree :is(rect, text)")).all(it => is_inside(it, drawing))

  (bodies, keys) =
    (tab.bounding_boxes(css("#{tree} .body")), tab.bounding_boxes(css("#{tree} .key")))
  badges = if tree == "avl" { tab.bounding_boxes(css("#avl .height circle")) } else { [] }
  expect keys.size == 31
  for i, key in keys {
    expect bodies.filter(body => body.overlaps(key)) == [bodies[i]] and is_inside(key, bodies[i])
    expect not badges.any(badge => touches_disc(key, badge))
  }
}

test "the tallest tree that can be given has no key cut off or covered, and leaves no room" {
  set_time_limit(120s)
  tab = load("/?done=")
  tab.resize(each(1280, 390), 800)
  type_draft(
    tab,
    "Red-black",
    "976 972 984r 970 974 980 988 969 971 973 975 978 982 986 992r 977 979 981 983 985 987 990 994 "
      + "989 991 993 996r 995 998 997r 999r",
  )
  settle()
  expect_keys_clear(tab, "preview", "dialog")

  tab.click(role(:button, "Start"))
  settle()
  for tree in ["avl", "red_black"] { expect_keys_clear(tab, tree, "#{tree}") }
  expect tab.texts(css(".figures"))
    == ["height 5 · 0 rotations so far", "height 8 · 0 rotations so far"]
  expect drawn_tree(tab, "avl").top() == 984

  enter(tab, "Add", "5")
  expect tab.texts(css(".notice")) == ["5 is left out, since there's only room for 31 keys."]
}
