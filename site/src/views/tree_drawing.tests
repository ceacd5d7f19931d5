import test_tabs { BrowserTab, css }
import ../reading { choose, enter, open_with, position, settle }

with test_tabs

fn has_line(tab: BrowserTab, kind: Str, parent: Int, child: Int) -> Bool {
  ((x1, y1), (x2, y2)) = (position(tab, "red_black", parent), position(tab, "red_black", child))
  tab.count(css("#red_black .{kind}[x1='{x1}'][y1='{y1}'][x2='{x2}'][y2='{y2}']")) == 1
}

test "each edge joins a parent to its child, and the one between two reds is marked" {
  tab = open_with("1-4")
  enter(tab, "Add", "5")
  settle()
  expect [(2, 1), (2, 3), (3, 4), (4, 5)].all(
    ((parent, child)) => has_line(tab, "edge", parent, child)
  )
  expect tab.count(css("#red_black .edge")) == 4
  expect has_line(tab, "clash", 4, 5) and tab.count(css(".clash")) == 1
  expect tab.texts(css("#avl .unbalanced")) == ["4", "3"]

  choose(tab, "red_black", "4")
  expect [(2, 1), (2, 4), (4, 3), (4, 5)].all(
    ((parent, child)) => has_line(tab, "edge", parent, child)
  )
  expect tab.count(css(".clash")) == 0
}

test "the side that lacks a black node is tagged" {
  tab = open_with("1-4")
  enter(tab, "Remove", "1")
  settle()
  tag_x = tab.attribute(css(".shortage text"), "x")?.to_float() else panic("there's a tag")
  expect tag_x < position(tab, "red_black", 2).0
}

test "the ruler lists the keys in order, and the card's inset keeps the shape that was named" {
  tab = open_with("20 10 40 30")
  enter(tab, "Remove", "10")
  settle()
  choose(tab, "red_black", "30")
  expect tab.texts(css("#red_black .ruler text")) == ["20", "30", "40"]

  // Before the rotation 30 is on the bottom level, and afterward 40 is. Each is red while it's
  // there.
  expect tab.texts(css("#red_black .glyph text[y='68']")) == ["30", "40"]
  expect tab.count(css("#red_black .glyph .is-red[cy='68']")) == 2
}
