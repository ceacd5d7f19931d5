// The second half of a double click mustn't press what the first half put under the pointer.
import test_tabs { BrowserTab, css, role, wait }
import ../reading {
  card, choose, enter, load, node, open_at, open_with, settle, shape, smooth, type_draft,
}

with test_tabs

fn click_twice(tab: BrowserTab) {
  for _ in 0..2 {
    tab.pointer_down()
    tab.pointer_up()
    wait(100ms)
  }

  settle()
}

test "a double click on a node doesn't answer the next question too" {
  tab = open_with("30 10")
  enter(tab, "Add", "20")
  settle()
  tab.double_click(node("avl", 20))
  settle()
  choose(tab, "avl", "Next repair")
  expect card(tab, "avl")[0] == "Which node will rise?"
}

test "a double click on an answer doesn't press the button that takes its place" {
  tab = open_with("1 2", frame_rate: smooth)
  enter(tab, "Add", "3")
  settle()
  tab.point_at(css("#avl button", text: "2"), 20.0, 25.0)
  click_twice(tab)
  expect shape(tab, "avl") == "(1 2 3)"
  choose(tab, "avl", "Replay backward")
  expect shape(tab, "avl") == "(. 1 (. 2 3))"
}

test "a double click on Go to its question can't answer the question that it brings into view" {
  tab = load("/?done=2_1_3&next=4")
  tab.resize(390, 800)
  settle()
  tab.click("Go to its question")
  wait(100ms)
  (panel, answer) = (
    tab.bounding_box(css(".panels")),
    tab.bounding_box(each(node("red_black", 3), css(".choice", text: "3"))),
  )
  tab.point_at(css(".panels"), answer.x - panel.x + 20.0, answer.y - panel.y + 20.0)
  tab.pointer_down()
  tab.pointer_up()
  settle()
  expect card(tab, "red_black")[0] == "Which node will rise?"

  tab.pointer_down()
  tab.pointer_up()
  expect card(tab, "red_black") == ["Red uncle case", "Not 3: nothing rises."]
}

test "a double click on the form's button leaves it open" {
  tab = open_at("/")
  tab.resize(1920, 1080)
  tab.point_at(role(:button, "Start from a tree"), 10.0, 10.0)
  click_twice(tab)
  expect tab.count(role(:dialog)) == 1
}

test "a double click on Cancel can't answer the question that was under it" {
  tab = open_at("/")
  tab.resize(1280, 800)
  type_draft(tab, "Red-black", "")
  (cancel, answer) =
    (tab.bounding_box("Cancel"), tab.bounding_box(css("#red_black .choice:last-child")))
  expect cancel.overlaps(answer)
  tab.point_at("Cancel", max(answer.x - cancel.x, 0.0) + 10.0, max(answer.y - cancel.y, 0.0) + 3.0)
  click_twice(tab)
  expect card(tab, "red_black")[0] == "Which node will rise?"

  tab.pointer_down()
  tab.pointer_up()
  expect card(tab, "red_black")[1] == "Colors aren't enough: 15 rises."
}
