// The address that the page writes, which brings the same trees back after a reload or for a
// friend.
import random
import test_tabs { css, wait }
import ./reading {
  both_shapes, enter, load, notice, open_with, replace_by, settle, shape, start_from,
}

with test_tabs

test "a reload keeps the trees, the open question and the queue" {
  tab = open_with("1 2")
  enter(tab, "Add", "3 4")
  settle()
  expect tab.address() == "/?done=1_2&next=3_4"
  tab.reload()
  settle()
  expect shape(tab, "avl") == "(. 1 (. 2 3))"
  expect tab.texts(css(".now, .waiting")) == ["Add 3", "then add 4"]
}

test "a reload keeps the trees after a trip to the field guide and back" {
  tab = open_with("1 2")
  tab.click("13 cases to learn")
  enter(tab, "Add", "3")
  tab.click("Skip to the end")
  tab.back()
  tab.reload()
  expect shape(tab, "avl") == "(1 2 3)"
}

test "a reload keeps what each removal did, though the choice has changed since it began" {
  (first, second, asked) = each(
    ("Next larger", "Next smaller", "(10 30 (. 40* 50))"),
    ("Next smaller", "Next larger", "(. 10 (30 40* 50))"),
  )
  tab = load("/?tree=red-black_20_10_40r_30_50")
  replace_by(tab, first)
  enter(tab, "Remove", "20 40")
  replace_by(tab, second)
  tab.reload()
  settle()
  expect shape(tab, "red_black") == asked

  tab.click("Skip to the end")
  finished = both_shapes(tab)
  for choice in [first, second] {
    replace_by(tab, choice)
    tab.reload()
    expect both_shapes(tab) == finished and "Next {tab.value("Replace by")}" == choice
  }
}

type Step = start | surprise | skip | practice | clear | undo | back_or_forward | reload

test "however the learner got here, the address opens the trees on screen" {
  set_time_limit(480s)
  (tab, friend) = (open_with("1 2"), load("/", browser: "friend"))
  tab.click("13 cases to learn")

  var rng = random.new(1), is_at_guide = true
  for turn in 0..57 {
    if turn % 3 == 0 {
      replace_by(tab, if turn % 2 == 0 { "Next smaller" } else { "Next larger" })
    }

    match Step.all[rng.below(Step.all.size)] {
      :start => start_from(tab, "Red-black", "20 10 40r 30 {50 + rng.below(9)}")
      :surprise => tab.click("Surprise me")
      :skip => if tab.is_visible("Skip to the end") { tab.click("Skip to the end") }
      :practice => tab.click("Practice Line")
      :clear => if tab.is_enabled("Clear") { tab.click("Clear") }
      :undo => if tab.is_enabled("Undo") { tab.click("Undo") }
      :reload => tab.reload()
      :back_or_forward => {
        if is_at_guide { tab.back() } else { tab.forward() }
        is_at_guide = not is_at_guide
      }
    }

    friend.visit(tab.address())
    wait(1m)
    expect both_shapes(friend) == both_shapes(tab)
    expect friend.value("Replace by") == tab.value("Replace by")
    expect notice(friend) == ""
  }
}
