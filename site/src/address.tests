import random
import test_tabs { css, wait }
import ./reading {
  both_shapes, card, choose, enter, example_address, finished_example_address, load, open_at,
  open_with, replace_by, settle, shape, start_from,
}

with test_tabs

test "the first screen has a question for each tree, with different answers" {
  tab = open_at("/")
  choose(tab, "avl", "Just show me")
  choose(tab, "red_black", "Just show me")
  expect card(tab, "avl") == ["Left-Left case", "Here, 30 rises."]
  expect card(tab, "red_black") == ["Right-Right line case", "Here, 15 rises."]
}

test "a reload keeps the trees, the open question and the queue" {
  tab = open_with("1 2")
  enter(tab, "Add", "3 4")
  settle()
  expect tab.address() == "/?done=1_2&next=3_4"
  tab.reload()
  settle()
  expect shape(tab, "avl") == "(. 1 (. 2 3))"
  expect tab.texts(css(".now, .waiting")) == ["Add 3", "then add 4"]
}

test "a link needs no finished operations" {
  tab = open_at("/?next=1_2")
  expect tab.texts(css(".now, .waiting")) == ["Add 1", "then add 2"]
}

test "a damaged link is explained" {
  tab = open_at("/?done=1_two")
  expect tab.has_text(css(".notice"), "That link couldn't be read, so here is the usual example.")
  expect tab.texts(css(".now")) == ["Add 20"]
}

test "a link's operations are either followed or reported, whichever parts it has" {
  done: Text? = each(none, some(""), some("1"), some("x"))
  next: Text? = each(none, some(""), some("2"), some("x"))
  parts = [done.map(it => "done={it}"), next.map(it => "next={it}")].filter_map(it => it)
  tab = open_at("/?{parts.join("&")}")

  named = [done, next].filter_map(it => it).filter(it => not it.is_empty())
  expect tab.has_text(css(".notice"), "couldn't be read") == named.has("x")
  if not parts.is_empty() and not named.has("x") { expect tab.texts(css("#avl .key")) == named }
}

test "a reload keeps the trees after a trip to the field guide and back" {
  tab = open_with("1 2")
  tab.click("13 cases to learn")
  enter(tab, "Add", "3")
  tab.click("Skip to the end")
  tab.back()
  tab.reload()
  expect shape(tab, "avl") == "(1 2 3)"
}

test "a link can give a tree, with or without operations" {
  tab = load("/?tree=red-black_20_40R_50_30_10")
  expect both_shapes(tab) == ("(10 20 (30 40 50))", "(10 20 (30 40* 50))")
  expect tab.address() == "/?tree=red-black_20_10_40r_30_50&done=&next="

  tab.visit("/?tree=avl_50_30_70_20&done=40&next=10_-70")
  settle()
  expect shape(tab, "avl") == "(((10 20 .) 30 40) 50 70)"
  expect tab.texts(css(".now, .waiting")) == ["Add 10", "then remove 70"]
}

test "a link whose tree the form would refuse is damaged" {
  typed = "/?tree={each("", "avl_", "avl_1_2_3", "avl_2_1r_3", "red-black_2_1")}&done=5"
  tab = open_at(typed)
  expect tab.has_text(css(".notice"), "That link couldn't be read, so here is the usual example.")
  expect tab.address() == typed
  tab.click("Skip to the end")
  expect tab.address() == finished_example_address
}

test "a link does its removals by the neighbor that it names" {
  link = "/?done=1_2_3_4_5_6_7_-4"
  tab = load("{link}&replace=smaller")
  expect both_shapes(tab) == ("((1 2 .) 3 (5 6 7))", "(1 2 ((. 3 5*) 6* 7))")
  expect tab.address() == "{link}&next=&replace=smaller"

  tab.visit(each("{link}&replace=larger", link))
  expect both_shapes(tab) == ("((1 2 3) 5 (. 6 7))", "(1 2 (3 5* (. 6 7*)))")
  expect tab.address() == "{link}&next="
}

test "a link that only names a neighbor opens the example, and a damaged one's is ignored" {
  (query, is_damaged, kept) = each(
    ("replace=smaller", false, "&replace=smaller"),
    ("replace=larger", false, ""),
    ("replace=", true, ""),
    ("done=1_2_3_4_5_6_7_-4&replace=left", true, ""),
    ("done=x&replace=smaller", true, ""),
  )
  tab = load("/?{query}")
  expect tab.has_text(css(".notice"), "couldn't be read") == is_damaged
  expect tab.address() == if is_damaged { "/?{query}" } else { example_address + kept }
  tab.click("Skip to the end")
  expect tab.address() == finished_example_address + kept
}

test "a removal that had begun by the other neighbor is played again from its search" {
  link = "/?tree=red-black_20_10_40r_30_50&done=&next=-20larger_-40&replace=smaller"
  tab = load(link)
  expect card(tab, "red_black") == ["Searching for 20…"]
  settle()
  expect both_shapes(tab) == ("(10 30 (. 40 50))", "(10 30 (. 40* 50))") and tab.address() == link
}

test "a reload keeps what each removal did, though the choice has changed since it began" {
  (first, second, asked) = each(
    ("Next larger", "Next smaller", "(10 30 (. 40* 50))"),
    ("Next smaller", "Next larger", "(. 10 (30 40* 50))"),
  )
  tab = load("/?tree=red-black_20_10_40r_30_50")
  replace_by(tab, first)
  enter(tab, "Remove", "20 40")
  replace_by(tab, second)
  tab.reload()
  settle()
  expect shape(tab, "red_black") == asked

  tab.click("Skip to the end")
  finished = both_shapes(tab)
  for choice in [first, second] {
    replace_by(tab, choice)
    tab.reload()
    expect both_shapes(tab) == finished and "Next {tab.value("Replace by")}" == choice
  }
}

type Step = start | surprise | skip | practice | clear | undo | back_or_forward | reload

test "however the learner got here, the address opens the trees on screen" {
  set_time_limit(480s)
  (tab, friend) = (open_with("1 2"), load("/", browser: "friend"))
  tab.click("13 cases to learn")

  var rng = random.new(1), is_at_guide = true
  for turn in 0..57 {
    if turn % 3 == 0 {
      replace_by(tab, if turn % 2 == 0 { "Next smaller" } else { "Next larger" })
    }

    match Step.all[rng.below(Step.all.size)] {
      :start => start_from(tab, "Red-black", "20 10 40r 30 {50 + rng.below(9)}")
      :surprise => tab.click("Surprise me")
      :skip => if tab.is_visible("Skip to the end") { tab.click("Skip to the end") }
      :practice => tab.click("Practice Line")
      :clear => if tab.is_enabled("Clear") { tab.click("Clear") }
      :undo => if tab.is_enabled("Undo") { tab.click("Undo") }
      :reload => tab.reload()
      :back_or_forward => {
        if is_at_guide { tab.back() } else { tab.forward() }
        is_at_guide = not is_at_guide
      }
    }

    friend.visit(tab.address())
    wait(1m)
    expect both_shapes(friend) == both_shapes(tab)
    expect friend.value("Replace by") == tab.value("Replace by")
    expect friend.texts(css(".notice")).join("") == ""
  }
}
