// Practice and Surprise me, the two buttons that choose an operation for the learner.
import test_tabs { BrowserTab, css, wait }
import ./lesson/topics { Topic }
import ./reading {
  card, choose, enter, in_address, is_inside, load, open_at, open_with, settle, shape,
  watch_repairs, window,
}

with test_tabs

test "Surprise me finds a key that makes the trees rotate" {
  tab = open_with("20 40")
  tab.click("Surprise me")
  settle()
  expect tab.texts(css(".panel h3")) == ["Which node will rise?", "Which node will rise?"]
}

// The operations that a button leaves last in the address, in this many tries.
fn picks(tab: BrowserTab, button: Str, tries: Int = 20) -> List<Text> {
  var picked = Set<Text>()
  for _ in 0..tries {
    tab.click(button)
    picked.add(in_address(tab, "next").last() else panic("something was picked"))
    tab.click("Undo")
  }

  picked.keys().sorted()
}

test "Surprise me removes no key until there are 10" {
  nine = "/?done=1_2_3_4_5_6_7_8_9"
  expect picks(open_at(nine), "Surprise me") == ["55"]
  expect picks(open_at(nine + "_10"), "Surprise me", tries: 50)
    == ["-1", "-2", "-3", "-4", "-5", "-6", "-7", "55"]
}

test "Surprise me foresees a waiting removal by the neighbor that's chosen" {
  (chosen, keys): (Str, List<Text>) = each(("smaller", ["20", "35"]), ("larger", ["45", "75"]))
  tab = open_at("/?done=10_20_30_40&next=50_-20&replace=" + chosen)
  expect picks(tab, "Surprise me") == keys
}

test "Surprise me picks a removal that rotates by the neighbor that's chosen" {
  (chosen, keys): (Str, List<Text>) = each(("smaller", ["-6", "-7"]), ("larger", ["-5", "-6"]))
  tab = open_at("/?done=0_2_7_9_3_8_5_6_1_4&replace=" + chosen)
  expect picks(tab, "Surprise me") == keys
}

test "Surprise me and Practice go on from a given tree" {
  tab = load("/?tree=red-black_20_10_40r_30_50")
  tab.click(each("Surprise me", "Practice Red sibling"))
  settle()
  expect tab.texts(css(".panel h3")).has("Which node will rise?")
  expect tab.address().starts_with("/?tree=red-black_20_10_40r_30_50&done=&next=")
}

test "Practice leads to the case on its card" {
  set_time_limit(120s)
  topic = Topic.all[each(0..13)]
  tab = load(each("/?done=", "/"))
  tab.click("Practice {topic.title}")
  settle()
  seen = watch_repairs(tab, if topic.group == :avl { "avl" } else { "red_black" })
  expect seen.any(repair => repair.lower_ascii().contains("{topic.title.lower_ascii()} case. "))
}

test "Practice keeps the learner's trees when they can show the case" {
  tab = open_with("7 9")
  tab.click("Practice Right-Left")
  settle()
  expect tab.texts(css("#avl .key")) == ["7", "8", "9"]
}

test "Practice turns Just watch off, so that its question waits" {
  tab = open_with("1 2")
  tab.click("Just watch")
  tab.click("Practice Right-Right")
  wait(60s)
  expect card(tab, "avl")[0] == "Which node will rise?"
}

test "Practice looks for its case by the neighbor that's chosen" {
  (chosen, keys): (Str, List<Text>) = each(("smaller", ["-40"]), ("larger", ["-30", "-40"]))
  tab = open_at("/?tree=red-black_30_20_40_10r&replace=" + chosen)
  expect picks(tab, "Practice Far red nephew") == keys
}

test "Practice leaves the choice alone, whether it keeps the trees or replaces them" {
  tab = open_at("/?tree=red-black_20_10_40r_30_50&done=&replace=smaller")
  tab.click("Practice Red sibling")
  settle()
  expect watch_repairs(tab, "red_black")[0] == "Red sibling case. Here, 40 rises."

  tab.click("Clear")
  tab.click("Practice Far red nephew")
  settle()
  expect watch_repairs(tab, "red_black") == ["Far red nephew case. Here, 30 rises."]
  expect tab.value("Replace by") == "smaller"
}

test "when Practice replaces the learner's trees, they can see how to get them back" {
  tab = open_with("1 2")
  tab.resize(390, 700)
  tab.click("Practice Red sibling")
  settle()
  note = tab.bounding_box(
    css(":not(:has(*))", text: "That case needed other trees. Undo brings yours back.")
  )
  expect 0.0 <= note.y <= 700.0 - note.height
  tab.click("Undo")
  expect tab.texts(css("#avl .key")) == ["1", "2"]
}

test "Practice says so when it replaces a given tree, and Undo brings that back" {
  tab = load("/?tree=avl_7")
  tab.click("Practice Red sibling")
  expect tab.is_visible("That case needed other trees. Undo brings yours back.")
  expect tab.address() == "/?done=10_20_30_40_50_60&next=-10"
  tab.click("Undo")
  expect shape(tab, "avl") == "7" and tab.address() == "/?tree=avl_7&done=&next="
}

fn notes(tab: BrowserTab) -> List<Text> { tab.texts(css(".toast")).map(it => it.replace(" ×", "")) }

test "Practice says how many operations it skipped, and Undo brings them back" {
  tab = open_at("/?done=1_2&next=3_4_5")
  tab.resize(390, 800)
  tab.click("Practice Right-Right")
  settle()
  expect notes(tab) == ["3 operations were skipped. Undo brings them back."]
  expect is_inside(tab.bounding_box(css(".toast")), window(390, 800))

  tab.click("Undo")
  settle()
  expect tab.texts(css(".now, .waiting")) == ["Add 3", "then add 4, add 5"]
  expect tab.texts(css(".panel h3")) == ["Which node will rise?", "Which node will rise?"]
  expect tab.texts(css(".score")) == ["13 cases to learn"]

  tab.click("Practice Red sibling")
  expect notes(tab) == ["That case needed other trees. Undo brings yours back."]
}

test "with nothing unfinished, Practice has no note" {
  tab = open_at("/?done=1_2")
  tab.click("Practice Right-Right")
  expect notes(tab) == []
}

test "a control that isn't for skipping either keeps what's unfinished, or says what became of it" {
  // A link's first operation waits for 300 ms, and then its search begins.
  (link, waited, answered, count): (Str, Duration, List<Str>, Int) = each(
    ("/?done=1_2&next=3", 0ms, [], 1),
    ("/?done=1_2&next=3_4_-9_5", 400ms, [], 4),
    ("/?done=1_2&next=3_4_5", 4s, ["avl"], 3),
    ("/?done=1_2&next=3_4_5", 4s, ["avl", "red_black"], 2),
    ("/?done=1_2&next=3", 4s, ["avl", "red_black"], 0),
    ("/?done=1_2&next=-2", 400ms, [], 0),
  )
  others: List<Text> = ["Add", "Remove", "Surprise me", "Replay Red root of Add 1"]
  control = each(others + Topic.all.map(topic => "Practice {topic.title}"))

  tab = load(link)
  wait(waited)
  for tree in answered { choose(tab, tree, "Just show me") }
  (before, done, unfinished) = (tab.address(), in_address(tab, "done"), in_address(tab, "next"))
  expect unfinished.size == count
  enter(tab, control, "1 50")

  (done_now, next_now) = (in_address(tab, "done"), in_address(tab, "next"))
  is_same_history = done_now[..min(done.size, done_now.size)] == done
  if done_now == done or (is_same_history and count == 0) {
    expect next_now[..count] == unfinished and notes(tab) == []
    return
  }

  note = if not is_same_history {
    "That case needed other trees. Undo brings yours back."
  } else if count == 1 {
    "1 operation was skipped. Undo brings it back."
  } else {
    "{count} operations were skipped. Undo brings them back."
  }

  expect notes(tab) == [note]
  tab.click("Undo")
  expect tab.address() == before
}
