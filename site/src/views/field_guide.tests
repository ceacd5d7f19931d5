import test_tabs { BrowserTab, css, open_blank_tab, wait }
import ../reading {
  card, choose, enter, in_address, is_inside, load, open_at, open_with, settle, shape,
  watch_repairs, window,
}

with test_tabs

test "Practice leads to the case on its card" {
  set_time_limit(120s)
  topic = Topic.all[each(0..13)]
  tab = load(each("/?done=", "/"))
  tab.click("Practice {topic.title}")
  settle()
  seen = watch_repairs(tab, if topic.group == :avl { "avl" } else { "red_black" })
  expect seen.any(repair => repair.lower_ascii().contains("{topic.title.lower_ascii()} case. "))
}

test "Practice keeps the learner's trees when they can show the case" {
  tab = open_with("7 9")
  tab.click("Practice Right-Left")
  settle()
  expect tab.texts(css("#avl .key")) == ["7", "8", "9"]
}

test "predictions are counted once each, by case, and last until they're reset" {
  tab = open_with("30 10")
  enter(tab, "Add", "20")
  settle()
  for button in ["20", "Replay backward", "Forward", "Next repair", "30"] {
    choose(tab, "avl", button)
  }

  for button in ["Just show me", "Next repair", "20"] { choose(tab, "red_black", button) }
  tab.reload()
  expect tab.texts(css(".score")) == ["2 of 3 right · 2 of 13 cases"]
  expect tab.texts(css(".solved h4")) == ["Left-Right", "Line"]
  expect tab.texts(css("#topic-left_left .tally, #topic-triangle .tally"))
    == ["0 of 1 right", "Not tried"]

  tab.click("Reset scores")
  tab.click("Reset")
  expect tab.texts(css(".score")) == ["13 cases to learn"]
}

test "two tabs add to the same scores" {
  tabs = [load("/?done=1_2&next=3"), load("/?done=1_2&next=3")]
  settle()
  for tab in tabs { tab.click(css("#avl button", text: "2")) }
  settle()
  for tab in tabs {
    expect tab.texts(css(".score")) == ["2 of 2 right · 1 of 13 cases"]
  }
}

test "when Practice replaces the learner's trees, they can see how to get them back" {
  tab = open_with("1 2")
  tab.resize(390, 700)
  tab.click("Practice Red sibling")
  settle()
  note = tab.bounding_box(
    css(":not(:has(*))", text: "That case needed other trees. Undo brings yours back.")
  )
  expect 0.0 <= note.y <= 700.0 - note.height
  tab.click("Undo")
  expect tab.texts(css("#avl .key")) == ["1", "2"]
}

// Opens a Right-Right question, at which 4 rises.
fn open_with_scores(saved: Str) -> BrowserTab {
  open_blank_tab().store(:local, "scores", saved)
  open_at("/?done=2_1_3_4&next=5")
}

fn right_right_score(right: Int, wrong: Int) -> Text {
  `{"tallies":{"right_right":{` + "\"right\":{right},\"wrong\":{wrong}" + `}}}`
}

test "an answer is marked and its repair played, though its count can go no higher" {
  (right, wrong, answer, verdict) =
    each((4294967295, 0, "4", "Yes, 4 rises."), (0, 4294967295, "3", "Not 3: 4 rises."))
  tab = open_with_scores(right_right_score(right, wrong))
  choose(tab, "avl", answer)
  expect card(tab, "avl") == ["Right-Right case", verdict]
  expect shape(tab, "avl") == "(1 2 (3 4 5))"
  expect tab.texts(css("#topic-right_right .tally")) == ["{right} of 4294967295 right"]
}

test "whatever is saved, an answer is marked and its repair played" {
  set_time_limit(120s)
  count = each("4294967294", "4294967295", "4294967296", "1e400", "-1", "0.5", "null", "}")
  tallies = Topic.all.map(topic => "\"{topic.name}\":\{\"right\":{count},\"wrong\":{count}" + "}")
  tab = open_with_scores(`{"tallies":{` + tallies.join(",") + `}}`)
  choose(tab, "avl", "4")
  choose(tab, "red_black", "3")
  expect tab.texts(css(".verdict")) == ["Yes, 4 rises.", "Not 3: 4 rises."]
  expect shape(tab, "avl") == "(1 2 (3 4 5))" and shape(tab, "red_black") == "(1 2 (3* 4 5*))"
}

fn notes(tab: BrowserTab) -> List<Text> { tab.texts(css(".toast")).map(it => it.replace(" ×", "")) }

test "Practice says how many operations it skipped, and Undo brings them back" {
  tab = open_at("/?done=1_2&next=3_4_5")
  tab.resize(390, 800)
  tab.click("Practice Right-Right")
  settle()
  expect notes(tab) == ["3 operations were skipped. Undo brings them back."]
  expect is_inside(tab.bounding_box(css(".toast")), window(390, 800))

  tab.click("Undo")
  settle()
  expect tab.texts(css(".now, .waiting")) == ["Add 3", "then add 4, add 5"]
  expect tab.texts(css(".panel h3")) == ["Which node will rise?", "Which node will rise?"]
  expect tab.texts(css(".score")) == ["13 cases to learn"]

  tab.click("Practice Red sibling")
  expect notes(tab) == ["That case needed other trees. Undo brings yours back."]
}

test "with nothing unfinished, Practice has no note" {
  tab = open_at("/?done=1_2")
  tab.click("Practice Right-Right")
  expect notes(tab) == []
}

test "a control that isn't for skipping either keeps what's unfinished, or says what became of it" {
  // A link's first operation waits for 300 ms, and then its search begins.
  (link, waited, answered, count): (Str, Duration, List<Str>, Int) = each(
    ("/?done=1_2&next=3", 0ms, [], 1),
    ("/?done=1_2&next=3_4_-9_5", 400ms, [], 4),
    ("/?done=1_2&next=3_4_5", 4s, ["avl"], 3),
    ("/?done=1_2&next=3_4_5", 4s, ["avl", "red_black"], 2),
    ("/?done=1_2&next=3", 4s, ["avl", "red_black"], 0),
    ("/?done=1_2&next=-2", 400ms, [], 0),
  )
  others: List<Text> = ["Add", "Remove", "Surprise me", "Replay Red root of Add 1"]
  control = each(others + Topic.all.map(topic => "Practice {topic.title}"))

  tab = load(link)
  wait(waited)
  for tree in answered { choose(tab, tree, "Just show me") }
  (before, done, unfinished) = (tab.address(), in_address(tab, "done"), in_address(tab, "next"))
  expect unfinished.size == count
  enter(tab, control, "1 50")

  (done_now, next_now) = (in_address(tab, "done"), in_address(tab, "next"))
  is_same_history = done_now[..min(done.size, done_now.size)] == done
  if done_now == done or (is_same_history and count == 0) {
    expect next_now[..count] == unfinished and notes(tab) == []
    return
  }

  note = if not is_same_history {
    "That case needed other trees. Undo brings yours back."
  } else if count == 1 {
    "1 operation was skipped. Undo brings it back."
  } else {
    "{count} operations were skipped. Undo brings them back."
  }

  expect notes(tab) == [note]
  tab.click("Undo")
  expect tab.address() == before
}
