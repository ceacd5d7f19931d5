// Undo and Clear.
import test_tabs { css }
import ./reading { card, enter, open_at, settle }

with test_tabs

test "Undo goes back 30 steps, and no more" {
  tab = open_at("/?done=")
  for key in 1..=31 { enter(tab, "Add", "{key}") }
  for _ in 0..30 {
    expect tab.is_enabled("Undo")
    tab.click("Undo")
  }

  settle()
  expect tab.is_disabled("Undo")
  expect tab.texts(css(".now, .waiting")) == ["Add 1"]
  expect card(tab, "red_black")[0] == "Which node will rise?"
  expect tab.address() == "/?done=&next=1"
}
