// What the page says of a link that was written by hand, and can't be followed in full.
import test_tabs { BrowserTab, css }
import ./reading { open_at, rows }

with test_tabs

const example = "/?done=45_55_50_60_40_25_65_30_10_35_15&next=20"

fn notice(tab: BrowserTab) -> Text { tab.texts(css(".notice")).join("") }

test "a misspelled part is named, and isn't guessed at" {
  (name, said, chosen, left) = each(
    ("Replace", "Part of that link was ignored: “Replace”.", "larger", "30 10 40 50"),
    ("replace", "", "smaller", "40 10 50 30"),
  )
  tab = open_at("/?tree=red-black_20_10_40r_30_50&next=-20&{name}=smaller")
  expect notice(tab) == said and tab.value("Replace by") == chosen
  tab.click("Skip to the end")
  expect rows(tab, "avl") == left
}

test "a repeated part and a tracking tag are named, and the first of the repeats counts" {
  tab = open_at("/?tree=avl_20_10&next=5&next=30&utm_source=mail")
  expect tab.texts(css(".now, .waiting")) == ["Add 5"]
  expect notice(tab) == "Parts of that link were ignored: a second “next”, “utm_source”."
}

test "a link opens as if the parts that are ignored weren't there" {
  tab = open_at("/?tree=avl_20_10&amp;next=5")
  expect rows(tab, "avl") == "20 10"
  expect notice(tab) == "Part of that link was ignored: “amp;next”."

  tab.visit("/?nxt=5")
  expect tab.address() == example and notice(tab) == "Part of that link was ignored: “nxt”."
}

test "an empty part needs no notice, and nor does anything after a #" {
  ending = each("&#guide", "&&", "#guide&nxt=5", "#?next=4")
  tab = open_at("/?done=1_2&next=3{ending}")
  expect notice(tab) == "" and tab.texts(css(".now, .waiting")) == ["Add 3"]
}
