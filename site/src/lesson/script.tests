import random
import ../rules/pair { Verb }
import ../rules/sketch { all_trees }
import ../rules/trace { Trace }
import ../rules/tree { Color }

test "a script reads back from its session" {
  script = each(
    Script { done: "" },
    Script { done: "0_999_-0", next: "5_-999" },
    Script { tree: "avl_50_30_70_20", done: "" },
    Script { tree: "red-black_20_10_40r_30_50", done: "-10", next: "5" },
    Script { done: "2_1_3_-2", next: "-1", replace: "smaller" },
    Script { done: "2_1_3_-2smaller", next: "-1" },
    Script {
      tree: "red-black_20_10_40r_30_50",
      done: "",
      next: "-20larger_-40",
      replace: "smaller",
    },
  )
  chosen = script.neighbor() else panic("a good script")
  expect script.session().map(restored => Script.of(restored, chosen)) == script
}

test "a script with a bad word or too many keys is refused" {
  expect Script { done: each("x", "1__2", "1000", "--1") }.session() is none

  full = List.filled_by(31, key => "{key}").join("_")
  expect Script { done: full, next: "-3_40" }.is_valid()
  expect not Script { done: full, next: "40_-3" }.is_valid()
}

test "every tree of up to 8 keys that can be given comes back from its script" {
  (species, colors): (Species, List<Color>) = each((:avl, [:black]), (:red_black, [:red, :black]))
  for tree in all_trees(0, each(1..=8), colors) {
    given = Given.of(species, tree) catch _ { continue }
    expect Script.of(Session(given: given), :larger).session()?.given == given
  }
}

test "a script is refused if the form would refuse its tree, or it doesn't say which kind it is" {
  tree = each(
    "",
    "avl",
    "avl_",
    "2_1_3",
    "splay_2_1_3",
    "avl_1_2_3",
    "avl_2_1r_3",
    "avl_2_2",
    "avl_1-7",
    "avl_1000",
    "red-black_2r",
    "red-black_2_1",
    "red-black_3_2r_1r",
  )
  expect Script { tree, done: "" }.session() is none
}

test "a given tree's keys count toward a script's limit" {
  rows = [16, 8, 4, 2, 1].flat_map(step => List.filled_by(16 / step, i => "{step + 2 * step * i}"))
  tree = "avl_{rows.join("_")}"
  expect Script { tree, done: "5_-3", next: "40" }.is_valid()
  expect not Script { tree, done: "40_-3" }.is_valid()
  expect not Script { tree, done: "", next: "40" }.is_valid()
  expect not Script { tree: "{tree}_32", done: "-3" }.is_valid()
}

test "the key that doesn't fit is named, unless something earlier is wrong" {
  full = List.filled_by(31, key => "{key}").join("_")
  (done, next, part, why): (Text, Str, Part, Str) = each(
    ("{full}_5_40_41", "x", :done, "There's no room for 40,"),
    ("{full}_40_x", "", :done, "There's no room for 40,"),
    ("{full}_x_40", "", :done, "“x” isn't an operation."),
    ("{full}", "-3_40_-99_41_-4larger", :next, "There's no room for 41,"),
  )
  damage = Script { done, next, replace: "left" }.damage() else panic("a damaged script")
  expect damage.part == part and damage.why.starts_with(why)
}

test "a script is refused if it names a neighbor wrongly, or for what hasn't begun" {
  script = each(
    Script { done: "", replace: each("", "left", "Smaller", "smaller ") },
    Script { done: each("1smaller", "-smaller", "-1s", "-1largersmaller", "-1000larger") },
    Script { done: "2_1_3", next: each("4_-2smaller", "-2larger_-1larger") },
  )
  expect script.session() is none
}

test "a removal only names its neighbor where that mattered, and isn't the one that's chosen" {
  session = Script { done: "2_1_3_-2_-3_-9_4", next: "-4" }.session() else panic("a good script")
  expect Script.of(session, :larger).done == "2_1_3_-2_-3_-9_4"
  expect Script.of(session, :smaller)
    == Script { done: "2_1_3_-2larger_-3_-9_4", next: "-4", replace: "smaller" }
}

fn repairs_of(session: Session) -> List<Trace> {
  session.rounds.flat_map(round => [round.lanes.avl.trace, round.lanes.red_black.trace])
}

test "whenever the choice is changed, a script brings back every round, and leads to the same end" {
  var rng = random.new(u64(each(0..10))), played = Session()
  for _ in 0..80 {
    (key, chosen) = (rng.below(12), Neighbor.all[rng.below(2)])
    verb = if played.final_pair(chosen).keys().has(key) { Verb.remove } else { :add }
    played.enqueue([Operation { verb, key }])
    if rng.below(2) == 0 { played.skip_to_end(chosen) } else { _ = played.start_next(chosen) }

    for now in Neighbor.all {
      var ahead = copy played
      var restored = Script.of(played, now).session() else panic("the page's own script is good")
      ahead.skip_to_end(now)
      restored.skip_to_end(now)
      expect repairs_of(restored) == repairs_of(ahead)
    }
  }
}
