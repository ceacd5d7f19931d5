import random
import ../rules/sketch { all_trees, keys_up_to, toggling }
import ../rules/trace { Trace }
import ../rules/tree { Color }
import ./link { Link }

fn read_back(query: Str) -> Script {
  destination = Link.of(url.parse_query(query)).destination()
  expect destination.notice == ""
  destination.script
}

test "a script reads back from its session" {
  query = each(
    "done=&next=",
    "done=0_999_-0&next=5_-999",
    "tree=avl_50_30_70_20&done=&next=",
    "tree=red-black_20_10_40r_30_50&done=-10&next=5",
    "done=2_1_3_-2&next=-1&replace=smaller",
    "done=2_1_3_-2smaller&next=-1",
    "tree=red-black_20_10_40r_30_50&done=&next=-20larger_-40&replace=smaller",
  )
  script = read_back(query)
  expect Script.of(script.session(), script.neighbor).query() == query
}

test "a script with a bad word or too many keys is refused" {
  expect Script.read(done: each("x", "1__2", "1000", "--1")) fails Damage { part: :done, .. }

  full = keys_up_to(31, separator: "_")
  expect Script.read(done: full, next: "-3_40") succeeds
  expect Script.read(done: full, next: "40_-3") fails Damage { part: :next, .. }
}

test "every tree of up to 8 keys that can be given comes back from its script" {
  (species, colors): (Species, List<Color>) = each((:avl, [:black]), (:red_black, [:red, :black]))
  for tree in all_trees(0, each(1..=8), colors) {
    given = Given.of(species, tree) catch _ { continue }
    expect read_back(Script.of(Session(given: given), :larger).query()).session().given == given
  }
}

test "a script is refused if the form would refuse its tree, or it doesn't say which kind it is" {
  tree = each(
    "",
    "avl",
    "avl_",
    "2_1_3",
    "splay_2_1_3",
    "avl_1_2_3",
    "avl_2_1r_3",
    "avl_2_2",
    "avl_1-7",
    "avl_1000",
    "red-black_2r",
    "red-black_2_1",
    "red-black_3_2r_1r",
  )
  expect Script.read(tree: tree) fails Damage { part: :tree, .. }
}

test "a given tree's keys count toward a script's limit" {
  rows = [16, 8, 4, 2, 1].flat_map(step => List.filled_by(16 / step, i => "{step + 2 * step * i}"))
  tree = "avl_{rows.join("_")}"
  expect Script.read(tree: tree, done: "5_-3", next: "40") succeeds
  expect Script.read(tree: tree, done: "40_-3") fails Damage { part: :done, .. }
  expect Script.read(tree: tree, next: "40") fails Damage { part: :next, .. }
  expect Script.read(tree: "{tree}_32", done: "-3") fails Damage { part: :tree, .. }
}

test "the key that doesn't fit is named, unless something earlier is wrong" {
  full = keys_up_to(31, separator: "_")
  (done, next, part, why): (Text, Str, Part, Str) = each(
    ("{full}_5_40_41", "x", :done, "There's no room for 40,"),
    ("{full}_40_x", "", :done, "There's no room for 40,"),
    ("{full}_x_40", "", :done, "“x” isn't an operation."),
    ("{full}", "-3_40_-99_41_-4larger", :next, "There's no room for 41,"),
  )
  _ = Script.read(done: done, next: next, replace: "left") catch damage {
    expect damage.part == part and damage.why.starts_with(why)
    return
  }

  panic("the script should have been refused")
}

test "a script is refused if it names a neighbor wrongly, or for what hasn't begun" {
  for word in ["", "left", "Smaller", "smaller "] {
    expect Script.read(replace: word) fails Damage { part: :replace, .. }
  }

  for done in ["1smaller", "-smaller", "-1s", "-1largersmaller", "-1000larger"] {
    expect Script.read(done: done) fails Damage { part: :done, .. }
  }

  for next in ["4_-2smaller", "-2larger_-1larger"] {
    expect Script.read(done: "2_1_3", next: next) fails Damage { part: :next, .. }
  }
}

test "a removal only names its neighbor where that mattered, and isn't the one that's chosen" {
  session = Script.read(done: "2_1_3_-2_-3_-9_4", next: "-4").session()
  expect Script.of(session, :larger).query() == "done=2_1_3_-2_-3_-9_4&next=-4"
  expect Script.of(session, :smaller).query()
    == "done=2_1_3_-2larger_-3_-9_4&next=-4&replace=smaller"
}

fn repairs_of(session: Session) -> List<Trace> {
  session.rounds.flat_map(round => [round.lanes.avl.trace, round.lanes.red_black.trace])
}

test "whenever the choice is changed, a script brings back every round, and leads to the same end" {
  var rng = random.new(u64(each(0..10))), played = Session()
  for _ in 0..80 {
    (key, chosen) = (rng.below(12), Neighbor.all[rng.below(2)])
    played.enqueue([toggling(key, played.final_pair(chosen).keys())])
    if rng.below(2) == 0 { played.skip_to_end(chosen) } else { _ = played.start_next(chosen) }

    for now in Neighbor.all {
      var ahead = copy played
      var restored = read_back(Script.of(played, now).query()).session()
      ahead.skip_to_end(now)
      restored.skip_to_end(now)
      expect repairs_of(restored) == repairs_of(ahead)
    }
  }
}
