import ../lesson/script { Script }
import ../rules/pair { Species }

fn first_repair(species: Species, done: Str) -> Repair {
  session = Script.built_in(done).session()
  session.lane(species, session.rounds.size - 1).trace.repairs[0]
}

test "a rotation moves three subtrees, and only the inner one changes its parent" {
  marks = Marks.for_repair(first_repair(:avl, "50_30_70_20_40_10"))
  expect marks.cast == [50, 30, 20] and marks.riser == 30
  expect marks.bundles == [
    Bundle { keys: [10, 20], changes_parent: false },
    Bundle { keys: [40], changes_parent: true },
    Bundle { keys: [70], changes_parent: false },
  ]
}

test "a question marks only the trouble" {
  expect Marks.for_question(first_repair(:avl, "1_2_3")) == Marks { ringed: 1 }
  expect Marks.for_question(first_repair(:red_black, "2_1_3_4_-1"))
    == Marks { shortage: Shortage { parent: 2, side: :left, child: none } }
}

test "the shape that's picked out is the one that the case is named for" {
  expect cast_of(first_repair(:avl, "50_20_60_10_40_30")) == [50, 20, 40]
  expect cast_of(first_repair(:avl, "20_10_50_30_60_40")) == [20, 50, 30]
  expect cast_of(first_repair(:red_black, "30_10_20")) == [30, 10, 20]
  expect cast_of(first_repair(:red_black, "10_20_30")) == [10, 20, 30]
  expect cast_of(first_repair(:red_black, "20_10_30_25")) == [20, 10, 30, 25]
  expect cast_of(first_repair(:red_black, "30_20_40_10_-20")) == [30, 10, 40]
  expect cast_of(first_repair(:red_black, "10_20_30_40_50_60_-10")) == [20, 40, 30, 50]
}
