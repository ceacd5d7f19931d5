import ../lesson/script { Script }
import ../rules/pair { Species }

fn first_repair(species: Species, done: Str) -> Repair {
  session = Script { done }.session() else panic("a good script")
  session.lane(species, session.rounds.size - 1).trace.repairs[0]
}

test "a rotation moves three subtrees, and only the inner one changes its parent" {
  marks = Marks.for_repair(first_repair(:avl, "50_30_70_20_40_10"))
  expect marks.cast == [50, 30, 20] and marks.riser == 30
  expect marks.bundles == [
    Bundle { keys: [10, 20], changes_parent: false },
    Bundle { keys: [40], changes_parent: true },
    Bundle { keys: [70], changes_parent: false },
  ]
}

test "a question marks only the trouble" {
  expect Marks.for_question(first_repair(:avl, "1_2_3")) == Marks { unbalanced: 1 }
  expect Marks.for_question(first_repair(:red_black, "2_1_3_4_-1"))
    == Marks { shortage: Shortage { parent: 2, side: :left, child: none } }
}
