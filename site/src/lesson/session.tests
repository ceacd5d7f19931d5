import ../rules/sketch { sketch }
import ../rules/tree { leaf }
import ./round { mark }

fn adding(keys: [Int]) -> Session {
  var session = Session()
  session.enqueue(keys.map(key => Operation { verb: :add, key }))
  session
}

test "the next key waits until both trees have been answered" {
  var session = adding([1, 2])
  session.skip_to_end(:larger)
  session.enqueue([Operation { verb: :add, key: 3 }, Operation { verb: :remove, key: 1 }])
  expect session.start_next(:larger)
  expect session.final_pair(:larger).keys() == [2, 3]
  expect sketch(session.tree(:avl)) == "(. 1 (. 2 3))"

  expect session.answer(:avl, :rises(2)) == RepairId { round: 2, index: 0 }
  expect session.answer(:avl, :rises(2)) is none
  expect sketch(session.tree(:avl)) == "(1 2 3)"
  expect sketch(session.tree(:red_black)) == "(. 1 (. 2* 3*))"
  expect (session.rotations_shown(:avl), session.rotations_shown(:red_black)) == (1, 0)
  expect not session.start_next(:larger)

  expect session.answer(:red_black, :watch) is not none
  expect session.start_next(:larger)
}

test "a repair that only paints is predicted by saying that nothing rises" {
  var session = adding([1])
  expect session.start_next(:larger)
  repair = session.question(:red_black) else panic("a new root is red")
  expect mark(:nothing_rises, repair) == :right
  expect mark(:rises(1), repair) == :wrong
  expect mark(:watch, repair) == :watched
}

test "a session starts from a given tree with nothing to ask, and its first round starts there" {
  tree: Tree = :node(leaf(1, :black), 2, :black, leaf(3, :black))
  var session = Session(given: Given.of(:red_black, tree))
  expect session.is_done() and not session.is_blank() and Session().is_blank()
  expect session.tree(:red_black) == tree and session.final_pair(:larger).keys() == [1, 2, 3]

  // If 1 had been added it would be red, and could go with no repair.
  session.enqueue([Operation { verb: :remove, key: 1 }])
  expect session.start_next(:larger)
  expect session.question(:red_black)?.case == :black_nephews(:left)
  session.skip_to_end(:larger)
  expect sketch(session.tree(:red_black)) == "(. 2 3*)"
}

test "a removal goes by the neighbor that it began with, and not the one that it's finished with" {
  var session = adding([1, 2, 3, 4, 5, 6, 7])
  session.skip_to_end(:larger)
  session.enqueue([Operation { verb: :remove, key: 2 }, Operation { verb: :remove, key: 6 }])
  expect session.start_next(:larger) and session.is_asking()
  ahead = session.final_pair(:smaller)

  session.skip_to_end(:smaller)
  expect session.rounds[7..].map(round => sketch(round.lanes.avl.trace.tree()))
    == ["((1 3 .) 4 (5 6 7))", "((1 3 .) 4 (. 5 7))"]
  expect ahead.trees == session.final_pair(:larger).trees
}
