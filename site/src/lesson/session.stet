// The operations that have been done, the one that's under way, and those that are waiting.
import ../rules/given { Given }
import ../rules/pair { Both, Operation, Pair, Species, is_sound, unrepaired }
import ../rules/trace { Repair }
import ../rules/tree { Neighbor, Tree, keys_of }
import ./round { Answer, Lane, Round, answered_tree }

pub type Session {
  // What the first round starts from, if that isn't two empty trees.
  pub readonly given: Given?,
  // The trees as they'll be once the latest round is finished.
  pair: Pair,
  pub readonly rounds: List<Round>,
  pub readonly queue: List<Operation>,
}
  // No operation starts until both trees have shown every repair of the one before.
  claim every i in 1..@rounds.size { @rounds[i - 1].is_finished() }
  // The latest round's repairs lead to those very trees.
  claim if @rounds.last() is some(latest) {
    every species: Species {
      latest.lanes.get(species).trace.tree() == @pair.trees.get(species)
    }
  } else {
    every species: Species { @pair.trees.get(species) == first_tree(@given, species) }
  }
  // Each round starts from the trees that the one before it left.
  claim every i, round in @rounds {
    every species: Species {
      round.lanes.get(species).start
        == if i == 0 {
          first_tree(@given, species)
        } else {
          @rounds[i - 1].lanes.get(species).trace.tree()
        }
    }
  }
  // A round's key goes in or comes out with no rotation, so every rotation is one of its repairs.
  claim every round in @rounds {
    every species: Species {
      round.lanes.get(species).trace.edited
        == unrepaired(round.lanes.get(species).start, round.operation, round.neighbor, species)
    }
  }
  // Every round leaves the same keys in both trees, in order and in balance.
  claim every round in @rounds {
    is_sound(round.lanes.avl.trace.tree(), round.lanes.red_black.trace.tree())
  }
  // No repair is answered twice.
  claim every round in @rounds {
    every species: Species {
      round.lanes.get(species).answers.size <= round.lanes.get(species).trace.repairs.size
    }
  }

pub fn first_tree(given: Given?, species: Species) -> Tree {
  if given is some(start) { start.pair.trees.get(species) } else { :empty }
}

pub fn Session.new(given: Given? = none) -> Session {
  claim result.given == given and result.rounds.is_empty() and result.queue.is_empty()

  Session { given, pair: given?.pair else Pair(), rounds: [], queue: [] }
}

// Whether there's neither a given tree nor any history.
pub fn Session.is_blank(self) -> Bool { @given is none and @rounds.is_empty() }

pub fn Session.is_asking(self) -> Bool {
  claim result == (@question(:avl) is not none or @question(:red_black) is not none)

  @rounds.last() is some(round) and not round.is_finished()
}

pub fn Session.is_done(self) -> Bool { not @is_asking() and @queue.is_empty() }

// How many operations are waiting, or have a question open.
pub fn Session.unfinished(self) -> Int {
  @queue.size + if @is_asking() { 1 } else { 0 }
}

pub fn Session.lane(self, species: Species, round: Int) -> read Lane {
  @rounds[round].lanes.get(species)
}

pub fn Session.question(self, species: Species) -> Repair? {
  (try @rounds.last()).lanes.get(species).question()
}

// The tree as it stands, which is only out of balance while a question is open.
pub fn Session.tree(self, species: Species) -> Tree {
  claim if not @is_asking() { result == @pair.trees.get(species) }
  claim if @rounds.last() is some(round) { result == answered_tree(round.lanes.get(species)) }

  if @question(species) is some(repair) { repair.before } else { @pair.trees.get(species) }
}

// The trees as they'll be when the queue has run out.
pub fn Session.final_pair(self, neighbor: Neighbor) -> Pair {
  claim every key: Int {
    keys_of(result.trees.avl).has(key) == ends_up_in(key, keys_of(@pair.trees.avl), @queue)
  }

  claim terminates
  claim never panics except ["deep recursion", Tree.height]

  var ahead = copy @pair
  for operation in @queue { _ = ahead.apply(operation, neighbor) }
  ahead
}

// The last operation that names a key decides whether it's there.
spec fn ends_up_in(key: Int, held: [Int], operations: [Operation]) -> Bool {
  last = operations.last() else return held.has(key)
  if last.key == key { return last.verb == :add }
  ends_up_in(key, held, operations[..operations.size - 1])
}

pub fn Session.rotations_shown(self, species: Species) -> Int {
  @rounds.sum(round => round.lanes.get(species).shown_repairs().count(it => it.riser() is not none))
}

pub fn Session.enqueue(edit self, operations: [Operation]) {
  // Nothing jumps the queue or is dropped from it, and no question is disturbed.
  claim @queue == old @queue + operations and @rounds == old @rounds
  claim @given == old @given

  @queue.extend(operations)
}

// Returns false if a question is still open, or there's nothing to start.
pub fn Session.start_next(edit self, neighbor: Neighbor) -> Bool {
  claim result == (not old @is_asking() and not old @queue.is_empty())
  claim if not result { identical(self, old self) }

  // The oldest operation that's waiting starts, with all of its questions still to be answered.
  claim if result {
    @rounds.last() is some(round)
      and @rounds == old @rounds + [round]
      and [round.operation] + @queue == old @queue
      and round.neighbor == neighbor
      and round.lanes.avl.answers.is_empty()
      and round.lanes.red_black.answers.is_empty()
  }

  claim @given == old @given
  claim terminates
  claim never panics except ["deep recursion", Tree.height]

  if @is_asking() or @queue.is_empty() { return false }

  operation = @queue.remove(0)
  start = copy @pair.trees
  traces = @pair.apply(operation, neighbor)
  avl = Lane { start: start.avl, trace: traces.avl }
  red_black = Lane { start: start.red_black, trace: traces.red_black }
  @rounds.push(Round { operation, neighbor, lanes: Both { avl, red_black } })
  true
}

// Where a repair is to be found, among those of one tree.
pub data RepairId { round: Int, index: Int }

// Returns the repair that was answered, or none if this tree had no question.
pub fn Session.answer(edit self, species: Species, answer: Answer) -> RepairId? {
  claim (result is none) == (old @question(species) is none)
  claim if result is none { identical(self, old self) }

  // An answer settles the one question that was open, and no other in either tree.
  claim if result is some(id) {
    id.round == @rounds.size - 1
      and id.index == (old @rounds)[id.round].lanes.get(species).answers.size
      and @rounds[..id.round] == (old @rounds)[..id.round]
      and has_one_more_answer((old @rounds)[id.round], species, answer, @rounds[id.round])
  }

  claim @queue == old @queue and @rounds.size == old @rounds.size
  claim @given == old @given
  claim terminates
  claim never panics

  if @question(species) is none { return none }

  round = @rounds.size - 1
  edit answers = @rounds[round].lanes.get(species).answers
  answers.push(answer)
  RepairId { round, index: answers.size - 1 }
}

spec fn has_one_more_answer(
  before: Round,
  answered: Species,
  answer: Answer,
  after: Round,
) -> Bool {
  after.operation == before.operation
    and after.neighbor == before.neighbor
    and every species: Species {
      after.lanes.get(species).trace == before.lanes.get(species).trace
        and after.lanes.get(species).answers
          == before.lanes.get(species).answers + if species == answered { [answer] } else { [] }
    }
}

// Finishes everything, without any predictions.
pub fn Session.skip_to_end(edit self, neighbor: Neighbor) {
  claim @is_done()
  claim @rounds.map(round => round.operation)
    == (old @rounds).map(round => round.operation) + old @queue

  // Those that had begun keep their neighbor, and those that were waiting get this one.
  claim @rounds.size >= (old @rounds).size and every i, round in @rounds {
    round.neighbor == ((old @rounds).get(i)?.neighbor else neighbor)
  }

  claim @given == old @given
  claim terminates
  claim never panics except ["deep recursion", Tree.height]

  loop {
    invariant @rounds.map(round => round.operation) + @queue
      == (old @rounds).map(round => round.operation) + old @queue
    decreases @queue.size

    @skip_questions(:avl)
    @skip_questions(:red_black)
    if not @start_next(neighbor) { return }
  }
}

fn Session.skip_questions(edit self, species: Species) {
  claim @unanswered(species) == 0
  claim every other: Species { @unanswered(other) <= old @unanswered(other) }
  claim @queue == old @queue
    and @rounds.map(round => round.operation) == (old @rounds).map(round => round.operation)
  claim @given == old @given

  while @answer(species, :watch) is not none {
    decreases @unanswered(species)
  }
}

spec fn Session.unanswered(self, species: Species) -> Int {
  round = @rounds.last() else return 0
  round.lanes.get(species).trace.repairs.size - round.lanes.get(species).answers.size
}
