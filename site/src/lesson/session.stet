// The operations that have been done, the one that's under way, and those that are waiting.
import ../rules/pair { Both, Operation, Pair, Species }
import ../rules/trace { Repair }
import ../rules/tree { Tree }
import ./round { Answer, Lane, Round }

pub type Session {
  // The trees as they'll be once the latest round is finished.
  pair: Pair,
  pub readonly rounds: List<Round>,
  pub readonly queue: List<Operation>,
}
  // No operation starts until both trees have shown every repair of the one before.
  claim every i in 1..@rounds.size { @rounds[i - 1].is_finished() }
  // The latest round's repairs lead to those very trees.
  claim if @rounds.last() is some(latest) {
    every species: Species {
      latest.lanes.get(species).trace.tree() == @pair.trees.get(species)
    }
  }

pub fn Session.new() -> Session { Session { pair: Pair(), rounds: [], queue: [] } }

pub fn Session.is_asking(self) -> Bool { @rounds.last() is some(round) and not round.is_finished() }

pub fn Session.is_done(self) -> Bool { not @is_asking() and @queue.is_empty() }

pub fn Session.lane(self, species: Species, round: Int) -> read Lane {
  @rounds[round].lanes.get(species)
}

pub fn Session.question(self, species: Species) -> Repair? {
  (try @rounds.last()).lanes.get(species).question()
}

// The tree as it stands, which is only out of balance while a question is open.
pub fn Session.tree(self, species: Species) -> Tree {
  claim if not @is_asking() { result == @pair.trees.get(species) }

  if @question(species) is some(repair) { repair.before } else { @pair.trees.get(species) }
}

// The trees as they'll be when the queue has run out.
pub fn Session.final_pair(self) -> Pair {
  var ahead = copy @pair
  for operation in @queue { _ = ahead.apply(operation) }
  ahead
}

pub fn Session.rotations_shown(self, species: Species) -> Int {
  @rounds.sum(round => round.lanes.get(species).shown_repairs().count(it => it.riser() is not none))
}

pub fn Session.enqueue(edit self, operations: [Operation]) { @queue.extend(operations) }

// Returns false if a question is still open, or there's nothing to start.
pub fn Session.start_next(edit self) -> Bool {
  if @is_asking() or @queue.is_empty() { return false }

  operation = @queue.remove(0)
  start = copy @pair.trees
  traces = @pair.apply(operation)
  avl = Lane { start: start.avl, trace: traces.avl }
  red_black = Lane { start: start.red_black, trace: traces.red_black }
  @rounds.push(Round { operation, lanes: Both { avl, red_black } })
  true
}

// Where a repair is to be found, among those of one tree.
pub data RepairId { round: Int, index: Int }

// Returns the repair that was answered, or none if this tree had no question.
pub fn Session.answer(edit self, species: Species, answer: Answer) -> RepairId? {
  if @question(species) is none { return none }

  round = @rounds.size - 1
  edit answers = @rounds[round].lanes.get(species).answers
  answers.push(answer)
  RepairId { round, index: answers.size - 1 }
}

// Finishes everything, without any predictions.
pub fn Session.skip_to_end(edit self) {
  loop {
    for species in Species.all {
      while @answer(species, :watch) is not none {}
    }

    if not @start_next() { return }
  }
}
