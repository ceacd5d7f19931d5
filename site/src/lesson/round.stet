// One operation, and how far the learner has got through each tree's repairs for it.
import ../rules/moves { has_one_answer, is_one_rotation, is_only_repainted }
import ../rules/pair { Both, Operation, Species }
import ../rules/search { is_ascending, search_takes_the_way }
import ../rules/trace { Repair, Trace }
import ../rules/tree { Neighbor, Tree, keys_of }

// The learner predicts that a key rises, or that nothing does, or else just watches.
pub type Answer = rises(Int) | nothing_rises | watch
pub type Mark = right | wrong | watched

pub fn mark(answer: Answer, repair: Repair) -> Mark {
  // A prediction is right if it says what happens to the tree, and only then.
  claim (result == :right) == match answer {
    :rises(key) => is_one_rotation(repair.before, key, repair.after)
    :nothing_rises => is_only_repainted(repair.before, repair.after)
    :watch => false
  }

  claim (result == :watched) == (answer == :watch)

  riser = repair.riser()
  proof has_one_answer(repair.before, riser, repair.after)
  match answer {
    :rises(key) => if riser == key { :right } else { :wrong }
    :nothing_rises => if riser is none { :right } else { :wrong }
    :watch => :watched
  }
}

// One tree's part in a round. There's an answer for each repair that has been shown.
pub data Lane { start: Tree, trace: Trace, answers: List<Answer> = [] }

pub fn Lane.is_finished(self) -> Bool { @answers.size >= @trace.repairs.size }

// The repair that's waiting for a prediction.
pub fn Lane.question(self) -> Repair? { @trace.repairs.get(@answers.size) }

// The tree with the repairs that have been answered, and none of the others.
pub spec fn answered_tree(lane: Lane) -> Tree {
  if lane.trace.repairs.get(lane.answers.size - 1) is some(last) {
    last.after
  } else {
    lane.trace.edited
  }
}

// The keys that are offered as answers: those within two levels of the trouble.
pub fn Lane.candidates(self) -> List<Int> {
  // The key that rises is always one of them.
  claim if @question() is some(asked)
      and is_ascending(keys_of(asked.before))
      and asked.riser() is some(riser) {
    result.has(riser)
  }

  // It's never the only one, since the node that has the trouble is offered too, and doesn't rise.
  claim if @question() is some(asked)
      and is_ascending(keys_of(asked.before))
      and asked.riser() is some(riser) {
    asked.site.subtree.top() is some(top) and top != riser and result.has(top)
  }

  repair = @question() else return []
  subtree = repair.site.subtree
  proof {
    if is_ascending(keys_of(repair.before))
        and repair.case.way_to_riser() is some(way)
        and subtree.below(way).top() is some(riser) {
      search_takes_the_way(subtree, way, riser)
    }
  }

  subtree.keys().filter(key => subtree.search_path(key).size <= 3)
}

pub fn Lane.shown_repairs(self) -> [Repair] { @trace.repairs[..@answers.size] }

// `neighbor` is the one that was chosen when the round began.
pub data Round { operation: Operation, neighbor: Neighbor, lanes: Both<Lane> }

pub fn Round.is_finished(self) -> Bool {
  @lanes.avl.is_finished() and @lanes.red_black.is_finished()
}

// Whether either tree had a node with two children to replace, so that the neighbor mattered.
pub fn Round.uses_neighbor(self) -> Bool {
  @operation.verb == :remove
    and Species.all.any(it => @lanes.get(it).start.subtree_at(@operation.key).has_two_children())
}
