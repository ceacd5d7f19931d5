// What a scene shows, apart from how far along it is.
import ../lesson/playhead { Scene }
import ../lesson/session { Session, first_tree }
import ../rules/pair { Species, unrepaired }
import ../rules/search { is_ascending }
import ../rules/tree { Tree, height_of, keys_of }
import ./marks { Marks }

// The drawing is scaled to fit `levels_before` at first, and `levels` by the end.
pub data Shot {
  before: Tree,
  after: Tree,
  levels_before: Int,
  levels: Int,
  marks: Marks = Marks {},
}

pub fn Shot.of(session: Session, species: Species, scene: Scene) -> Shot {
  // Only a repair's scene can show a rotation, and a question shows what its repair starts from.
  claim match scene {
    :search(_) => result.before == session.lane(species, session.rounds.size - 1).start
      and result.after == result.before
    :change => result.before == session.lane(species, session.rounds.size - 1).start
      and result.after == unrepaired(
        result.before,
        session.rounds[session.rounds.size - 1].operation,
        session.rounds[session.rounds.size - 1].neighbor,
        species,
      )
    :pause => result.before == (session.question(species)?.before else session.tree(species))
      and result.after == result.before
    :repair(id) => session.lane(species, id.round).trace.repairs.get(id.index) is some(repair)
      and result.before == repair.before
      and result.after == repair.after
      and result.marks.riser == repair.riser()
  }

  // A question doesn't give its answer away.
  claim if scene == :pause {
    result.marks.riser is none and result.marks.cast.is_empty() and result.marks.bundles.is_empty()
  }

  // Its ring or its tag is at the node that has the trouble, and a finished tree has neither.
  spec troubled = session.question(species)?.site.subtree.top()
  claim if scene == :pause {
    result.marks.path.is_empty()
      and (if result.marks.ringed is some(ringed) { troubled == ringed })
      and (if result.marks.shortage is some(tagged) { troubled == tagged.parent })
  }

  // This is what the claims of Picture.between ask for.
  claim is_ascending(keys_of(result.before))
  claim scene == :change or keys_of(result.after) == keys_of(result.before)

  round = if scene is :repair(id) { id.round } else { session.rounds.size - 1 }
  levels = levels_for(session, round)
  match scene {
    :search(_) => {
      start = session.lane(species, round).start
      marks = Marks { path: start.search_path(session.rounds[round].operation.key) }
      Shot { ..between(start, start, levels), levels_before: levels_for(session, round - 1), marks }
    }
    :change => {
      lane = session.lane(species, round)
      between(lane.start, lane.trace.edited, levels)
    }
    :pause => {
      tree = session.tree(species)
      marks = session.question(species).map(repair => Marks.for_question(repair)) else Marks {}
      Shot { ..between(tree, tree, levels), marks }
    }
    :repair(id) => {
      repair = session.lane(species, round).trace.repairs[id.index]
      Shot { ..between(repair.before, repair.after, levels), marks: Marks.for_repair(repair) }
    }
  }
}

fn between(before: Tree, after: Tree, levels: Int) -> Shot {
  Shot { before, after, levels_before: levels, levels }
}

pub const fewest_levels = 4

// Both trees are drawn to one scale all through a round, so that their heights can be compared.
fn levels_for(session: Session, round: Int) -> Int {
  var levels = fewest_levels
  for species in Species.all {
    if round < 0 {
      levels = max(levels, first_tree(session.given, species).height())
      continue
    }

    lane = session.lane(species, round)
    levels = max(levels, max(lane.start.height(), lane.trace.edited.height()))
    for repair in lane.trace.repairs { levels = max(levels, repair.after.height()) }
  }

  levels
}
