// What a scene shows, apart from how far along it is.
import ../lesson/playhead { Scene }
import ../lesson/session { Session }
import ../rules/pair { Species }
import ../rules/tree { Tree }
import ./marks { Marks }

// The drawing is scaled to fit `levels_before` at first, and `levels` by the end.
pub data Shot {
  before: Tree,
  after: Tree,
  levels_before: Int,
  levels: Int,
  marks: Marks = Marks {},
}

pub fn Shot.of(session: Session, species: Species, scene: Scene) -> Shot {
  round = if scene is :repair(id) { id.round } else { session.rounds.size - 1 }
  levels = levels_for(session, round)
  match scene {
    :search(_) => {
      start = session.lane(species, round).start
      marks = Marks { path: start.search_path(session.rounds[round].operation.key) }
      Shot { ..between(start, start, levels), levels_before: levels_for(session, round - 1), marks }
    }
    :change => {
      lane = session.lane(species, round)
      between(lane.start, lane.trace.edited, levels)
    }
    :pause => {
      tree = session.tree(species)
      marks = session.question(species).map(repair => Marks.for_question(repair)) else Marks {}
      Shot { ..between(tree, tree, levels), marks }
    }
    :repair(id) => {
      repair = session.lane(species, round).trace.repairs[id.index]
      Shot { ..between(repair.before, repair.after, levels), marks: Marks.for_repair(repair) }
    }
  }
}

fn between(before: Tree, after: Tree, levels: Int) -> Shot {
  Shot { before, after, levels_before: levels, levels }
}

const fewest_levels = 4

// Both trees are drawn to one scale all through a round, so that their heights can be compared.
fn levels_for(session: Session, round: Int) -> Int {
  var levels = fewest_levels
  if round < 0 { return levels }
  for species in Species.all {
    lane = session.lane(species, round)
    levels = max(levels, max(lane.start.height(), lane.trace.edited.height()))
    for repair in lane.trace.repairs { levels = max(levels, repair.after.height()) }
  }

  levels
}
