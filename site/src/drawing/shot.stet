// What a scene shows, apart from how far along it is.
import ../lesson/playhead { Scene }
import ../lesson/session { Session }
import ../rules/pair { Species }
import ../rules/tree { Tree }

pub data Shot { before: Tree, after: Tree, levels: Int }

pub fn Shot.of(session: Session, species: Species, scene: Scene) -> Shot {
  match scene {
    :pause => {
      tree = session.tree(species)
      Shot { before: tree, after: tree, levels: levels_for(session, session.rounds.size - 1) }
    }
    :repair(id) => {
      repair = session.lane(species, id.round).trace.repairs[id.index]
      Shot { before: repair.before, after: repair.after, levels: levels_for(session, id.round) }
    }
  }
}

const fewest_levels = 4

// Both trees are drawn to one scale all through a round, so that their heights can be compared.
fn levels_for(session: Session, round: Int) -> Int {
  var levels = fewest_levels
  if round < 0 { return levels }
  for species in Species.all {
    lane = session.lane(species, round)
    levels = max(levels, max(lane.start.height(), lane.trace.edited.height()))
    for repair in lane.trace.repairs { levels = max(levels, repair.after.height()) }
  }

  levels
}
