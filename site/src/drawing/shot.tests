import random
import ../lesson/script { Script }
import ../lesson/topics { Topic, topic_of }
import ../lesson/wording
import ../rules/given { Given }
import ../rules/sketch { random_tree, toggling }
import ../rules/tree { Neighbor }

// Adds and removes keys at random, checks each repair, and returns the cases that came up.
fn play_at_random(take start: Session, neighbor: Neighbor, seed: u64, count: Int) -> Set<Topic> {
  var rng = random.new(seed), played = start, seen = Set<Topic>()
  for _ in 0..count {
    key = Int(rng.below(31))
    played.enqueue([toggling(key, played.tree(:avl).keys())])
    expect played.start_next(neighbor)

    for species in Species.all {
      while copy played.question(species) is some(repair) {
        offered = played.lane(species, played.rounds.size - 1).candidates()
        if repair.riser() is some(riser) {
          expect offered.has(riser)
        } else {
          expect species == :red_black
        }

        asked = Shot.of(played, species, :pause)
        id = played.answer(species, :watch) else panic("there's a question")
        shown = Shot.of(played, species, :repair(id))
        expect shown.before == asked.before and shown.after == played.tree(species)
        expect max(shown.before.height(), shown.after.height()) <= shown.levels

        lane = played.lane(species, id.round)
        expect not wording.trouble(lane, id.index).is_empty()
        expect wording.explanation(lane, id.index).contains("rises") == (repair.riser() is not none)
        seen.add(topic_of(repair.case))
      }
    }
  }

  seen
}

test "over a long session, every case comes up, can be answered and explained, and fits its frame" {
  expect play_at_random(Session(), each(Neighbor.all), 1, 1500).size == Topic.all.size
}

test "so does every case in the first few operations after a start from a given tree" {
  neighbor = each(Neighbor.all)
  var seen = Set<Topic>()
  for seed in u64(0)..100 {
    for species in Species.all {
      start = Session(given: Given.of(species, random_tree(species, seed)))
      for topic in play_at_random(start, neighbor, seed, 5) { seen.add(topic) }
    }
  }

  expect seen.size == Topic.all.size
}

test "both trees are drawn to a given tree's scale, at the start and as the first key goes in" {
  tree = "red-black_4_2_8r_1_3_6_10_5_7_9_12r_11_13_14r"
  var played = Script.read(tree: tree, next: "0").session()
  species = each(Species.all)
  expect Shot.of(played, species, :pause).levels == 6
  expect played.start_next(:larger)
  expect Shot.of(played, species, :search(3)).levels_before == 6
}
