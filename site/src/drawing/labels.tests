import random
import ../lesson/entry { most_keys }
import ../lesson/session { Session }
import ../rules/given { Given }
import ../rules/pair { Species }
import ../rules/sketch { random_tree, toggling }
import ../rules/tree { Neighbor }
import ./layout { narrow_width, wide_width }
import ./outline { Outline }
import ./shot { Shot }

// A rectangle that's been widened all round by `radius`, so a disc is one with no width or height.
data Patch { at: Point, width: F64 = 0.0, height: F64 = 0.0, radius: F64 = 0.0 }

fn Patch.touches(self, other: Patch) -> Bool {
  across = max((@at.x - other.at.x).abs() - (@width + other.width) / 2.0, 0.0)
  down = max((@at.y - other.at.y).abs() - (@height + other.height) / 2.0, 0.0)
  (across * across + down * down).sqrt() <= @radius + other.radius
}

fn Patch.is_in(self, frame: Frame) -> Bool {
  reach = @width / 2.0 + @radius
  reach <= @at.x <= frame.width - reach and @height / 2.0 + @radius <= @at.y <= frame.bottom + 0.001
}

fn expect_legible(shown: Shot, species: Species, width: F64, progress: F64) {
  frame = Frame.for_panel(width, F64(shown.levels))
  drawn = Picture.between(shown.before, shown.after, progress, frame)
  bodies = drawn.nodes.map(node => {
    Outline { side, corner } = Outline.of(drawn.radius, node.redness)
    straight = side - 2.0 * corner
    Patch { at: node.at, width: straight, height: straight, radius: corner }
  })

  expect bodies.all(body => body.is_in(frame) and bodies.count(other => other.touches(body)) == 1)

  if species == :avl {
    scale = drawn.radius / node_radius
    badges = drawn.nodes.map(node => {
      offset = badge_offset(node.spot)
      at = Point { x: node.at.x + offset.x * scale, y: node.at.y + offset.y * scale }
      Patch { at, radius: badge_radius * scale }
    })

    for i, badge in badges {
      expect badge.is_in(frame) and badges.count(other => other.touches(badge)) == 1
      expect bodies.filter(body => body.touches(badge)) == [bodies[i]]
    }
  }

  // By the end of a repair, its tag has faded away.
  if progress == 0.0 and shown.marks.shortage is some(shortage) {
    tag = Tag.of(shortage, drawn, frame) else panic("a shortage has a tag")
    patch = Patch { at: tag.at, width: tag_width * tag.scale, height: tag_height * tag.scale }
    expect patch.is_in(frame) and not bodies.any(body => body.touches(patch))
    expect (tag.at.x < tag.from.x) == (shortage.side == :left) and tag.at.y > tag.from.y
  }
}

// Adds each key that's missing and removes each that isn't, and looks at both ends of every repair.
fn expect_legible_throughout(keys: [Int], neighbor: Neighbor, given: Given? = none) {
  var played = Session(given: given)
  for species in Species.all {
    for width in [narrow_width, wide_width] {
      expect_legible(Shot.of(played, species, :pause), species, width, 0.0)
    }
  }

  for key in keys {
    played.enqueue([toggling(key, played.tree(:avl).keys())])
    expect played.start_next(neighbor)
    for species in Species.all {
      while played.answer(species, :watch) is some(id) {
        shown = Shot.of(played, species, :repair(id))
        for width in [narrow_width, wide_width] {
          for progress in [0.0, 1.0] { expect_legible(shown, species, width, progress) }
        }
      }
    }
  }
}

test "labels stay clear as the trees are filled and emptied in order, which makes them tallest" {
  ascending = List.filled_by(most_keys, key => key)
  descending = ascending.reversed()
  expect_legible_throughout(
    each(ascending, descending) + each(ascending, descending),
    each(Neighbor.all),
  )
}

test "labels stay clear as the trees are filled and emptied in any order" {
  var rng = random.new(u64(each(0..20))), keys = List.filled_by(most_keys, key => key)
  rng.shuffle(edit keys)
  added = copy keys
  rng.shuffle(edit keys)
  expect_legible_throughout(added + keys, each(Neighbor.all))
}

test "labels stay clear after a start from a given tree" {
  (species, seed) = (each(Species.all), u64(each(0..20)))
  var rng = random.new(seed), keys = List.filled_by(most_keys, key => key)
  rng.shuffle(edit keys)
  expect_legible_throughout(
    keys,
    each(Neighbor.all),
    given: Given.of(species, random_tree(species, seed)),
  )
}
