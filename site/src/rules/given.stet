// A tree that the learner gave, to start from.
import ./flaws { flaw_in }
import ./pair { Pair, Species, is_balanced }
import ./search { is_ascending }
import ./tree { Tree, keys_of }

// `species` says which of the pair was given. The other was made from its keys.
pub type Given { pub readonly species: Species, pub readonly pair: Pair }

// Fails with the tree's Flaw, if it has one.
pub fn Given.of(species: Species, tree: Tree) -> Given {
  proved require is_ascending(keys_of(tree))
  claim succeeds == is_balanced(species, tree)
  claim if succeeds { result.species == species and result.tree() == tree }

  if flaw_in(species, tree) is some(flaw) { fail flaw }
  Given { species, pair: Pair.around(species, tree) }
}

pub fn Given.tree(self) -> Tree { @pair.trees.get(@species) }
