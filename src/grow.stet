// Grows a forest from a seed.
import random { Rng }
import ./forest { Branch, Forest, Side, Sprig, Tree }

const tree_count = 7

// Paces between an outer tree and the forest's edge. No branch is as long as this.
const margin = 13

pub fn from_seed(seed: Int) -> Forest {
  var rng = random.new(seed)
  trees = plant_trees(edit rng)

  var branches = List<Branch>()
  for id, tree in trees {
    for side in Side.all {
      branches.append(grow_branches(edit rng, id, tree.rungs, side))
    }
  }

  var sprigs = List<Sprig>()
  for id, branch in branches {
    if rng.below(4) > 0 { sprigs.push(grow_sprig(edit rng, id, branch)) }
  }

  last_column = trees[tree_count - 1].column + margin
  Forest { last_column, trees, branches, first_sprigs: sprigs, home: tree_count / 2 }
}

fn plant_trees(edit rng: Rng) -> List<Tree> {
  var trees = List<Tree>(), column = margin
  for _ in 0..tree_count {
    trees.push(Tree { column, rungs: rng.between(16, 21) })
    column += rng.between(17, 21)
  }

  trees
}

// One side of a tree, from the crown down. The lowest rungs are bare, which makes a fall costly.
fn grow_branches(edit rng: Rng, tree: Size, rungs: Int, side: Side) -> List<Branch> {
  var branches = List<Branch>(), fork = rungs - rng.between(0, 2)
  while fork >= 6 {
    paces = rng.between(6, 10)

    // Most branches bear her to within a pace of the tip on the first day, but not on the last.
    thickness = 36 + paces * 5 / 2 + rng.below(11)
    branches.push(Branch { tree, fork, side, paces, rise: rng.between(0, 6), thickness })
    fork -= rng.between(4, 6)
  }

  branches
}

// The nearer the tip, the more leaves.
fn grow_sprig(edit rng: Rng, id: Size, branch: Branch) -> Sprig {
  from_tip = [0, 0, 0, 1, 2][rng.below(5)]
  Sprig { place: :branch(id, branch.paces - from_tip), leaves: 3 - from_tip + rng.below(2) }
}
