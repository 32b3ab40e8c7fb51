test "a seed always grows the same forest, and another grows a different one" {
  expect from_seed(1) == from_seed(1) and from_seed(1) != from_seed(2)
}

test "every branch can be walked onto from its trunk, and ends inside the forest" (seed: Int) {
  grown = from_seed(seed)
  for id, branch in grown.branches {
    expect 1 <= branch.fork <= grown.trees[branch.tree].rungs
    expect grown.branch_at(branch.tree, branch.fork, branch.side) == id
    for paces in 1..=branch.paces {
      column = grown.column(:branch(id, paces))
      expect 0 <= column <= grown.last_column and grown.tree_at(column) is none
    }
  }
}

test "every sprig grows on a branch" (seed: Int) {
  grown = from_seed(seed)
  for sprig in grown.first_sprigs {
    expect sprig.place is :branch(id, paces) and 1 <= paces <= grown.branches[id].paces
    expect 1 <= sprig.leaves <= 4
  }
}
