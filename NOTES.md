# Notes

## Open questions
- SPEC.md says that a branch that would break warns her, but not whether she may go on. Here she may, by a key of its own, and the branch is then gone for good.
- SPEC.md gives no ending. Here the joey leaves the pouch after ten days, and three hungry nights lose the game.
- SPEC.md doesn't mention saving, so a game lasts for one sitting.

## Rules that must always hold
1. A jump lands exactly where its preview showed.
2. More weight at the same spot never bends a branch less.
3. No branch breaks unless I was warned about it and chose to go on.
4. Leaves eaten and leaves carried always add up to leaves picked.
5. She's never left standing on a branch that's gone, or that can't bear her.
6. Dropping is free, climbing costs energy, and she never spends energy that she doesn't have.
7. The trees are the same every day, apart from the branches that I broke.
