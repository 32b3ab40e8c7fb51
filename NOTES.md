# Notes

## Open questions
None.

## Rules that must always hold
1. A jump lands exactly where its preview showed, and a move costs what its preview said, even if it breaks a branch.
2. More weight at the same spot never bends a branch less.
3. No branch breaks unless the player was warned and chose to go on. A warning marks exactly the branches that y would break.
4. Only her weight breaks a branch, however far she fell.
5. She's never left standing on a branch that's gone, or that can't bear her.
6. She grabs any trunk that she meets, unless she's leaving it.
7. Dropping is free, climbing costs energy, and she never spends energy that she doesn't have.
8. The trees are the same every day, apart from the branches that she broke.
9. Leaves eaten and leaves carried always add up to leaves picked.
10. A picked sprig is back on exactly the morning that its bud showed, and never sooner, unless its branch has broken.
11. The screen says that supper is enough just when sleeping would cost no heart, and she wakes with exactly the leaves that it said she'd keep.
12. She never carries more than 800 g of water, wakes dry every morning, and has none on a day without rain.
13. In the main view, all the weak wood in sight shows as ~, unless she, the X or a warning's mark is on it. No sound wood does.
14. At 80 by 24 or larger, no number on the map has another number or a bud beside it.
15. No key combination moves her, breaks a branch or answers yes.

## Other rules
### Weight and moves
- She weighs 7 kg and a leaf 60 g. The joey starts at 400 g and needs 7 leaves, and each day adds 300 g and one leaf.
- Nothing happens until a key is pressed, falls never hurt, and anything that's refused is free.
- A move's water comes once, as it ends, even if it breaks branches on the way. So weak wood, "It creaks!" and the preview go by what she'll weigh then, and the spot that she's on can be weak. Her takeoff, the top line, the sag and the strain go by what she weighs now.
- A jump passes through branches from below and lands on them from above. Her own catches her where it had sagged to when she took off. The forest's edges stop her.
- From the side, she grabs a trunk at the rung below her. She clears it while she's a whole rung above its top, and the top rung catches her if she comes down any nearer. A spring from a rung or a trunk's foot comes back to it, and a drop from a rung ends on the floor.
- Branches don't touch each other, so hers can sag through another. One breaks off at the trunk, and if a step breaks it, she falls from that spot as it was before the step.

### Leaves and nights
- She can pick a sprig within a pace sideways and 90 cm up or down, even from another branch. She takes all of the smallest, and the forest's own order settles a tie. It's refused if its weight would break her branch.
- A bud weighs nothing, can't be picked and never keeps her from a sprig. It comes back at its first size, and a fallen sprig leaves none.
- She won't eat a leaf if some of its energy would be wasted.
- If she sleeps on a branch, she moves to its fork first, for free. That counts as the roost if the fork is the roost.
- The joey eats every leaf that she doesn't keep, and all of them on a hungry night. A lost heart doesn't come back, and kept leaves never spoil.
- The last day is like any other, so she keeps leaves, buds show their nights and rain is forecast even if the game will end first. A new game starts with every sprig grown and no leaves kept.

### Keys
- Any other action withdraws a warning, even one that's refused. So does opening the question about sleeping or quitting. The map, the help and a key with no job leave it waiting.
- While the fall from a step is previewed, space doesn't jump, but brings back the jump's preview.
- Ctrl-L also draws the screen again. Pasted text does nothing.

### The screen
- The top line says "Rain" on a rainy day, and the question at bedtime forecasts it the night before.
- After a hungry night, the morning's line says that the joey lost a heart, unless the game has ended. Then the top line gives only the last day that was played and the hearts, and the ending says how many leaves are left over.
- With a bud in reach and no sprig, the screen gives the bud's leaves and nights. Of several it gives the soonest, and of those the smallest. The first line of the map's legend explains the buds.
- Where a warning wouldn't fit on its line, a shorter one gives just the count and the y key. That fits in 40 columns.
- She and the X go in front of numbers and a warning's marks. Marks go in front of other wood and leaves, except for trunks on the map. A branch's buds vanish at the y, before the replay shows it break.
- Where the landing is out of sight, an arrow at the edge points to it. If it would cover weak wood, it moves inward along the line that it points on.
- A sprig's number hangs lower if it would cover a mark, another number or weak wood, or on the map if it would be beside another number. A fallen sprig's goes in the next free cell above instead. Neither changes where she can pick it from. A bud is placed by the same rules, but gives way to every number, and two buds may be side by side.
