# Notes

## Open questions
None.

## Rules that must always hold
1. A jump lands exactly where its preview showed.
2. More weight at the same spot never bends a branch less.
3. No branch breaks unless I was warned about it and chose to go on.
4. Leaves eaten and leaves carried always add up to leaves picked.
5. She's never left standing on a branch that's gone, or that can't bear her.
6. Dropping is free, climbing costs energy, and she never spends energy that she doesn't have.
7. The trees are the same every day, apart from the branches that I broke.
8. Only her weight breaks a branch, however far she fell.
9. A move costs what its preview said, even if it breaks a branch.
10. She grabs any trunk that she meets, unless she's leaving it.
11. The branches that a warning marks are exactly those that y would break.
12. The screen says that supper is enough just when sleeping would cost no heart.
13. A picked sprig is back on exactly the morning that its bud showed, and never sooner, unless its branch has broken.
14. She wakes with exactly the leaves that the question at bedtime said she'd keep.
15. She never carries more than 800 g of water, and she wakes dry every morning.
16. On a day without rain, every move is just as it would be if it never rained.
17. In the main view, all the weak wood in sight shows as ~, unless she, the X or a warning's mark is on it. No sound wood does.
18. At 80 by 24 or larger, no number on the map has another number or a bud's mark beside it.
19. No key combination moves her, breaks a branch or answers yes.

## Other rules
- Nothing happens until a key is pressed, and falls never hurt.
- She weighs 7 kg and a leaf 60 g. The joey starts at 400 g and needs 7 leaves, and each day adds 300 g and one leaf.
- On a night when she has enough, she keeps the leaves beyond the joey's supper, up to five, and it eats the rest. On a hungry night it eats them all. A heart that it loses doesn't come back.
- Kept leaves are like any others that she carries, and never spoil. The last night is like any other, and both endings say how many are left over.
- After a hungry night, the morning's line says that the joey lost a heart, unless the game has ended. Once it has, the top line gives only the last day that was played and the hearts.
- It rains all day on days 2, 5 and 8. Each move then leaves her with 40 g more water when it ends, until she has 800 g. A move is a step, a rung or any jump, and one that breaks branches counts once, with its fall. Nothing else adds water, not even a move that's refused or only warned about.
- Water is weight like any other, and changes no cost in energy. She dries overnight, wherever she sleeps.
- She takes off at the weight that she has, but each branch that she steps or comes down on has to bear the move's water too. If it can't, she's warned, and it breaks if I go on.
- The weak wood in both views, "It creaks!" and the preview all go by what she'll weigh when her next move ends. So the very spot that she's on can be weak in the rain. The top line, the sag and the strain go by what she weighs now.
- On a rainy day the top line says "Rain" after the day. On the day before, the question at bedtime says that it will rain, even if that night will end the game.
- A jump passes through branches from below and lands on them from above. The forest's edges stop her.
- From the side, she grabs a trunk at the rung below her. She clears it while she's a whole rung above its top, and the top rung catches her as soon as she comes down any nearer.
- A spring from a rung comes back to that rung, even if she rose above the treetop. One from a trunk's foot comes back to the floor. A drop lets go of a trunk, and ends on the floor.
- Branches don't touch each other, so hers can sag through another, and take her with it.
- Her own branch catches her where it had sagged to when she took off.
- A branch breaks off at the trunk. If a step breaks it, she falls from that spot as it was before the step.
- She can pick a sprig within a pace sideways and 90 cm up or down, even from another branch. She takes the smallest first, and all of it. It's refused if its weight would break her branch.
- Picking a hanging sprig leaves a bud, which is that sprig again after three nights, at its first size. Every night counts. A bud weighs nothing, can't be picked and never keeps her from a sprig.
- A broken branch's buds are gone for good as soon as I press y, even before the replay shows it break. Picking a fallen sprig leaves no bud.
- With a bud in reach and no sprig, the screen gives the bud's leaves and nights. Of several it gives the soonest, and of those the smallest.
- Playing a forest again, or the next one, starts with every sprig grown and no leaves kept.
- She won't eat a leaf if some of its energy would be wasted.
- If she sleeps on a branch, she moves to its fork first, for free. That counts as the roost if the fork is the roost.
- Any other action withdraws a warning, even one that's refused. So does opening the question about sleeping or quitting, whatever I then answer. The map and the help leave it waiting.
- Where a warning wouldn't fit on its line, a shorter one gives just the count and the y key. That fits in 40 columns.
- A warning's marks go in front of other wood and leaves. She and the X go in front of the marks, and so do trunks on the map.
- Where the landing is out of sight, an arrow at the edge points to it. If it would cover weak wood, it moves inward along the line that it points on.
- A sprig's number hangs lower if it would cover a mark, another number or weak wood, or on the map if it would be beside another number. A fallen sprig's goes in the next free cell above instead. Neither changes where she can pick it from. She and the X still go in front of numbers.
- A bud's mark is `.` with three nights to wait, `o` with two and `O` with one, even if the game will end first. It hangs where its sprig's number would, and by the same rules, but it gives way to every number. Two buds may be side by side.
- The map's legend has two lines, and the first explains the buds.
- Space doesn't jump while the fall from a step is previewed. It brings back the jump's preview.
- Ctrl-L is a combination like any other, and also draws the screen again. Pasted text does nothing.
