# Out on a Limb

A game for the terminal. You're a tree kangaroo, gathering leaves for the joey in your pouch, in a canopy whose branches sag as you walk out on them.

    stet build
    tmp/main            # a random forest
    tmp/main --seed 7   # the same forest every time

Use a terminal that's at least 80 by 24, with 256 colors or more. With fewer, the preview of a bent branch can look like wood.

## How to play
Gather the joey's supper before your energy runs out, and then sleep. Do that for ten days, and it's grown. Three hungry nights lose the game. The joey is heavier and hungrier each morning, so an old route may not bear you. You wake with 150 energy in your roost, at the top of the middle tree, and with 100 anywhere else.

A sprig that you pick leaves a bud, and is back after three nights. The view and the map show a bud as `.` with three nights to wait, `o` with two and `O` with one. If you have more than the joey's supper, you keep up to five of the rest. They count toward the next supper, and toward your weight.

It rains on days 2, 5 and 8. Each step, rung or jump then leaves 40 g more water in your fur, up to 800 g, so it pays to visit the thin branches first. A branch has to bear that move's water too, and the ~, the X and the warnings all allow for it. You dry overnight.

A game lasts for one sitting, and isn't saved. Forests aren't checked for being winnable, so there may be some that can't be won.

| Key | What it does | Energy |
|-|-|-|
| ← → or h l | turn, and then step | 1 a step |
| ↑ ↓ or k j | climb a trunk | 4 up, 1 down |
| w s, or 1 to 6 | aim a drop, hop, dive, leap, vault or spring | |
| space | jump | 0, 3, 4, 6, 9 or 11 |
| f | pick a sprig that's within reach | |
| e | eat a leaf | gives back 6 |
| z | feed the joey, and sleep | |
| m, ?, q | map, help, quit | |

The dotted arc is the jump that you're aiming. Its X is where your feet will be, once the branch that catches you has sagged. Weak wood is a red ~ and won't bear you, and the leaves that you carry count toward your weight. A move that would break a branch stops with a warning, and each branch that it would break is marked ### from fork to tip, on the map too. If you then press y, the branch and its buds are gone for good, and its leaves lie on the floor until night.

Space does nothing while a jump or a fall is being replayed, and any other key cuts the replay short. If space is still held when the replay ends, she jumps again.

A combination with Ctrl, Alt or Shift acts like a key that has no job. It closes the help, the map or a question, or cuts a replay short. The exceptions are `?`, Ctrl-C, which ends the game at once, and Ctrl-Z, which suspends it. A terminal sends Alt with a key as Esc and then that key, so Esc and a very quick second key, within 50 ms, are taken as Alt.

## What's proved
The proofs are about what happens in the game. That the screen shows it truly, with the X, the weak wood, the marks and the messages, is only tested. Nor is it proved that the game can't crash.

**Moves and warnings**
- Each jump, step and climb is worked out before she makes it, and for a jump that's the preview. If she has the energy, she ends up at that place, for that cost. If the move would break a branch, she's warned first.
- A branch breaks only when the player goes ahead straight after a warning, and she then makes the move that she was warned about, at its cost. Any other action withdraws the warning, even aiming. Nothing else changes the trees.
- The branches that are chosen for the ### mark are exactly those that going ahead breaks. None is chosen unless a warning waits.
- Opening the question about sleeping or quitting withdraws a warning. Opening the map or the help, and going back to play, leaves it waiting.
- Only the y key breaks a branch, and not while a dialog or the map is open. Space takes her only to the landing that's being previewed. While a replay runs, space changes nothing, and any other plain key ends it.
- No key combination changes the game or answers yes. Until the game has ended, each one but Ctrl-C and Ctrl-Z closes the help, the map or a question, ends a replay, and changes nothing else. Pasted text changes nothing.

**Wood**
- More weight at the same spot never bends a branch less. A thinner branch never bends less than a thicker one, and she never sinks less by standing farther out.
- A branch breaks only if it's too weak for her weight, with that move's water, at the spot where she steps or comes down on it, however far she fell.
- She's never left on a branch that has broken, or that can't bear her, her leaves and her water.
- A step back toward the trunk never breaks her branch, even in the rain.

**What catches her**
- A jump starts at her feet, and a fall starts at the spot that gave way under her step.
- Every jump and fall ends. She follows its arc until the first thing that catches her: a branch that she comes down on and that bears her, the floor or a trunk.
- If she meets a trunk from the side, she grabs the rung below her. From above, its top rung catches her, or the rung that she left if she took off from that trunk.
- At no point of a jump's arc is she inside a trunk, unless she took off in that trunk's column.

**Leaves, energy and nights**
- Leaves eaten and leaves carried add up to leaves picked. Each picked leaf came off a sprig, and only eating and the joey's supper use any up.
- She picks the smallest sprig in reach, or nothing if its weight would break her branch. A bud can't be picked, and never keeps her from a sprig.
- A picked sprig has three nights to wait, and each night takes one off. It's back after the last, at its size and in its place, and no sprig appears in any other way. A broken branch has no buds, and after that night no sprigs. Other unpicked sprigs stay as they are.
- Of the buds in reach, the one that's chosen for the "Bud:" line is the soonest to be back, and of those the smallest.
- A new game has every sprig, no bud and no leaves carried.
- Moves cost the energy in the table above, and a leaf gives back 6. Turning, aiming, picking and anything that's refused are free. Energy stays between 0 and 150.
- She wakes with 150 energy if she slept in her roost or on a branch that forks from it, and otherwise with 100.
- Each night the joey gains 300 g. It loses a heart if she has too few leaves for its supper, and only then.
- She keeps the leaves beyond supper, up to five, and the joey eats the rest. So she keeps none on a hungry night. She wakes with the number that was worked out for the question at bedtime.

**Rain**
- On days 2, 5 and 8, each move that she makes adds 40 g of water, once, until she has 800 g. She never has more. Nothing else adds any, and only sleeping takes any off.
- She starts dry, and wakes dry every morning.
- Water counts toward her weight, and each move is worked out for what she'll weigh when it ends.
- On any other day she has no water, and only she, the joey and the leaves count toward her weight.

## What's only tested
- The screen. Examples and random play check that space and y do what it showed: the X, the cost and the warning. Random forests check that both views mark just the branches that y then breaks, that no number hides another in either, that no sound wood or number hides weak wood on the map, and that a replay shows each branch where and when she meets it. Examples check that weak wood is red, the arc's dots, the dialogs, and that a warning fits in 40 columns.
- That the main view shows all the weak wood in sight as ~, unless she, the X or a warning's mark is on it, and shows no other wood so. That's tried in random play, and in its replays.
- That no number on the map has another number or a bud's mark beside it, and that each stays in its own column. That's tried in random forests, at 80 by 24 and larger.
- That the count of leaves is green, and the question at bedtime says "That's enough", just when sleeping would cost no heart. That's tried on every day, with 0 to 20 leaves.
- That the question says how many leaves she'll keep. That's tried on every day, from one leaf short to nine over.
- Drawing buds. On a branch that's crowded at random, both views put each mark where its number would hang, and hide or move no number, warning's mark or weak wood. Examples check the line about a bud in reach, the legend, the help and the morning's line.
- Showing the rain. Examples check that the X, weak wood and "It creaks!" allow for the next move's water, and that the top line and the help are whole at 80 by 24. "Rain" and the forecast at bedtime are tried on every day.
- That sprigs grow back in their old order, which settles ties. Random games compare the sprigs and buds with a plain diary of what was picked when.
- Which key asks for which action, beyond what's said above of y and space.
- That each key reaches the game, and a combination as one key. The whole program is tried on every screen, with Alt and each key that has a job. Examples check the keys that terminals send in unusual ways, such as Shift-F1.
- That the jump she makes is the one that she aimed and faced, how far each kind goes, which place a step or a climb leads to, and which sprigs and buds are in reach.
- That a spring from any rung ends on that rung, and a drop from one ends on the floor.
- The numbers for how stiff and how strong wood is, and that sag both closes and opens gaps.
- Growing the forest, and the endings with their top line.
- The difficulty. A simple scripted player wins the first eight forests, and loses most of them if it can only climb and drop. Nothing shows that every forest can be won.
