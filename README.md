# Out on a Limb

A game for the terminal. You're a tree kangaroo, gathering leaves for the joey in your pouch, in a canopy whose branches sag as you walk out on them.

    stet build
    tmp/main            # a random forest
    tmp/main --seed 7   # the same forest every time

It's best on a terminal with color, and at least 80 by 24.

## How to play
Gather the joey's supper before your energy runs out, and then sleep. Do that for ten days, and it's grown. Three hungry nights lose the game. The leaves grow back each night, but the joey is heavier and hungrier each morning, so yesterday's route may not bear you. You wake with 150 energy in your roost, at the top of the middle tree, and with 100 anywhere else.

| Key | What it does | Energy |
|-|-|-|
| ← → or h l | turn, and then step | 1 a step |
| ↑ ↓ or k j | climb a trunk | 4 up, 1 down |
| w s, or 1 to 6 | aim a drop, hop, dive, leap, vault or spring | |
| space | jump | 0, 3, 4, 6, 9 or 11 |
| f | pick a sprig that's within reach | |
| e | eat a leaf | gives back 6 |
| z | feed the joey, and sleep | |
| m, ?, q | map, help, quit | |

The dotted arc is the jump that you're aiming. Its X is where your feet will be, once the branch that catches you has sagged. Red wood won't bear you, and the leaves that you carry count toward your weight. A move that would break a branch stops with a warning. If you then press y, the branch is gone for good, and its leaves lie on the floor until night.

## What's proved
- A jump that she has the energy for lands at the place in its preview. If it would break a branch, it waits as a warning first.
- More weight at the same spot never bends a branch less. Nor does a thinner branch, and she never sags less by standing farther out.
- A branch breaks only when the player goes ahead straight after a warning that named it. Nothing else changes the trees.
- She's never left on a branch that has broken, or that can't bear her.
- Leaves eaten and leaves carried add up to leaves picked. Each picked leaf came off a sprig, and only eating and the joey's supper use any up.
- A drop is free, climbing costs energy, and energy never goes below zero.

## What's only tested
- The screen and the keys, including that a warning is shown, and that the X is drawn in the cell where her feet end up.
- How far a branch sags, the shape of each arc and what it meets, and that sag both closes and opens gaps.
- Growing the forest, what happens overnight, and the endings.
- The difficulty. A simple scripted player wins the first eight forests, and loses most of them if it can only climb and drop. Nothing shows that every forest can be won.

Overflow and indexes are checked at run time.
