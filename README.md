# Out on a Limb

Out on a Limb is a game for the terminal. You play a tree kangaroo who gathers leaves for the joey in her pouch. The branches sag as she walks out on them, so every step changes the jumps that she can make.

## Build and run it
You need the Stet toolchain, and a terminal that's at least 80 by 24, with 256 colors or more. With fewer colors, the preview of a bent branch can look like wood.

    stet build
    tmp/main            # a random forest
    tmp/main --seed 7   # the same forest every time

A game lasts for one sitting, and isn't saved. Forests aren't checked for being winnable, so there may be some that can't be won.

## A first day
Run `tmp/main --seed 7`, and press Enter to close the help. Then press these keys, one at a time.

| Keys | What she does | What the screen then says |
|-|-|-|
| `2` | She aims a hop. | Costs 3, to a branch 1.5 m down |
| space, `l` | She hops, and steps outward. | It creaks!  Press f to pick 3 leaves. |
| `f` | She picks the sprig. | Leaves 3/7 |
| space | She hops to the next tree. | Press f to pick 4 leaves. |
| `f` | She picks that one too. | Leaves 7/7 |
| `z` | She thinks of bed. | That's enough. |
| `y` | She feeds the joey, and sleeps. | Morning. The joey weighs 0.7 kg, and needs 8 leaves by tonight. |

## How to play
Gather the joey's supper before her energy runs out, and then sleep. After ten days the joey is grown, and you've won. Each hungry night costs it a heart, and the third loses the game. It's heavier and hungrier each morning, so an old route may not bear her. She wakes with 150 energy in her roost, at the top of the middle tree, and with 100 anywhere else.

| Key | What it does | Energy |
|-|-|-|
| ← → or h l | turn, and then step | 1 a step |
| ↑ ↓ or k j | climb a trunk | 4 up, 1 down |
| w s, or 1 to 6 | aim a drop, hop, dive, leap, vault or spring | |
| space | jump | 0, 3, 4, 6, 9 or 11 |
| f | pick a sprig that's within reach | |
| e | eat a leaf | gives back 6 |
| z | feed the joey, and sleep | |
| m, ?, q | map, help, quit | |

**Jumps.** The dotted arc is the jump that she's aiming. Its X is where her feet will be, once the branch that catches her has sagged. Space does nothing while a jump or a fall is being replayed, and any other key cuts the replay short. If space is still held when the replay ends, she jumps again.

**Weak wood.** A red ~ is wood that won't bear her and the leaves that she carries. A move that would break a branch stops with a warning, and each branch that it would break is marked ### from fork to tip, on the map too. If you then press y, the branch and its buds are gone for good, and its leaves lie on the floor until night.

**Leaves.** A sprig's number is how many leaves it has. Once it's picked it leaves a bud, and is back after three nights. The view and the map show a bud as `.` with three nights to wait, `o` with two and `O` with one. If she has more than the joey's supper, she keeps up to five of the rest, which count toward the next supper.

**Rain.** It rains on days 2, 5 and 8. Each step, rung or jump then leaves 40 g more water in her fur, up to 800 g, so it pays to visit the thin branches first. A branch has to bear that move's water too, and the ~, the X and the warnings all allow for it. She dries overnight.

**Other keys.** Ctrl-C ends the game at once, and Ctrl-Z suspends it. Apart from `?`, any other combination with Ctrl, Alt or Shift acts like a key that has no job. It closes the help, the map or a question, or cuts a replay short. A terminal sends Alt with a key as Esc and then that key, so Esc and a second key within 50 ms are taken as Alt.

## What's proved
`stet prove` proves these rules about what happens in the game. It doesn't prove that the screen shows them truly, or that the game can't crash.

- A move that she can pay for ends where it was planned to, at the cost in the table, unless it stops with a warning. For a jump, that plan is the preview. Her energy stays between 0 and 150.
- A branch breaks only if it's too weak for her weight, and only when you press y at a warning. She's never left on one that's gone or can't bear her, and a step back toward the trunk never breaks hers.
- More weight, thinner wood or standing farther out never makes her sink less.
- Every jump and fall ends, at the first thing on its arc that catches her.
- Leaves eaten and leaves carried add up to leaves picked. A picked sprig is back after exactly three nights, unless its branch has broken.
- A night costs the joey a heart just if supper is short. She wakes dry, with the energy and the spare leaves that are given above.
- Water comes only from moves on rainy days, in the amounts that are given above, and counts toward her weight.
- No key combination or pasted text moves her, breaks a branch or answers yes.

## What's only tested
`stet test --scripts` checks the rest, with examples and with random games.

- Everything on the screen is only tested. That includes the X, the weak wood, a warning's marks, the numbers and buds, the replays and every message.
- So is how a key gets from the terminal to the game, and which action most keys ask for.
- Tests alone show that she makes the jump that she aimed and faced, how far each kind goes, where a step or a climb leads, and what's in reach.
- The same goes for how stiff and strong wood is, how a forest grows, the order in which sprigs come back, and the endings.
- A simple scripted player wins the first eight forests, and loses most of them if it can only climb and drop. Nothing shows that every forest can be won.

NOTES.md has the finer rules, and AGENTS.md is a guide to the code.
