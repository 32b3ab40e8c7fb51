# Reviews

## 2027-01-08, at 161a4a2
I found no bug. Four things are for the owner to decide.

Keys are typed into a new game at 80 by 24, with the help closed, and _ is the space bar.

### For the owner to decide
1. **The main view can hide all of a branch's red wood.** In forest 118, after `2_l`, the last pace of her own branch is too weak, but leaves are drawn over it and none of it is red. At the start of forest 259 another sprig's number hides the weak tip to her right, and at the start of forest 10 a sound branch hides one. About one screen in 70 that had weak wood in view hid some branch's red entirely. A player who plans by the color can waste a trip, though she's still warned before anything breaks. README.md promises only that the map hides no weak wood. Should the main view promise that too?
2. **A few forests may be impossible to win,** as README.md warns. A search won all of forests 0 to 299. It found no win in 4279 or 41780, which have 46 and 44 leaves where 89 is usual, and which a random game can choose. That isn't a proof, since the search tries only the likeliest routes and breaks no wood. Should so poor a forest be skipped?
3. **One slip of a key can cost a lot.** Ctrl-C ends a game at once, with no question and nothing saved. Space held for about four seconds after `6` makes six springs, and takes 66 of her 150 energy. README.md says that games aren't saved, and that a held space jumps again.
4. **"Any key" leaves out some keys.** Ctrl-A, Ctrl-Left, Shift-Left and Shift-Tab don't close the help or the question at bedtime. Ctrl-A and Shift-Left don't cut a replay short either. So `z`, Shift-Left, `y` sleeps, though the question says "any other key to stay up". It's still on the screen when `y` is pressed.

### What I tried
- A separate model of the rules, which I wrote after reading the code, against the screen after each of about 640,000 keys in forests 0 to 299. Those were a won game in each forest, and three that turned to random play partway, in which 1,021 branches broke. They agreed on the top line, the preview's cost and height, the sag, the creak, the warnings, the sprig or bud in reach, the forecast and the endings. No sound wood was ever red.
- The built program in a terminal: most of the rain ticket's cases, a whole won game, the next forest, the lowest seed and bad seeds, sizes from 1 by 1 to 1000 by 300, a paste, Ctrl-Z and `fg`, and no terminal at all.

Two small things turned up. A branch that a warning would break can be below the view, so that only the map shows its ###, as in forest 208 after `4_hhfll2_5_4_f4_2_4_4_fh3_5_5_hh4_h4_3_4_5_zy3_hf1_llfll4_4_lfhhh5_zy3_h2_`. And at 60 by 18 the help is cut off, with a scroll bar, though the arrows close it.
