# Reviews

## 2027-01-08, at 161a4a2
I found no bug. Four things are for the owner to decide.

Keys are typed into a new game at 80 by 24, with the help closed, and _ is the space bar.

### For the owner to decide
1. **The main view can hide all of a branch's red wood.** In forest 118, after `2_l`, the last pace of her own branch is too weak, but leaves are drawn over it and none of it is red. At the start of forest 259 another sprig's number hides the weak tip to her right, and at the start of forest 10 a sound branch hides one. About one screen in 70 that had weak wood in view hid some branch's red entirely. A player who plans by the color can waste a trip, though she's still warned before anything breaks. README.md promises only that the map hides no weak wood. Should the main view promise that too?
2. **A few forests may be impossible to win,** as README.md warns. A search won all of forests 0 to 299. It found no win in 4279 or 41780, which have 46 and 44 leaves where 89 is usual, and which a random game can choose. That isn't a proof, since the search tries only the likeliest routes and breaks no wood. Should so poor a forest be skipped?
3. **One slip of a key can cost a lot.** Ctrl-C ends a game at once, with no question and nothing saved. Space held for about four seconds after `6` makes six springs, and takes 66 of her 150 energy. README.md says that games aren't saved, and that a held space jumps again.
4. **"Any key" leaves out some keys.** Ctrl-A, Ctrl-Left, Shift-Left and Shift-Tab don't close the help or the question at bedtime. Ctrl-A and Shift-Left don't cut a replay short either. So `z`, Shift-Left, `y` sleeps, though the question says "any other key to stay up". It's still on the screen when `y` is pressed.

### What I tried
- A separate model of the rules, which I wrote after reading the code, against the screen after each of about 640,000 keys in forests 0 to 299. Those were a won game in each forest, and three that turned to random play partway, in which 1,021 branches broke. They agreed on the top line, the preview's cost and height, the sag, the creak, the warnings, the sprig or bud in reach, the forecast and the endings. No sound wood was ever red.
- The built program in a terminal: most of the rain ticket's cases, a whole won game, the next forest, the lowest seed and bad seeds, sizes from 1 by 1 to 1000 by 300, a paste, Ctrl-Z and `fg`, and no terminal at all.

Two small things turned up. A branch that a warning would break can be below the view, so that only the map shows its ###, as in forest 208 after `4_hhfll2_5_4_f4_2_4_4_fh3_5_5_hh4_h4_3_4_5_zy3_hf1_llfll4_4_lfhhh5_zy3_h2_`. And at 60 by 18 the help is cut off, with a scroll bar, though the arrows close it.

## 2027-01-08, at 2035cb8
A second review, of what the first left out. I found no bug. Two more things are for the owner to decide, and keys are written as above.

### For the owner to decide
1. **Alt-y breaks a branch from behind the map or the help.** In forest 7, `2_ll` warns. After `m` or `?`, one press of Alt-y closes it and breaks the branch, since the game reads it as Esc and then y. A plain y only closes it. README.md says that no branch breaks while a dialog or the map is open, though she has been warned, and it's an unlikely key. Should Alt and a key be ignored, as Ctrl-A is?
2. **With few colors, the preview can look like real wood.** In forest 7, `2` shows the branch that would catch her as it will bend, in a dim color. With TERM=xterm, which gets 16 colors, that's the same yellow as sound wood, so the branch seems to fork. With NO_COLOR it looks like wood too, and only the map tells weak wood from sound. The X and the warnings are still right. README.md says only that the game is best with color. Should it ask for 256 colors?

### What I tried
- Every jump, both ways, from every place that bears her in forests 0 to 199, at four weights, two of them in the rain. That's 5.2 million jumps, which I checked against straight lines drawn along the branches and not against the game's rules. She never fell more than 6 cm through a branch that didn't catch her or break, went backward or below the floor, or rose by a drop. A spring from a rung always came back to it. By the camera's arithmetic, her feet were on an 80 by 24 screen in every frame of those replays.
- The view, a warning, the map, the help, both questions and a lost game, at every size up to 89 by 25. None panicked.
- The built program with true color, 256 colors, 16 and none, and the frames of a fall as pictures.
- The built program during a replay, with four signals, a closed terminal and 30 resizes. It put the terminal back after each signal, ended when the terminal closed, and drew the same screen after the resizes.
- Capitals, Enter, Esc, F5, other alphabets, a bad byte and a pasted `yy`, at a warning, the map, the help and the question at bedtime. None broke a branch or slept.
- Piped input and output, which it refuses with a message, and 40,000 random keys, after which it used under 4 MB. It takes no processor time while it waits, and a replay lasts as long at 400 by 110 as at 80 by 24.

One small thing turned up. With `--seed 1799423055123456789`, `zyzyzy` ends the game with its last key cut to "q …". A random forest's number is never that long.
