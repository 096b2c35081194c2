# Reviews

## 2027-01-07, of 053b030
Two small bugs, both in what the map draws. I found no wrong verdict, no panic and no replay that differed.

### Bugs
Both are at 80 by 24.

1. **The S vanishes from the map when the number of a mark on it gives way.**
   - Input: `--seed 1 --keys mmDwmddm`. Mark 1 is on the S, where the pencil starts, and mark 2 is 40 m east, in the next cell.
   - Right: the row reads `S2`. NOTES.md says that a mark's number that would run into a later one is left out, "and what was under it shows in its own colour". A top's • does come back like that, and without the first mark (`Dwmddm`) the row reads `S1`.
   - Seen: the row reads `⠘2`. Neither the S nor the 1 is on the map, so nothing shows where she set out. The review's summary has no S either (add `wwwwgy`).
2. **One top's height hides another top's •.**
   - Input: `--seed 63401`, and close the help. Look at the east edge, in the map's seventh row.
   - Right: both tops have their •, as they do at 160 by 50, which shows `•685⠒⠒682•`. NOTES.md lists what may hide a •, and a height isn't among them.
   - Seen: only `682•`. The 6 is on the higher top, which has neither its • nor its height. It's rare: of seeds 0 to 99,999, only this one does it on the whole map at that size.

### For the owner to decide
- **"No clear clue" doesn't say when hidden figures ruled the mark out.** With `--seed 3 --keys fDawwwwwwwmmawwwwwwwmmdwwwwwwwmmwwwwwwmmDaawtya`, she calls a false top 492 m from the summit, and is told that the review "found nothing on this leg that clearly rules the mark out", and to count her paces. Without the f, the figures at step 23 contradict the call. So a learner who hides the figures isn't told that the ground gave it away. This is the open question in NOTES.md.
- **The reach of a clue is a square, though the review says "within 40 m".** Ground in its corners, 57 m off, can excuse a mark. With `--seed 160 --keys awwmsmgyd`, the mark is 81 m out, she saw 9° where the map has 19°, and no grid point within 40 m of the mark could pass for that. It gets "no clear clue". Of 1,455 such verdicts on random walks, 28 were like this for the slope at the mark. It errs in her favour, and README.md now says so.
- **One n in the review throws the walk away.** It doesn't ask, and that walk's keys are never printed. After `--seed 1 --keys wwgy`, n and then q print only `--seed 2`.
- **With `NO_COLOR` set, a descent has no grey, and nothing warns her.** The crags are then missing from the map, against rule 12, though README.md does ask for colour.
- **The hut can stand on a crag,** as with seeds 3428 and 20603. Both can still be finished, but all the ground within 45 m of the hut is crag or is cut off by it, so she has only a thin ring to end a step in.

### What I tried
- Every seed that can be picked at random, 0 to 99,999. Each gives a mountain whose summit is named "top", with a lesser top nearer the S that's named so too, no false "top" on the summit's own side, and a way down to the hut.
- 1,500 random walks, up and down, with f among the keys. None of their 21,657 mark and clue pages panicked or cut its words short at 80 by 24, zoomed or not.
- The built program on a terminal: README.md's two walks, keys typed ahead through the help and the questions, Esc before other keys, marking twice, resizing down to 1 by 1 and back, 400 by 120, 16 colours, Ctrl-C, SIGTERM, SIGHUP, piped output, bad options, and n after the largest seed.

## 2027-01-07, of 9ce2871
The code is the same as in the review above, so its two bugs are still open. This one looked elsewhere, and found two more small ones, also in what the map draws. I found no wrong verdict and no panic.

### Bugs
1. **A mark on the ▲ wipes out the summit's height, though nothing is drawn in its place.**
   - Input: `--descent --seed 1 --keys mm`, at 80 by 24. That marks the summit, where the pencil starts and where she really is.
   - Right: the row still reads `▲999`. NOTES.md leaves a height out if a mark would partly cover it. This mark's number is one digit, on the ▲'s own cell, and is itself left out.
   - Seen: the ▲ stands alone, with neither 999 nor 1, zoomed or not. The mark takes an earlier mark's number with it too: `maam` shows `1▲999`, and `maammddm` shows only `▲`, with no 1, 2 or 999.
2. **At 80 by 25, a top on the south fence is written off the paper, in black on the terminal's own background.**
   - Input: `--seed 220`, at 80 by 25, and close the help. Look at the row under the map.
   - Right: `•1003` is on the map's paper, as it is at 80 by 24. NOTES.md lists what may hide a •, and the terminal's size isn't among them.
   - Seen: `•1003` is a row below the paper, with the colour (0, 0, 0) and no background, so a black terminal shows nothing. Of seeds 0 to 2,999, 14 have lettering off the paper at that size. A mark on that fence falls off the paper too, in blue, on any seed (`--seed 1 --keys mSSSSSSm`).

### For the owner to decide
- **Some tops have no •.** With `--seed 15 --keys Ddddddddwwwdw`, four steps from the S, all eight figures are below her and the notebook says "top". After `gy` the summary says "on a false top". But the nearest • is 877 m away, and the help says "• is a top", so a learner who trusts both would mark the wrong hill. Of seeds 0 to 999, 65 have such a place more than 100 m from any • or the ▲. Neither NOTES.md nor README.md says which tops get a •.
- **The bottom of a hollow is called "flat".** With `--seed 3 --keys ddddwwwwwwwwmmwwwwwwwwmmwwwwwwwwmmwddww`, all eight figures are above her, by 2 to 15 m. The notebook says "flat", and after `gy` the summary says "on flat ground". There's no name for a hollow. Of seeds 0 to 999, 79 have one that's called flat with a figure of 10 m or more.

### What I tried
- The whole map at ten sizes, tall and narrow among them, for seeds 0 to 999. No height hid a •, and no top lost its height. Nor was a • hidden in 23,328 zoomed views, which had tops in the middle and near the edges.
- The name of every grid point on 400 mountains, against the map's tops. Each of the 777 • is named "top".
- 60 random walks without f, up and down, on 64-bit seeds and at six sizes up to 300 by 24 and 80 by 60. Each ended on the same screen, colours included, as in the program from before f was added (69aa122). Another 60, with f, ended on the same text whether typed or replayed.
- 30 things that a terminal may send: the rxvt, keypad, kitty and xterm forms of keys, function keys, a paste with q in it, mouse and focus reports, the terminal's own replies, and bytes that aren't UTF-8. None was taken for a wrong key, though Alt and a letter count as Esc and that letter.
- Ctrl-Z and `fg` with the pencil in hand, Ctrl-L, `LANG=C`, and `TERM` set to xterm, screen, linux, vt100, dumb or nothing. The last two lose the crags' grey, as `NO_COLOR` does.
- Walks of about 90,000 steps, and of 60,000 marks. Each opened in half a second or less, answered a key within 50 ms, and took at most 261 MB.
