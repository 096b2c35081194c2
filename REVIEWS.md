# Reviews

## 2027-01-07, of 053b030
Two small bugs, both in what the map draws. I found no wrong verdict, no panic and no replay that differed.

### Bugs
Both are at 80 by 24.

1. **The S vanishes from the map when the number of a mark on it gives way.**
   - Input: `--seed 1 --keys mmDwmddm`. Mark 1 is on the S, where the pencil starts, and mark 2 is 40 m east, in the next cell.
   - Right: the row reads `S2`. NOTES.md says that a mark's number that would run into a later one is left out, "and what was under it shows in its own colour". A top's • does come back like that, and without the first mark (`Dwmddm`) the row reads `S1`.
   - Seen: the row reads `⠘2`. Neither the S nor the 1 is on the map, so nothing shows where she set out. The review's summary has no S either (add `wwwwgy`).
2. **One top's height hides another top's •.**
   - Input: `--seed 63401`, and close the help. Look at the east edge, in the map's seventh row.
   - Right: both tops have their •, as they do at 160 by 50, which shows `•685⠒⠒682•`. NOTES.md lists what may hide a •, and a height isn't among them.
   - Seen: only `682•`. The 6 is on the higher top, which has neither its • nor its height. It's rare: of seeds 0 to 99,999, only this one does it on the whole map at that size.

### For the owner to decide
- **"No clear clue" doesn't say when hidden figures ruled the mark out.** With `--seed 3 --keys fDawwwwwwwmmawwwwwwwmmdwwwwwwwmmwwwwwwmmDaawtya`, she calls a false top 492 m from the summit, and is told that the review "found nothing on this leg that clearly rules the mark out", and to count her paces. Without the f, the figures at step 23 contradict the call. So a learner who hides the figures isn't told that the ground gave it away. This is the open question in NOTES.md.
- **The reach of a clue is a square, though the review says "within 40 m".** Ground in its corners, 57 m off, can excuse a mark. With `--seed 160 --keys awwmsmgyd`, the mark is 81 m out, she saw 9° where the map has 19°, and no grid point within 40 m of the mark could pass for that. It gets "no clear clue". Of 1,455 such verdicts on random walks, 28 were like this for the slope at the mark. It errs in her favour, and README.md now says so.
- **One n in the review throws the walk away.** It doesn't ask, and that walk's keys are never printed. After `--seed 1 --keys wwgy`, n and then q print only `--seed 2`.
- **With `NO_COLOR` set, a descent has no grey, and nothing warns her.** The crags are then missing from the map, against rule 12, though README.md does ask for colour.
- **The hut can stand on a crag,** as with seeds 3428 and 20603. Both can still be finished, but all the ground within 45 m of the hut is crag or is cut off by it, so she has only a thin ring to end a step in.

### What I tried
- Every seed that can be picked at random, 0 to 99,999. Each gives a mountain whose summit is named "top", with a lesser top nearer the S that's named so too, no false "top" on the summit's own side, and a way down to the hut.
- 1,500 random walks, up and down, with f among the keys. None of their 21,657 mark and clue pages panicked or cut its words short at 80 by 24, zoomed or not.
- The built program on a terminal: README.md's two walks, keys typed ahead through the help and the questions, Esc before other keys, marking twice, resizing down to 1 by 1 and back, 400 by 120, 16 colours, Ctrl-C, SIGTERM, SIGHUP, piped output, bad options, and n after the largest seed.
