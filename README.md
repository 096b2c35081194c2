# Not the Top Yet

This is a navigation trainer for hill walkers, who often mistake a shoulder of a mountain for its summit. You cross an invented mountain in mist, with a contour map, a compass and no position marker. Afterwards, a review shows where you really went, and the ground that should have warned you.

## Your first walk
You need a terminal of at least 80 by 24, with colour and a font that has Braille patterns.

    stet build
    tmp/main --seed 1

Leave out `--seed` for a random mountain. Space closes the help, and h brings it back.

You start at the S, and are looking for the summit, ▲. Beside the map is the mist, in which you are the @. Its arrows point downhill, and its eight *figures* say how far the ground 60 m away is above or below you. Under it, a notebook lists the slope at each step.

1. The line under the map says that the summit is on 077°. Press `D`, `a` and `a` to face 070°.
2. Press `w` eight times. Each step is about 30 m, and drifts a little.
3. You now have to mark where you think you are. Press `m` for the pencil, move it with `DDwwww`, and press `m` again.
4. Go on like that until you think that you're on the summit. Then press `t` and `y`, which marks the summit and opens the review.

| Key | Walking | Marking | Review |
|-|-|-|-|
| ↑ ↓, or w s | step, turn round | move the pencil 20 m | change clue |
| ← →, or a d | turn 10° | move the pencil 20 m | change page |
| the same with Shift | turn 90° | move it 100 m | |
| m, Enter or Space | pick up the pencil | mark this place | |
| Esc or x | | put the pencil down | |
| f | hide or show the figures | the same | |
| t, then y | call this the top (not on a descent) | | |
| g, then y | give up | | |
| n | | | next mountain |

z zooms the map, and q quits. The program then prints the seed and your keys, which repeat the walk or let you go on with it.

## Reading the review
This goes on with the walk above, and calls the top too soon:

    tmp/main --seed 1 --keys DaawwwwwwwwmDDwwwwmwwwwwwwwmDDwwwwmwwwwwwwwmDDwwwwmwwwwty

On the map, red is where you walked, blue is where you thought you did, and purple is both. The summary says "You stopped on a false top, 459 m west of the summit and 84 m below it", and lists your marks:

    mark     out
       1    27 m  right
       2    55 m  no clear clue
       3    86 m  contradicted
       4   459 m  contradicted

A mark is contradicted if there's a *clue* against it, which is something that you saw and that doesn't fit the mark. A wrong mark that has none gets "no clear clue". Press ← for the last mark's page. The X is your mark, and the @ is where you were. The first clue says that at step 22, at the !, you saw the ground fall W at 9°. Your mark puts that step at the ?, where it would fall SW at 20°. Press ↓ for the other clues.

## The way down
With `--descent` you start on the summit, and look for a hut, H, where the S was. Ground of 23° or more is a crag, which is grey on the map and a ^ in the mist. This walk ends on one, and ← then shows the mist that should have warned you:

    tmp/main --descent --seed 11 --keys DawwwwwwwwmDDddwwmwwwwwwwwmDDddWWmww

## Limits
- The notebook calls the bottom of a hollow "flat".
- A hut can stand on a crag, which leaves little room to reach it.
- Without colour, as under `NO_COLOR`, the map has no grey crags.
- n drops a walk's keys without asking. Only the last mountain's are printed.
- A small top may have no •, and one top's height can, rarely, hide another's •.

## What's proved
These hold on the way up and on the way down. They don't cover what's drawn, and they don't rule out a crash. Heights are kept at grid points 20 m apart, and you see the ground from the nearest one. Heights in the mist, and the distances that judge you, are rounded to the metre.

**The ground**
- The map and the mist have the same height at each grid point, and nowhere on the map is above the summit.
- The notebook keeps each step's whole view, and no other ground.
- No step is named "top" if a grid point in its view is more than 3 m up. On the summit's own grid point, it's named so just when six or more figures are below zero.

**The walk**
- A step drifts at most 6 m east or west of the notebook's reckoning, and 6 m north or south.
- You never go more than eight steps without a mark. What you saw and marked is never rewritten.
- A walk starts with the figures showing, and until the review only f hides or shows them. It never moves you, turns you, moves the pencil or makes a mark. A step's figures count as shown just when they were showing at some time while you stood there, and before the mark.
- The review is open just when the walk is over. It has your true track, which isn't given out before that.
- On a descent, a step leaves you cragfast just when the notebook gives its slope as 23° or more. Any other step gets you down just when it ends 60 m or less from the hut. Either ends the walk, with no new mark.
- The review has a crag to show just when you're cragfast. That crag was in your mist one step before, and wasn't under the @ unless that was your first step.

**The review.** A sight *rules a mark out* if no grid point near where the mark puts that step could pass for it. NOTES.md says how near, and how alike.
- A mark is "contradicted" just when it has a clue. It's "right" just when it's 40 m out or less, and then it has none.
- Every clue is something that you saw: a slope from the eight latest notebook entries, or the fence or two shown figures from where you made the mark. If you called it the top, the figures may be from any of your last 24 steps.
- Every clue rules the mark out, or else is from a place that you wrongly called the top, where a figure was above zero or the notebook didn't say "top".
- Each of those slopes that rules the mark out is cited. If a pair of those figures does, the last clue is such a pair, from the latest step that has one.
- A mark has a clue if you were less than 50 m from a side of the fence, and put it 100 m or more from that side. So has a wrong call of the top, if you'd been shown a figure above zero there, or the notebook didn't say "top". Other wrong marks may have none.
- A wrong mark with no clue names a step just when a pair of hidden figures rules it out, going back as far as for shown ones. It names the latest such step.
- On the way up, the summary says "on a false top" just for a top that's more than 60 m from the summit.

The compiler also checks that a seed and keys become a walk with no clock, terminal or outside source of chance.

## What's checked as it runs
Each mountain is checked to have a false top, and a summit that's at least 60 m inside the fence. Each step is checked to aim no more than 30 m along either axis. The proofs about the summit's name and the crag in your mist rely on these checks.

## What's only tested
- Everything that's drawn is only tested, by reading the screen back with its colours. That includes the contours, the grey of the crags, the mist, the hiding of its figures, the tracks and the review's words.
- So is the rule that no screen gives away where you are, and that a replay gives the same walk at any terminal size.
- So is what each key does, apart from what's said of f above. That includes where a mark goes, which heading a step takes, when a step is refused, and that f doesn't change where later steps end.
- Tests alone cover a slope's angle and direction, the compass, the other rules that name a landform, and that a seed always finds a mountain.
- They alone cover which of a step's pairs of figures is cited, that the summary describes your last step, and that your first step leaves the summit's grid point.

`stet prove` runs the proofs, and `stet test --scripts` runs the tests. AGENTS.md is a guide to the code.
