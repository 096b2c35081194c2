# Not the Top Yet

A navigation trainer for hill walkers. You cross an invented mountain in mist, with a contour map, a compass and no position marker. You see 60 m of ground, your steps drift, and at least every eight steps you mark where you think you are. When you say "this is the top", the review lays your real track over the one you believed, and shows the ground that should have warned you. Every mountain has a false top.

## Running it
It needs a terminal of at least 80 by 24, with colour and a font that has Braille patterns. A larger one gets a finer map.

    stet build
    tmp/main             # a random mountain
    tmp/main --seed 1    # a particular one

It opens with a page of help. When you quit, it prints the seed and the keys that you pressed, which repeat the walk or let you go on with it. This one ends on a false top, and opens its review:

    tmp/main --seed 1 --keys DaawwwwwwwwmDDwwwwmwwwwwwwwmDDwwwwmwwwwwwwwmDDwwwwmwwwwty

| Key | Walking | Marking | Review |
|-|-|-|-|
| ↑ ↓, or w s | step 30 m, turn round | move the pencil 20 m | change clue |
| ← →, or a d | turn 10° | move the pencil 20 m | change mark |
| the same with Shift | turn 90° | move it 100 m | |
| m, Enter or Space | pick up the pencil | mark this place | |
| Esc or x | | put the pencil down | |
| t, then y | say that this is the top | | |
| g, then y | give up | | |
| n | | | next mountain |

z zooms the map, h or ? shows the help, and q quits.

## What's proved
- The figures at the edge of the mist are the map's differences in height, to the nearest metre. The height that the map samples at a grid point is the one that the mist uses, and nowhere on the map is above the summit.
- Each notebook entry keeps the whole view from the grid point nearest to where you really were: the slope, the figures, and every grid point less than 64 m from it, at the map's height to the nearest metre. It holds no other ground.
- So no step of a walk is named "top" if one of those points is more than 3 m up, to the nearest metre. That the screen prints this name is only tested.
- A summit that's at least 60 m inside the fence is named "top" just when six or more of the figures round it are below zero.
- You drift from the notebook's reckoning by at most 6 m a step east or west, and 6 m north or south. You never go more than eight steps without a mark.
- The walk gives out its true track, and has a review, just when it's over.
- Each clue against a mark is a slope from the eight latest notebook entries, or two figures from the mist where you made the mark. Either no grid point within reach of where the mark puts that step could pass for it, or it's higher ground that you saw from what you called the top.
- A mark within 40 m of the truth has no clue against it.
- The summary's words for where you stopped are never "on a false top" for a distance of 60 m or less from the summit. Measuring that distance is only tested.

The compiler also checks that the code which turns a seed and keys into a walk uses no clock, terminal or outside source of chance.

## What's only tested
- Everything that's drawn: that contours lie at their heights, that the map doesn't move as you walk, and that each clue's words match the screen on which its mark was made.
- Working out a slope's angle, its direction and the rest of the rules that name a landform, the arrows in the mist, what counts as "could pass for", and that the reckoning follows your heading.
- That the review finds the clues that there are, and that mountains have false tops.
- That a replay gives the same walk, at any terminal size.
