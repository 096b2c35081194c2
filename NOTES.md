# Notes

## Open questions
- The spec doesn't say how near a guess has to be to count as right. Here it's 40 m, for a mark and for the summit alike.
- The spec doesn't list an altimeter, so there's none: the mist shows heights only relative to the walker's feet.

## Rules that must always hold
1. The map never lies: its contours and the slopes I see in the mist come from the same heights, and nothing on it is higher than the summit.
2. Nothing tells me where I really am until the walk is over.
3. My steps drift, but only a little.
4. The review calls my guess contradictory only by citing something that I was shown before I made it.
5. A guess that was right is never called contradictory.
6. The same seed and keys give me exactly the same walk.
