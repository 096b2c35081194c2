# Not the Top Yet

A navigation trainer for hill walkers, which runs in a terminal. SPEC.md describes it.
