# Notes

## Open questions about the spec
- **May a measurement be used at another time step?** The spec gives no way, but merging two lidar scans needs one. Here the author has to write `hold(x)`, which says that x stands still on the ground. It's refused for a transform, and in any frame that moves.
- **Is the geometry language an existing one?** The spec names none, so it's our own, and README.md describes it. It's checked and never run, and has no functions or loops.

## Rules that must always hold
1. Transforms compose only when the first one's destination is the second one's source, and a point or a direction only goes through a transform that starts from its frame.
2. Two points are never added, and values in different frames or from different time steps are never mixed.
3. A transform across a moving link is valid only for its own time step.
4. A fixed mounting holds at all times.
5. A suggested chain leads from the frame that I have to the frame that I need, with no detour.
6. If I paste a repaired line, it passes the check, and I was told what it assumes.
7. Code that keeps these rules is accepted.
