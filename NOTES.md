# Notes

## Rules that must always hold
1. Transforms compose only when the first one's destination is the second one's source, and it ends at the step where the second starts. A point or a direction only goes through a transform that starts from its frame.
2. Two points are never added, and values in different frames or from different time steps are never mixed.
3. A transform across a moving link is valid only for its own time step.
4. A fixed mounting holds at all times.
5. A suggested chain leads from the frame that I have to the frame that I need, with no detour.
6. If I paste a repaired line, it passes the check, and I was told what it assumes, including every step that was guessed.
7. Code that keeps these rules is accepted.
8. If all the steps that my line writes or uses are the same one, I'm never told that its time steps don't match, even with `motion` in it.
9. A repair keeps all of my code but its transforms. If it leaves out, replaces, inverts or reorders one, it tells me. It only gives up a measured transform, or a step that I wrote, if that can't be used.
10. A measured transform that my line names, with no step or at the needed one, is never replaced because of another's step, even in a line with a motion, however my line is grouped, and whichever operand comes first. The needed step is that of the point or direction that goes through it, or else the declared one. Beyond a motion, it's the step that the motion has on that side.
11. A point or a direction only gets from one step to another through `hold` or a motion.
12. How I group a pipeline never changes whether it passes, or its type when it does.
13. A repair never replaces or leaves out a motion, even within a group, and I'm told what each `motion` that it puts in assumes.
14. A repair never brings in a measurement that my line doesn't name.
15. Take a correct pipeline of named transforms and their inverses, with its type declared. If I write one of its ordinary transforms between different frames the wrong way round, the repair gives my pipeline back.
16. A held calibration can be used at any step, and is never replaced because of another's step.
17. A repaired line keeps each `hold` that I wrote, unless it tells me that it gave up the whole of it. A repair never puts `hold` around a transform.

## Other rules
These are the ones that README.md doesn't give. They use its terms, and the names in its examples.

### Reading a program
- A line ends at LF, CR LF or a bare CR, and so does a comment.
- Frames, steps and values share one set of names, across all the files. Only `then` is reserved.
- After a syntax error, later lines are checked only for syntax.
- A line with a repair counts as repaired for the lines below it, and for `--types`. A value with no repair keeps its declared type. If it has none, a line that uses it is checked no further.
- An expression may nest about 200 deep. Deeper is a syntax error. If a repaired line would be that deep, it isn't printed, and I'm told to split my line. It still counts as repaired for the lines below.
- There's no repair for a value of the wrong kind, or where only a transform from a frame to itself would do, since the language can't write that.

### What the surrounding code expects
- The frame that's expected of a value is the source of the transform that follows it, whether that's named or written out, or else the declared frame. It reaches into parentheses and arithmetic, and into `hold` if it's on the ground. It doesn't reach into `inverse`, `motion`, `length` or `dot`, and a transform whose own frames don't meet expects none.
- The other operand's frame only decides between leaving a transform out and inverting it. It reaches as far as an expected frame does. If that operand has a problem, the next one out is tried. In `a + b + c`, the other operand of `c` is all of `a + b`.
- Where a transform is expected to start goes by what enters its group, as that has been repaired so far. A declared point or direction has no source, so it expects no start.
- Inside `hold`, `motion`, `length` or `dot`, a declared type never calls for a `hold` or a `motion`, rules out a repair, or chooses between two steps. So a number is repaired in the same way wherever it's used, but for a guessed step.
- Arithmetic is repaired in the frame that's expected, or else the one nearer the root, and at the declared step, or else the later one. Each is chosen between the operands' own, and apart from the other. If both operands change, that's one problem, with the left one's notes first.

### Missing steps
- A transform that a repair leaves out still gives its step to the rest of the line. A value that a repair holds counts as being at its new step there, though `hold` itself would allow any.
- A guess is stated at the problem that makes it, and later repairs in the line may take that step without stating it again. The guess is the first of these that there is:
  - In an argument of `motion`, it's the nearest step on that argument's own side. So in `old_hit then motion(old_fix, car_to_road) then gps`, the link gets t. A side reaches as far as the next motion, through parentheses, `inverse` and arithmetic, and on to the declared type. It goes neither into nor out of `hold`, `length` or `dot`, and a step on a fixed link doesn't count. The step of a point, a direction or a motion that leads into the side comes before the nearest. So does a declared one, unless it's for an ordinary transform's end on the ground, or for a point or a direction whose line has another step just before the `motion`.
  - Inside `hold`, `motion`, `length` or `dot`, it's a step from outside the call, if one comes earlier or is in the declared type. A declared motion gives each argument of `motion` its own.
  - It's the first step that the line writes on a fixed link, even inside a call.
  - It's the last step that was declared, or else 0. So `motion(old_gps, car_to_road)` gets t.

### Transforms that are given up
- A measured transform, which may be one that a `let` names, can't be used if it's from another step than its value or its declared type, if the value is already in its destination and that's the frame that's expected, or if it would give a step to a transform that's declared with none. All that's underlined then goes, even a whole group in parentheses, unless just its stale parts are replaced.
- Stale parts are replaced before frames are mended or any `hold` is added. A link that an earlier repair put in is a part too. Where no step is declared, a part is replaced by just those of its links that are fixed to the declared frames. A part is left out if it has none, or if it's stale and leads from a frame to itself.
- A point or a direction is held until a stale transform's step if the declared type has that step, or the pipeline returns to the vehicle that it started from. The ground isn't a vehicle, since later lines could use a value that's held there at any step. A measured transform is then kept, unless it leads from a vehicle to the ground, since the value has to get there at its old step.
- When the first of two clashing transforms gives way, it's the one that's underlined, and a note about the second calls it "the next transform". If the first is replaced whole, and its destination isn't on the way to a measured second, the links go straight to that one's source.
- If no step is declared, and what goes through two clashing transforms has none, the one at the step of an earlier operand of `+` or `-` is kept.

### Motions
- The needed step of rule 10 shifts across every motion, even those that cancel. Once a repair swaps, inverts or adds a motion, a measurement whose step is no longer needed may be replaced. A declared step doesn't protect a measurement from a later motion as my point's own step does, since it can't be needed on both sides of that motion.
- In a group, a point or a direction reaches a motion at its own step, or that of the motion before, since a stale transform in between gives way.
- A side of `then` counts as a motion by its type. So a point that has come out of a motion isn't one, and may be held until its declared step.
- A group whose motions cancel is an ordinary transform, but where it would be replaced there's no repair, and where it would be left out for its frames, a chain goes in. A chain also goes in for a held transform with a motion in it, and there's no repair where that's out of a declared transform's reach.
- A `let`'s name for motions that cancel, or a `motion(P, Q)` with equal steps, may be replaced. If that leaves P or Q with no step, it becomes `P then inverse(Q)`, with a note.
- A motion gets chains to a declared ordinary transform if it would fit with that one's frames. So `let x: transform car -> road at t = inverse(wheel)` gains `then car_to_road[t-1]`.
- Inside `inverse`, a value enters two transforms at the second, so that's the step that it or a declared motion has to start at for them to be joined by `motion`.
