# Notes

## Rules that must always hold
1. Transforms compose only when the first one's destination is the second one's source, and it ends at the step where the second starts. A point or a direction only goes through a transform that starts from its frame.
2. Two points are never added, and values in different frames or from different time steps are never mixed.
3. A transform across a moving link is valid only for its own time step.
4. A fixed mounting holds at all times.
5. A suggested chain leads from the frame that I have to the frame that I need, with no detour.
6. If I paste a repaired line, it passes the check, and I was told what it assumes, including every step that was guessed.
7. Code that keeps these rules is accepted.
8. If all the steps that my line writes or uses are the same one, I'm never told that its time steps don't match, even with `motion` in it.
9. A repair keeps all of my code but its transforms. If it leaves out, replaces, inverts or reorders one, it tells me. It only gives up a measured transform, or a step that I wrote, if that can't be used.
10. A measured transform that my line names, with no step or at the needed one, is never replaced because of another's step, even in a line with a motion, however my line is grouped, and whichever operand comes first. The needed step is that of the point or direction that goes through it, or else the declared one. Beyond a motion, it's the step that the motion has on that side.
11. A point or a direction only gets from one step to another through `hold` or a motion.
12. How I group a pipeline never changes whether it passes, or its type when it does.
13. A repair never replaces or leaves out a motion, even within a group, and I'm told what each `motion` that it puts in assumes.
14. A repair never brings in a measurement that my line doesn't name.
15. Take a correct pipeline of named transforms and their inverses, with its type declared. If I write one of its ordinary transforms between different frames the wrong way round, the repair gives my pipeline back.
16. A held calibration can be used at any step, and is never replaced because of another's step.
17. A repaired line keeps each `hold` that I wrote, unless it tells me that it gave up the whole of it. A repair never puts `hold` around a transform.

## Other rules
- Steps with different names, or a named step and a numbered one, are never the same step.
- A fixed link may be given a step, as in `lidar_to_car[t]`, and still holds at all times. But a value that's declared `at t` is valid only at t, even a transform across fixed links.
- A transform that crosses a moving link and comes back keeps that link's step, unless it's held.
- Frames, steps and values share one set of names, across all the files. Only `then` is reserved.
- A line with a repair counts as repaired for the lines below it, and for `--types`. A value with no repair keeps its declared type. If it has none, a line that uses it is checked no further.
- A line ends at LF, CR LF or a bare CR, and so does a comment.
- After a syntax error, later lines are checked only for syntax.
- The frame that's expected of a value is the source of the transform that follows it, or else the declared frame. It reaches into parentheses and arithmetic, and into `hold` if it's on the ground. It doesn't reach into `inverse`, `motion`, `length` or `dot`, and a transform whose own frames don't meet expects none.
- If no frame is expected, the other operand of `+`, `-`, `dot` or `cross` decides between leaving a transform out and inverting it, and nothing else. It reaches as far as an expected frame does. One that has a problem doesn't count, and the next one out is tried. In `a + b + c`, the other operand of `c` is all of `a + b`.
- Arithmetic is repaired in the frame that the surrounding code expects, or else the one nearer the root, and at the declared step, or else the later one. Each is chosen between the operands' own, and apart from the other. If both operands change, that's one problem, with the left one's notes first.
- A transform from the wrong step is replaced by links at the value's step. `hold` is suggested instead if the declared type has the transform's step, or the pipeline returns to the vehicle that it started from. The ground isn't a vehicle, since later lines could use a value that's held there at any step. A measured transform is then kept, unless it leads from a vehicle to the ground, since the value has to get there at its old step.
- Inside `hold`, `motion`, `length` or `dot`, a declared type never calls for a `hold` or a `motion`, rules out a repair, or chooses between two steps.
- `hold(T)` has the source and destination of an ordinary transform T, and no step. A number, a motion or a transform across a moving link is refused, with no repair. T's parts may cross one and come back.
- Mistakes in T are repaired as any are inside `hold`, but its parts are never joined by `motion`, even inside a call. No step is needed there, whatever goes through `hold(T)`, so of two parts that clash, the second is replaced. If the repaired T can't be held, the line has no repair.
- To the code around it, `hold(T)` is one part, like a name with no step. It's measured unless T, once repaired, is made of the tree's links alone. If T has a motion in it, a chain goes in where it would be left out for its frames, and there's no repair where it's out of a declared transform's reach.
- A value that a repair holds counts as being at its new step for the rest of the line, though `hold` itself would allow any.
- If a repair needs a step and nothing gives one, it assumes the first one that the line writes on a fixed link, even inside a call, or else the last one declared, or else 0. Inside `hold`, `motion`, `length` or `dot`, it first tries a step from outside the call, if one comes earlier or is in the declared type. That's still a guess. A declared motion gives each argument of `motion` its own.
- Ahead of all those, an argument of `motion` guesses the nearest step on its own side. That side reaches as far as the next motion, through parentheses, `inverse` and arithmetic, and on to the declared type. It goes neither into nor out of `hold`, `length` or `dot`, and a step on a fixed link doesn't count.
- If that side has several steps, that of a point, a direction or a motion that leads into it comes before the nearest, and so does a declared one. A declared step doesn't if it's for an ordinary transform's end on the ground, or for a point or a direction whose line has another step just before the `motion`.
- A guess is stated at the problem that makes it. Later repairs in the line may take that step without stating it again.
- A measured transform is any that isn't made of the tree's links alone, and one that a `let` names counts too. It can't be used if it's from another step than its value or its declared type, if the value is already in its destination and that's the frame that's expected, or if it would give a step to a transform that's declared with none. All that's underlined then goes, even a whole group in parentheses, unless the next line applies.
- If a transform is from the wrong step, and has a measured part that can be used, only its stale parts are replaced, where they stand. Frames are mended, and any `hold` is added, after that. A link that an earlier repair put in is a part too.
- Where no step is declared, a part is replaced by just those of its links that are fixed to the declared frames. A part is left out if it has none, or if it's stale and leads from a frame to itself.
- When two transforms clash, the second gives way, unless it's at the needed step. Then the first is underlined and repaired, and a note about the second calls it "the next transform". If the first is replaced whole, and its destination isn't on the way to a measured second, the links go straight to that one's source.
- If no step is declared, and what goes through two clashing transforms has none, the one at the step of an earlier operand of `+` or `-` is kept.
- A measurement at my point's step isn't replaced to suit a motion that the point meets later, so that line has no repair. That goes for one inside `inverse` too. A declared step doesn't protect a measurement in this way, since it can't be needed on both sides of a motion.
- The needed step shifts across motions that cancel, as across any. Once a repair swaps, inverts or adds a motion, a measurement whose step is no longer needed may be replaced.
- Each pair is mended as it comes, even if that leaves a later clash with no repair, as in `old_gps then wheel then old_wheel`.
- What goes into a group counts as it has been repaired so far. A declared point or direction has no source, so it expects no start of a transform.
- A transform that a repair leaves out still gives its step to the rest of the line.
- A point or a direction that has picked up a step outside parentheses has that step, even if another is declared. So with t declared, `origin then est then gps` loses `gps`, and `origin then (est then gps)` keeps it.
- A point or a direction with no step only stops a motion from being inverted if a declared step agrees with that motion.
- In a group, a point or a direction reaches a motion at its own step, or that of the motion before, since a stale transform in between gives way.
- A side of `then` counts as a motion by its type. So a point that has come out of a motion is repaired like any other, and may be held until its declared step.
- A group whose motions cancel is an ordinary transform, but where it would be replaced there's no repair, and where it would be left out for its frames, a chain goes in. A `let`'s name for one, or a `motion(P, Q)` with equal steps, may be replaced. If that leaves P or Q with no step, it becomes `P then inverse(Q)`, with a note.
- A motion gets chains to a declared ordinary transform if it would fit with that one's frames. So `let x: transform car -> road at t = inverse(wheel)` gains `then car_to_road[t-1]`.
- Inside `inverse`, a value enters two transforms at the second, so that's the step that it or a declared motion has to start at for them to be joined by `motion`.
- There's no repair for a value of the wrong kind, or where only a transform from a frame to itself would do, since the language can't write that.
- An expression may nest about 200 deep. Deeper is a syntax error. If a repaired line would be that deep, it isn't printed, and I'm told to split my line. It still counts as repaired for the lines below.
