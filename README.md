# framecheck

A checker for vehicle geometry code. It infers the reference frame and time step of every point,
direction and transform, and suggests the conversions that are missing.

    stet build -o tmp/framecheck
    cd examples
    ../tmp/framecheck --types rig.geo drive.geo    # passes, and lists each value's type
    ../tmp/framecheck rig.geo mistakes.geo         # prints what's in mistakes.out

The files are read in order as one program, so a team can share one file of frames. `-` is standard
input. The exit code is 0 if the code passes, 1 if it has problems, and 2 if it couldn't be read or
the report couldn't be written.

    mistakes.geo:2:23: error: frames don't match: a point in lidar at t is followed by a transform car -> road at t
      | let on_map = hit then car_to_road[t]
      |                       ^^^^^^^^^^^^^^
      chain: lidar -> car, by lidar_to_car
      repaired: let on_map = hit then lidar_to_car then car_to_road[t]

A repaired line passes the check, but only you know what you meant, so read any `assumes:` line
before you paste it. **Mistakes are mended a pair at a time,** so a line such as
`hit then gps then calib`, or one with two mistakes in one place, may get a roundabout repair that
you didn't mean.

If a transform that's written in several parts is from the wrong step, and has a measured part that
can still be used, only the stale parts are replaced. So `hit then (calib then old_gps)` becomes
`hit then (calib then car_to_road[t])`. A name that a `let` gave is one part, though. After
`let both = calib then old_gps`, the repair of `hit then both` replaces all of `both`, and loses
`calib`.

When two transforms clash, and the second is at the step that's needed, the first is repaired. The
needed step is that of the point or direction that goes through them both, or else the declared one.

If a value is already in a transform's destination, the transform is left out if that frame is
expected, and inverted if not. Where nothing else expects a frame, the other operand of `+`, `-`,
`dot` or `cross` decides, provided that it has no problem of its own.

A link that doesn't start where its value is may lead to a frame that the value has already been
through. If it lies on the way from the value's frame to the expected one, and leads that way, it's
kept, and the missing chain goes before it. If no frame is expected, the link's own destination
counts. Otherwise it's left out.

If a repair needs a step that its value lacks, it takes the nearest one that the value is combined
with. It works outward from the value, an operator at a time, until the other operand has a step,
which may be written there or belong to a name. If that operand has several, and comes later in the
line, the first counts. If it comes earlier, the step that it has once it's repaired counts.
- A step in the declared type comes first, unless an earlier operand has one, or the operand that the
  value doesn't match does. But it does come before an earlier operand of arithmetic, if the value's
  pipeline has a measured transform at the declared step.
- The search goes neither into nor out of `hold`, `length` or `dot`, nor out of an argument of `motion`.
- A motion gives the step on the side where the value meets it, even if another is declared. If a
  `motion` lacks that step, one on the value's side of it comes before any beyond it.
- If it finds nothing, the repair guesses a step, and says so in an `assumes:` line. A step on a
  fixed link is only ever a guess. The line's first is tried before the last declared step, or 0.

## A transform that's the wrong way round

These rules are for two transforms whose steps meet across `then`, and whose frames don't. Here
`calib` leads from lidar to car, `gps` from car to road, and `wheel` is a motion of the car.

- If the second is ordinary, and both have the same destination, the second is inverted, or left out
  if that frame is expected. That holds after a motion too, so `calib then wheel then calib` becomes
  `calib then wheel then inverse(calib)`.
- If the first is ordinary, and both have the same source, the first may be inverted as a whole, so
  that `inverse(calib) then gps` becomes `calib then gps`. That depends on where it's expected to
  start: in the frame of what goes into its group, or else in the declared source. Neither reaches
  into `inverse`, `motion` or a held transform from outside.
  - If it's expected to start in its own destination, it's inverted, ahead of any other repair.
  - If no start is expected, it's inverted only where the repair would otherwise just put a chain
    between the two.
  - If any other start is expected, it isn't inverted.

**Which of two transforms is wrong can only be guessed.** `calib then calib` becomes
`calib then inverse(calib)`, though you may have meant the reverse. Declaring the type helps. Then,
if a pipeline of names and their inverses is right but for one ordinary transform that's the wrong
way round between two frames, the repair gives your pipeline back.

## The language

Each line has one statement, and `#` starts a comment. A name is declared once, before it's used.

    frame road                            # the root, which stands for the ground
    frame car in road moving              # declares car_to_road[STEP]
    frame lidar in car fixed              # declares lidar_to_car
    frame radar in car fixed as mount     # declares mount, from radar to car
    step t                                # now t, t-1, t+2 and so on are steps, as 0 and 17 are

    input hit: point in lidar at t        # a measurement
    input gps: transform car -> road at t
    input wheel: transform car at t-1 -> car at t   # a motion
    input speed: number
    let ahead: direction in car = (1, 0, 0)   # with no step, it's valid at all times
    let on_map = hit then lidar_to_car then gps
    let next: point in car at t = (hit then lidar_to_car) - ahead * speed / 10

| Expression | Meaning |
|-|-|
| `x then T` | Applies T to a point or a direction in T's source frame |
| `S then T` | Composes two transforms. S's destination has to be T's source |
| `inverse(T)` | T, the other way. A motion's steps are swapped too |
| `motion(P, Q)` | The motion from P's source and step to Q's. Both are ordinary transforms with steps, to one frame on the ground |
| `p - q` | The direction between two points |
| `p + d`, `d + p`, `p - d` | A point, moved. Two points can never be added |
| `d + e`, `d - e`, `-d`, `d * n`, `n * d`, `d / n`, `cross(d, e)`, `unit(d)` | Directions |
| `dot(d, e)`, `length(d)`, and arithmetic on numbers | Numbers, which have no frame or step |
| `hold(x)` | Your word that a point or a direction stands still on the ground, so that it's valid at all times. Only fixed links may lie between its frame and the root |
| `hold(T)` | Your word that an ordinary transform doesn't change, so that it has no step. Only fixed links may lie between its source and its destination |

`then` binds more loosely than arithmetic. Operands have to be in one frame, and those that have a
step have to have the same one. A transform across a moving link always has a step.

## Keeping a calibration

A transform that was estimated at one step is only valid there, so `hit then est` is refused at t,
and repaired to use `lidar_to_car`. To go on using the estimate, hold it. A repair never does that
for you. This is examples/calibration.geo:

    input est: transform lidar -> car at t-1              # from the estimator
    let mount = hold(est)                                 # transform lidar -> car, with no step
    let on_map = hit then mount then car_to_road[t]

    # Or work it out from two fixes of one moment.
    input old_fix: transform lidar -> road at t-1
    input old_gps: transform car -> road at t-1
    let found: transform lidar -> car = hold(old_fix then inverse(old_gps))
    let gap = length((hit then found) - (hit then mount))

- A number or a motion can't be held, and nor can a transform across a moving link, such as
  `old_gps`. Those get no repair.
- Mistakes in T are repaired inside `hold(T)`. Its parts are never joined by `motion`, so the one
  that gives way is replaced.
- To the code around it, `hold(T)` is one part, like a name with no step. A repair may invert it or
  leave it out, but only as a whole. It's measured unless T is made of the tree's links alone.

## Motion between time steps

A `transform car at t-1 -> car at t` is a *motion*. It carries what stands still on the ground from
one frame and step to another. This is examples/odometry.geo:

    input old_gps: transform car -> road at t-1       # the last fix
    input wheel: transform car at t-1 -> car at t     # from the wheels
    input icp: transform lidar at t-1 -> lidar at t   # from matching two scans

    # Seed the scan match from the wheels, and see how well it fits.
    let seed: transform lidar at t-1 -> lidar at t = lidar_to_car then wheel then inverse(lidar_to_car)
    let residual = length(hit - (old_hit then icp))

    # Dead reckoning: go back to where the car was, and from there to the road.
    let pose: transform car -> road at t = inverse(wheel) then old_gps
    let on_map = hit then lidar_to_car then pose

    # When a new fix comes, compare the wheels with how the car really moved.
    input gps: transform car -> road at t
    let ego = motion(old_gps, gps)
    let slip: transform car -> car at t-1 = wheel then inverse(ego)

- A point or a direction goes in at the first step, or with none, and comes out at the second.
- Transforms compose if the first ends at the step where the second starts. An ordinary one starts
  and ends at its step, and one with no step takes the step that it meets.
- With equal steps, written or inferred, it's an ordinary transform, as `slip` is.
- A declared motion needs a value with the same frames and steps, so a fixed mounting never fits.
- A motion with an end on the ground also fits an ordinary transform that's declared at its other
  end's step, as `pose` is.

If only frames differ, beside a motion or against its declared type, chains go in, unless an ordinary
transform is the wrong way round, as above. One before the motion is at its first step, and one
after it is at its second. If steps clash across `then`, and either side is a motion, the repair is
the first of these that applies:
1. Swap two transforms, if frames and steps then meet.
2. Invert the second, if steps then meet, and then mend frames. But a point or a direction that's
   already at the declared step gets no repair.
3. Invert the first, if frames and steps then meet.
4. Replace the ordinary transform, as any stale one is, at the step where it meets the motion. But a
   measurement at the step of the value that goes through it is kept, with no repair.

A motion isn't inverted if your point or direction already reaches it at its first step. The next
repair that applies is used, so `old_hit then (icp then est then gps)` only has `est` replaced.

**Any other mismatch with a motion's steps, or a declared motion's, is reported with no repair.** A
repair never replaces or leaves out a motion, even in a group whose steps cancel. Nor does it bring
in a measurement that your line doesn't name, so it won't find the odometry that you left out.

Two ordinary transforms that meet on the ground at different steps are joined by `motion`, if a
motion with those steps is declared, or they leave a vehicle and return to it. So
`old_gps then inverse(gps)` becomes `motion(old_gps, gps)`, with an `assumes:` line. They aren't
joined inside a held transform, if an ordinary transform is declared, or if the value that goes
through them has another step than the first's.

An argument of `motion` that lacks a step takes the one that your line has on its side of the motion,
and states it as a guess. So in `old_hit then motion(old_fix, car_to_road) then gps`, the link gets t.
With no step on that side, it's guessed like any other, so `motion(old_gps, car_to_road)` gets t too.

## How sure it is

Proved, of the typing rules and the frame tree:
- Two transforms compose, and a point or a direction goes through a transform, exactly when their
  frames meet and their steps don't differ there. The result has the frames and steps given above.
- `(a then b) then c` passes exactly when `a then (b then c)` does, and has the same type.
- `motion` takes just the arguments in the table, and leads from the first's source and step to the
  second's.
- `inverse` and the arithmetic in the table are accepted exactly when their operands' frames and
  steps agree, and give the sort of value that's listed. There's no other arithmetic, so two points
  are never added, and a point is never scaled or negated.
- A fixed link is valid at every step, and a moving link only at its own. No operation or declared
  type gives a transform across a moving link that has no step.
- Only `hold` frees a point or a direction from its step. It accepts any that's on the ground, and
  no other. Only a motion takes one to another step.
- `hold` accepts an ordinary transform exactly when no moving link lies between its frames, and never
  accepts a number or a motion. The result has the same frames. It takes a point or a direction from
  any step, and leaves it at that step.
- A value fits a declared type exactly when they have the same sort and frames, and the value has
  the declared step or none. If either is a motion, it fits exactly as the section above says.
- There's a chain between any two different frames. It follows declared links, visits no frame
  twice, and composes to a transform from the first frame to the second.

A number has no frame or step, so these rules don't follow a value through `dot` or `length`.
Coordinates that you build from such numbers have whatever frame and step you declare.

Proved, of a line that has been parsed, with no syntax error above it:
- An `input` passes exactly when its name is new, its frames and steps have been declared, and it has
  a step if it's a transform across a moving link.
- A `let` passes exactly when its name is new and every part of it keeps the typing rules, and it
  then has the type that they give (src/typing.stet).
- A `let` that breaks a rule gets a problem, provided that no earlier declaration was refused.
- Once an `input` or a `let` passes or is repaired, later lines see it with that type, and no line
  changes it.

The proofs stop there. They take as given what the parser read, whether a name has been declared, and
which frame, link or step is meant by `car`, `car_to_road` or `t-1`. They say nothing of what a repair
does, what's printed or the exit code, and they don't rule out a panic.

Only tested: splitting and parsing lines, declaring and looking up frames, links and steps, every
choice that a repair makes, and all that's printed. Random programs on random trees use every form
of expression, named and numbered steps, and earlier `let`s. On those, with motions and without:
- The checker accepts the same lines as a separate model, which shares only its parser.
- Each repaired line is checked again, and is run on coordinates to see that it gives the right place.
- A repaired line is the written one with just the changes that its notes list. It only gives up a
  measured transform or a written step for a reason in NOTES.md.
- In a transform whose frames meet, each measured part with no step, or at the needed one, is kept,
  unless no step is declared and it's beyond a moving link. Keeping it while frames are mended too is
  only tested on examples.
- That holds in a line with a motion too, with the step that's needed on each side of it. If a repair
  swaps, inverts or joins transforms, it covers the parts whose step is needed both before and after,
  but for any that's then left out for its frames. With no point or direction, no step is needed
  between two motions that don't meet, or before one that doesn't start where a declared motion does.
- With one ordinary transform of a correct, declared pipeline the wrong way round, the repair gives
  that pipeline back, however it's grouped, and underlines just that transform.
- Of two measurements whose steps meet, the first is inverted just when the rules above say so.
- A repair keeps every motion, brings in no measurement, and states what each `motion` that it puts
  in assumes.
- Of two names, one of them a motion, a mismatch gets the first repair that applies, or none.
- A repair keeps each held transform, unless a note gives up the whole of it, and holds no other.
- A held estimate is checked and repaired just as a measured name with no step is.
- If a point or a direction goes through a group that's right but for one stale transform, and has a
  step or a declared one, nothing is inverted, unless the repair swaps or joins transforms. If it
  puts in no `hold` either, no other measurement is lost.
- Where a direction with no step goes through measurements at the declared step, the same ones are
  kept whichever operand of `+`, `-` or `cross` it is.
- A line about one step is never told that its steps don't match, even with `motion` in it.

These are tested on random programs whose only motions are those that a repair puts in:
- Each `hold` that a repair puts in is stated, with its frame and both steps. So is each guessed
  step, even in a line whose steps clash. A line about one moment is repaired at that moment.
- A value's repair is the same whether the transform after it is named or written out, and a number's
  is the same wherever it's used, but for a guessed step.
- The other operand decides between leaving a transform out and inverting it as a declared frame does.
- Links that are missing after a measurement are put back, and those that follow them are kept.
- Arithmetic is repaired in the expected frame, or else the one nearer the root, whatever its steps.
- If only fixed links have steps, the first of those is the guess.
- A mistake in a calibration is mended inside its `hold`, and never by `motion`.
- Each chain goes the shortest way, and each problem and note is printed, whatever the line endings.

On random drives of one vehicle, an argument of `motion` with no step gets the one on its own side.

Beyond that, which frame or step a repair prefers is only tested on examples. So is
whether a transform is left out or inverted, when the value is already in its destination, and
whether two transforms are joined by `motion`. So are the rules that a held transform of links alone
isn't measured, and that one whose motions cancel is never given up.

Checked at run time: every repair is typed by the same rules as your own code before it's printed,
and one that's deeply nested is parsed again.
