# framecheck

Driving simulation code mixes positions that are measured from the road, from the car and from each
of its sensors, and they all look like three numbers. framecheck finds the places where they're
mixed up. You declare a tree of frames, and write your geometry in a small language. It infers the
frame and time step of every point, direction and transform, reports each mismatch, and suggests the
conversions that would repair it. It only checks your code, and never runs it or changes your files.

## Running it

First declare your frames and measurements. This is examples/rig.geo:

    # The frames of a test vehicle, and of a truck that it follows.
    frame road
    frame car in road moving
    frame lidar in car fixed
    frame camera in car fixed
    frame truck in road moving

    step t

    let bumper: point in car = (3.8, 0, 0.5)
    let hitch: point in truck = (-6.2, 0, 0.9)
    input hit: point in lidar at t
    input old_hit: point in lidar at t-1
    input ray: direction in camera at t

Then write some code. `then` applies a transform, and each frame comes with a *link*, which is the
transform to its parent. A link that moves needs a time step. This is examples/scan.geo:

    # One correct line, and one that forgets a conversion. Check it after rig.geo.
    let in_car = hit then lidar_to_car
    let on_map = hit then car_to_road[t]

Build the command, and give it both files:

    stet build -o tmp/framecheck
    cd examples
    ../tmp/framecheck rig.geo scan.geo

It prints this report:

    scan.geo:3:23: error: frames don't match: a point in lidar at t is followed by a transform car -> road at t
      | let on_map = hit then car_to_road[t]
      |                       ^^^^^^^^^^^^^^
      chain: lidar -> car, by lidar_to_car
      repaired: let on_map = hit then lidar_to_car then car_to_road[t]

    Found 1 problem.

Each problem gives its file, line and column, says what doesn't match, and underlines the code at
fault. The lines below that say how to mend it:

| Line | What it tells you |
|-|-|
| `chain:` | These links lead from the frame that you have to the one that you need. |
| `help:` | There's something else to change, such as a transform to invert or to leave out. |
| `assumes:` | The repair is only right if this is true. It may have guessed a step, for instance. |
| `repaired:` | This is your line with all of its problems mended. It's missing if one has no repair. |

A repaired line passes the check, but only you know what you meant, so read any `assumes:` line
before you paste it. examples/mistakes.geo has more mistakes, and mistakes.out is its report.

The files are read in order as one program, so a team can share one file of frames. `-` is standard
input, and `--types` also lists each value's type, as in
`../tmp/framecheck --types rig.geo drive.geo`. The exit code is 0 if the code passes, 1 if it has
problems, and 2 if it couldn't be read or the report couldn't be written.

## The language

Each line has one statement, and `#` starts a comment. A name is declared once, before it's used.

    frame road                            # the root, which stands for the ground
    frame car in road moving              # declares car_to_road[STEP]
    frame lidar in car fixed              # declares lidar_to_car
    frame radar in car fixed as mount     # declares mount, from radar to car
    step t                                # now t, t-1, t+2 and so on are steps, as 0 and 17 are

    input hit: point in lidar at t        # a measurement
    input gps: transform car -> road at t
    input wheel: transform car at t-1 -> car at t   # a motion
    input speed: number
    let ahead: direction in car = (1, 0, 0)   # with no step, it's valid at all times
    let on_map = hit then lidar_to_car then gps
    let next: point in car at t = (hit then lidar_to_car) - ahead * speed / 10

| Expression | Meaning |
|-|-|
| `x then T` | Applies T to a point or a direction in T's source frame |
| `S then T` | Composes two transforms. S's destination has to be T's source |
| `inverse(T)` | T, the other way. A motion's steps are swapped too |
| `motion(P, Q)` | The motion from P's source and step to Q's. Both are ordinary transforms with steps, to one frame on the ground |
| `p - q` | The direction between two points |
| `p + d`, `d + p`, `p - d` | A point, moved. Two points can never be added |
| `d + e`, `d - e`, `-d`, `d * n`, `n * d`, `d / n`, `cross(d, e)`, `unit(d)` | Directions |
| `dot(d, e)`, `length(d)`, and arithmetic on numbers | Numbers, which have no frame or step |
| `hold(x)` | Your word that a point or a direction stands still on the ground, so that it's valid at all times. Only fixed links may lie between its frame and the root |
| `hold(T)` | Your word that an ordinary transform doesn't change, so that it has no step. Only fixed links may lie between its source and its destination |

`then` binds more loosely than arithmetic. Operands have to be in one frame, and those that have a
step have to have the same one. Steps with different names, or a named step and a numbered one, are
never the same. A value fits a declared type if they have the same sort and frames, and the value
has the declared step or none. Motions have their own rules, below.

A transform across a moving link always has a step, and keeps it even if it crosses back, unless
it's held. A fixed link holds at all times, even if you give it a step, as in `lidar_to_car[t]`. But
a value that's declared `at t` is valid only at t, even if it's a transform across fixed links.

A number has no frame or step, so the checker doesn't follow a value through `dot` or `length`.
Coordinates that you build from such numbers have whatever frame and step you declare.

### Motion between time steps

A `transform car at t-1 -> car at t` is a *motion*. It carries what stands still on the ground from
one frame and step to another. Any other transform is *ordinary*. This is from
examples/odometry.geo:

    input old_gps: transform car -> road at t-1       # the last fix
    input wheel: transform car at t-1 -> car at t     # from the wheels
    input icp: transform lidar at t-1 -> lidar at t   # from matching two scans

    # Seed the scan match from the wheels, and see how well it fits.
    let seed: transform lidar at t-1 -> lidar at t = lidar_to_car then wheel then inverse(lidar_to_car)
    let residual = length(hit - (old_hit then icp))

    # Dead reckoning: go back to where the car was, and from there to the road.
    let pose: transform car -> road at t = inverse(wheel) then old_gps
    let on_map = hit then lidar_to_car then pose

    # When a new fix comes, compare the wheels with how the car really moved.
    input gps: transform car -> road at t
    let ego = motion(old_gps, gps)
    let slip: transform car -> car at t-1 = wheel then inverse(ego)

- A point or a direction goes in at the first step, or with none, and comes out at the second.
- Transforms compose if the first ends at the step where the second starts. An ordinary one starts
  and ends at its step, and one with no step takes the step that it meets.
- With equal steps, written or inferred, it's an ordinary transform, as `slip` is.
- A declared motion needs a value with the same frames and steps, so a fixed mounting never fits.
- A motion with an end on the ground also fits an ordinary transform that's declared at its other
  end's step, as `pose` is.

### Keeping a calibration

A transform that was estimated at one step is only valid there, so `hit then est` is refused at t,
and repaired to use `lidar_to_car`. To go on using the estimate, hold it. A repair never does that
for you. This is from examples/calibration.geo:

    input est: transform lidar -> car at t-1              # from the estimator
    let mount = hold(est)                                 # transform lidar -> car, with no step
    let on_map = hit then mount then car_to_road[t]

    # Or work it out from two fixes of one moment.
    input old_fix: transform lidar -> road at t-1
    input old_gps: transform car -> road at t-1
    let found: transform lidar -> car = hold(old_fix then inverse(old_gps))
    let gap = length((hit then found) - (hit then mount))

A number or a motion can't be held, and nor can a transform across a moving link, such as `old_gps`.
Those get no repair. The parts of a held transform may cross a moving link and come back, as they do
in `found`.

## How a repair is chosen

You don't need these rules to use the checker, but they explain why it suggests what it does.
NOTES.md has the rules that every repair keeps, and the finest of the tie-breaks.

A transform is *measured* if it isn't made of the tree's links alone, and *stale* if it's from the
wrong step. The examples use these names, as well as those in rig.geo:

    input origin: point in lidar
    input calib: transform lidar -> car
    input est: transform lidar -> car at t-1
    input gps: transform car -> road at t
    input old_gps: transform car -> road at t-1
    input old_fix: transform lidar -> road at t-1
    input wheel: transform car at t-1 -> car at t
    input old_wheel: transform car at t-2 -> car at t-1
    input icp: transform lidar at t-1 -> lidar at t

### Limits

- **Mistakes are mended a pair at a time.** So a line such as `hit then gps then calib`, or one with
  two mistakes in one place, may get a roundabout repair that you didn't mean. Mending one pair may
  also leave a later clash with no repair, as in `old_gps then wheel then old_wheel`.
- **Which of two transforms is wrong can only be guessed.** `calib then calib` becomes
  `calib then inverse(calib)`, though you may have meant the reverse. Declaring the type helps, as
  rule 15 in NOTES.md says.
- **A name that a `let` gave is one part.** After `let both = calib then old_gps`, the repair of
  `hit then both` replaces all of `both`, and loses `calib`.
- **A point or a direction that has picked up a step outside parentheses has that step,** even if
  you declare another. With t declared, `origin then est then gps` has t-1 when it gets to `gps`,
  and so loses it. `origin then (est then gps)` keeps it.
- **A repair never brings in a measurement that your line doesn't name,** so it won't find the
  odometry that you left out.

### Frames that don't meet

Usually the missing chain goes in. But if a value is already in an ordinary transform's destination,
that transform is left out if the frame is expected, and inverted if not. Where nothing else expects
a frame, the other operand of `+`, `-`, `dot` or `cross` decides, provided that it has no problem of
its own. The value may be another transform, or a motion, so `calib then wheel then calib` becomes
`calib then wheel then inverse(calib)`. Failing that, two ordinary transforms are swapped if the
second ends where the first starts.

If two transforms have the same source, their steps meet, and the first is ordinary, then the first
may be inverted as a whole. So `inverse(calib) then gps` becomes `calib then gps`. That depends on
where it's expected to start, which is the frame of what goes into its group, or else the declared
source. Neither reaches into `inverse`, `motion` or a held transform from outside.
- If it's expected to start in its own destination, it's inverted, ahead of any other repair.
- If no start is expected, it's inverted only where the repair would otherwise just put a chain
  between the two.
- If any other start is expected, it isn't inverted.

A link that doesn't start where its value is may lead to a frame that the value has already been
through. If it lies on the way from the value's frame to the expected one, and leads that way, it's
kept, and the missing chain goes before it. If no frame is expected, the link's own destination
counts. Otherwise it's left out. Any other link is replaced by the links to its destination, if it
would only undo the end of the chain before it.

### Stale transforms

A stale transform is usually replaced by links at its value's step. If it's written in several
parts, and has a measured part that can still be used, only the stale parts are replaced, where they
stand. So `hit then (calib then old_gps)` becomes `hit then (calib then car_to_road[t])`.

When two transforms clash, the second gives way, unless it's at the *needed* step. Then the first is
repaired. The needed step is that of the point or direction that goes through them both, or else the
declared one.

### Missing steps

If a repair needs a step that its value lacks, it takes the nearest one that the value is combined
with. It works outward from the value, an operator at a time, until the other operand has a step,
which may be written there or belong to a name. If that operand has several, and comes later in the
line, the first counts. If it comes earlier, the step that it has once it's repaired counts.
- A step in the declared type comes first, unless an earlier operand has one, or the operand that
  the value doesn't match does. But it does come before an earlier operand of arithmetic, if the
  value's pipeline has a measured transform at the declared step.
- The search goes neither into nor out of `hold`, `length` or `dot`, nor out of an argument of
  `motion`.
- A motion gives the step on the side where the value meets it, even if another is declared. If a
  `motion` lacks that step, one on the value's side of it comes before any beyond it.
- If the search finds nothing, the repair guesses a step, and says so in an `assumes:` line. A step
  on a fixed link is only ever a guess. NOTES.md says which step is guessed.

### Motions

If only frames differ, beside a motion or against its declared type, chains go in, unless an
ordinary transform is the wrong way round, as above. A chain before the motion is at its first step,
and one after it is at its second. If steps clash across `then`, and either side is a motion, the
repair is the first of these that applies:
1. Swap two transforms, if frames and steps then meet.
2. Invert the second, if steps then meet, and then mend frames. But a point or a direction that's
   already at the declared step gets no repair.
3. Invert the first, if frames and steps then meet.
4. Replace the ordinary transform, as any stale one is, at the step where it meets the motion. But a
   measurement at the step of the value that goes through it is kept, even inside `inverse`, and the
   line has no repair.

**Any other mismatch with a motion's steps, or a declared motion's, is reported with no repair.**

A motion isn't inverted if your point or direction already reaches it at its first step. The next
repair that applies is used, so `old_hit then (icp then est then gps)` only has `est` replaced. One
with no step only stops a motion from being inverted if a declared step agrees, which is when the
motion leads to the step that's then needed. So with t declared,
`origin then (icp then est then gps)` only has `est` replaced too. With nothing declared, `icp` is
inverted and `gps` is replaced.

Two ordinary transforms that meet on the ground at different steps are joined by `motion`, if a
motion with those steps is declared, or they leave a vehicle and return to it. So
`old_gps then inverse(gps)` becomes `motion(old_gps, gps)`, with an `assumes:` line. They aren't
joined if an ordinary transform is declared, or if the value that goes through them has another step
than the first's.

### Held transforms

Mistakes in T are repaired inside `hold(T)`. Its parts are never joined by `motion`, even inside a
call. No step is needed there, whatever goes through it, so of two parts that clash, the second is
replaced. If the repaired T can't be held, the line has no repair.

To the code around it, `hold(T)` is one part, like a name with no step. A repair may invert it or
leave it out, but only as a whole. It's measured unless T, once repaired, is made of links alone.

## What is proved, and what is only tested

Whether a parsed `input` or `let` passes is proved, and so is its type. Repairs are only tested.

**These are proved,** of the typing rules and the frame tree:
- Transforms compose, and a point or a direction goes through one, exactly when their frames meet
  and their steps don't differ there. How you group three of them changes neither that nor the type.
- `inverse`, `motion`, `hold`, arithmetic and declared types accept exactly what "The language"
  says, and give the sort of value that it lists. So two points are never added.
- A fixed link is valid at every step, and a moving link only at its own. No operation or declared
  type gives a transform across a moving link that has no step.
- Only `hold` frees a point or a direction from its step, and only a motion takes it to another. A
  held transform takes one from any step, and leaves it at that step.
- There's a chain between any two different frames. It follows declared links, visits no frame
  twice, and composes to a transform from the first frame to the second.

**So are these,** of a line that has been parsed, with no syntax error above it:
- An `input` passes exactly when its name is new, its frames and steps have been declared, and it
  has a step if it's a transform across a moving link.
- A `let` passes exactly when its name is new and every part of it keeps the typing rules, and it
  then has the type that they give (src/typing.stet). One that breaks a rule gets a problem,
  provided that no earlier declaration was refused.
- Once either passes or is repaired, later lines see it with that type, and no line changes it.

The proofs take as given what the parser read, whether a name has been declared, and which frame,
link or step is meant by `car`, `car_to_road` or `t-1`. They don't rule out a panic.

**The rest is only tested:** splitting and parsing lines, declaring and looking up names, every
choice that a repair makes, all that's printed, and the exit code.
- On random programs and trees, the checker accepts the same lines as a separate model, which shares
  only its parser. Each repaired line is checked again, run on coordinates to see that it gives the
  right place, and compared with the changes that its notes list.
- Other random tests check which measurements, motions and holds a repair keeps, which transform it
  inverts, and that it states what it assumes. Each covers certain kinds of line, and several,
  including those that every guess and every added `hold` is stated, use no motion of your own.
- Beyond those, the choice among repairs is only tested on examples. That includes most of which
  frame or step is preferred, and whether two transforms are joined by `motion`.

**At run time,** every repair is typed by the same rules as your own code before it's printed, and
one that's deeply nested is parsed again.

## Finding your way in the code

Run `stet test` as you work. A change has to pass `stet prove --thorough`, and then
`stet test --thorough --scripts`.

| In src/ | What's there |
|-|-|
| main, report, checker | These read the files, print the report, and check a line at a time. |
| syntax, scope, frames, chains | These parse a line, and keep the names, the tree and the routes through it. |
| types, typing | These are the typing rules, and the standard that inference is proved to meet. |
| inference, operands, messages, problems | These infer each type, and say what's wrong. |
| repairs | This chooses and makes each repair. |
| contexts, timings, needs, hints | These hold what the surrounding code expects of a repair. |
| surroundings, lookahead | These work that out for each operand, from the code that follows it. |
| example_tests/ | These are the examples, with a file for each subject. They all use rig.tests. |
| random_tests/ | These are the random tests, with their model and the writers of their code. |
