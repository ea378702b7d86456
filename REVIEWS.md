# Reviews

## 2027-01-07, at 37a240a

Two bugs, both in which repair is chosen. I found no wrong line that passes, no right one that's
refused, no repaired line that fails, and no panic.

The lines below follow these declarations:

    frame road
    frame car in road moving
    frame lidar in car fixed
    step t
    input hit: point in lidar at t
    input old_hit: point in lidar at t-1
    input est: transform lidar -> car at t-1
    input gps: transform car -> road at t
    input old_gps: transform car -> road at t-1
    input fix: transform lidar -> road at t
    input old_fix: transform lidar -> road at t-1
    input icp: transform lidar at t-1 -> lidar at t

### Bug 1: in a group with a motion, a measurement at the needed step is replaced

    let p: point in road at t = old_hit then (icp then est then gps)

**The right answer** keeps `gps`, or offers no repair. The point comes out of `icp` at t, t is
declared, and `gps` is at t. Only `est` is stale, and rule 10 of NOTES.md says that `gps` is never
replaced because of that. Without the parentheses, the repair is
`old_hit then icp then lidar_to_car then gps`.

**The program** reports four problems, says of `gps` that "this transform is only valid at t, so
replace it", and keeps `est`:

    repaired: let p: point in road at t = old_hit then lidar_to_car then car_to_road[t-1] then inverse((inverse(icp) then est then car_to_road[t-1])) then lidar_to_car then car_to_road[t]

NOTES.md lets a measurement go if its step is no longer needed once a motion is inverted. But this
one's still is. `icp` is inverted twice, and the line ends in `car_to_road[t]`, with just the frames
and step of `gps`.

### Bug 2: a line about one step is told that its steps don't match, and loses a measurement

    let a = motion(old_fix, car_to_road) then old_gps

**The right answer** reports only that `car_to_road` needs a step. All that the line uses is at t-1,
so rule 8 of NOTES.md rules out a mismatch of steps. With `car_to_road[t-1]`, it passes.

**The program** guesses t, and then also reports "time steps don't match: a transform lidar at t-1
-> car at t is followed by a transform car -> road at t-1". It replaces `old_gps` to suit its guess:

    repaired: let a = motion(old_fix, car_to_road[t]) then car_to_road[t]

### For the owner to decide

README.md or NOTES.md allows each of these, but they could hurt a user.

- **A held calibration is lost once a `let` combines it with a pose.** After
  `let both = hold(est) then old_gps`, `hit then both` becomes
  `hit then lidar_to_car then car_to_road[t]`. So it's replaced because of `old_gps`'s step, which
  rule 16 seems to forbid. The note says to replace `both`, but doesn't mention the calibration.
- **A `hold` that a repair puts in can cost a fresh measurement.**
  `let p: point in road at t = hit then fix then inverse(old_gps) then gps` becomes
  `hold(hold(hit then fix) then inverse(old_gps) then car_to_road[t-1])`. The point is taken to t-1
  and back for the one stale part, and `gps` goes.
- **A frame from outside `hold(T)` can give bad advice inside it.** In
  `let p: point in road at t = hit then hold(old_fix then old_gps)`, I'm told to leave `old_gps` out,
  and then that what's left can't be held. With no declared type, `old_gps` is inverted.
- **`hold(gps)` is refused,** though the ticket lets `hold` take any ordinary transform. That's the
  first open question in NOTES.md.

### What I tried

- About 80 lines by hand, most with `hold(T)`: nested, inverted, stale, beside motions, across moving
  links, and under each kind of declared type.
- 300,000 random lines against a model of my own. Every verdict and type agreed. All 105,896 repaired
  lines passed, kept their motions and brought in no measurement. A held estimate was always repaired
  like a name with no step.
- 300,000 declared pipelines with one transform the wrong way round, which all came back as meant.
  The same ones with one stale part led to bug 1, and 100,000 lines about one step showed bug 2.
- Keywords as names, the largest step, mixed line endings, control characters, a byte-order mark, bad
  UTF-8, the same file twice, a link, a pipe, a folder, its own output as input, and a full disk.
- A line with 100,000 holds, 100,000 lines with repairs, and holds nested to the limit. Each took
  under a second.

## 2027-01-07, at 77834ea

A second review of the same code, which looked at arithmetic, larger trees and missing links. Three
more bugs, all in which repair is chosen. Again I found no repaired line that fails, and no panic.

The lines below follow these declarations:

    frame road
    frame map in road fixed
    frame car in road moving
    frame lidar in car fixed
    step t
    input origin: point in lidar
    input hit: point in lidar at t
    input seen: point in car at t
    input old_post: point in road at t-1
    input calib: transform lidar -> car
    input est: transform lidar -> car at t-1
    input gps: transform car -> road at t
    input old_gps: transform car -> road at t-1
    input loc: transform car -> map at t
    input old_loc: transform car -> map at t-1
    input wheel: transform car at t-1 -> car at t

### Bug 3: arithmetic whose frames and steps both differ is repaired in the wrong frame

    let a = (seen - old_post) then inverse(gps)

**The right answer** has one problem, and subtracts in road, which gives a direction in car at t:
`((seen then car_to_road[t]) - hold(old_post)) then inverse(gps)`. NOTES.md says that arithmetic "is
repaired in the frame that the surrounding code expects, or else the one nearer the root", and road
is both. The program gives just that line if I write `hold(old_post)` myself.

**The program** subtracts in car. It then says that my correct `inverse(gps)` "leads the opposite
way", and inverts it, so `a` comes out in road:

    repaired: let a = (seen - (hold(old_post) then inverse(car_to_road[t]))) then gps

If I declare `direction in car at t`, it tells me to leave `inverse(gps)` out, so a good measurement
is lost. Plain `hit - old_post` breaks the rule too: it's repaired in lidar, though road is the root.

### Bug 4: a measurement at the declared step is replaced because of an earlier operand's step

    let b: direction in road at t = old_post - (origin then (est then gps))

**The right answer** keeps `gps` and replaces `est`. Only `origin` goes through them, and it has no
step, so the needed step is the declared t, and rule 10 protects `gps`. With the operands of `-` the
other way round, the program does keep it.

**The program** says of `gps` that "this transform is only valid at t, so replace it". It keeps the
stale `est`, and so works out where the lidar was at t-1:

    repaired: let b: direction in road at t = hold(old_post - (origin then (est then car_to_road[t-1])))

### Bug 5: I'm told to leave out a link that the line needs

    let c: point in car at t = seen then loc then inverse(car_to_road[t])

**The right answer** has one problem, with `chain: map -> road, by map_to_road`, since that link is
all that's missing. With `inverse(gps)` as the last transform, that's what I get.

**The program** reports two. The first has no chain, and says "it has already been through car, so
leave this transform out", though car is the declared frame. The second complains that the point is
then in map, and puts the same transform back. The repaired line is right, but contradicts the help.
With no declared type, the repair is `seen then loc`, which leaves the point in map. Neither
README.md nor NOTES.md has a rule about a frame that a value has "already been through".

### For the owner to decide

README.md or NOTES.md allows each of these, but they could hurt a user.

- **A wrong-way calibration is still applied backward if a link is missing too.**
  `let d: transform lidar -> road at t = inverse(calib)` becomes
  `lidar_to_car then inverse(calib) then lidar_to_car then car_to_road[t]`, with no warning.
- **Two poses to different frames on the ground are repaired so that the car never moves.**
  `let e = old_loc then inverse(gps)` loses `gps`, and becomes a transform car -> car at t-1. With
  `map_to_road` written between them, they're joined by `motion`.
- **After a point, parentheses decide whether a repair is a good one.**
  `let f: point in road at t = hit then gps then calib` becomes a detour of six transforms, and
  `let g: point in road at t = origin then est then gps` loses `gps`. With the two transforms in
  parentheses, the first line's are swapped, and the second keeps `gps`.
- **A stale estimate in dead reckoning gets the other parts blamed.** In
  `let h: transform lidar -> road at t = est then inverse(wheel) then old_gps`, I'm told to invert the
  motion and replace `old_gps`, and then get no repair. It passes once `est` alone is replaced.

### What I tried

- About 90 lines by hand, on rigs with several frames on the ground, two sensors and a trailer.
- 300,000 random lines on 1,500 random trees, with all the arithmetic and several names for steps.
  About 76,000 had a repair. Once pasted, each passed, with the type that `--types` had given it.
- 100,000 correct, declared pipelines with one slip, dead reckoning included. A missing step or a
  wrong `inverse` always came back as meant. A missing link often showed bug 5.
- 100,000 lines garbled with Unicode spaces, arrows, emoji and stray punctuation. An empty file, a
  missing one, files in the wrong order, standard input twice, and bad options.
- 100,000 vehicles, 100,000 `let`s that each use the last, and 20,000 motions written backward each
  took under a second. A sum of 20,000 terms at rising steps took two.
