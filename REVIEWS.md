# Reviews

## 2027-01-07, at 37a240a

Two bugs, both in which repair is chosen. I found no wrong line that passes, no right one that's
refused, no repaired line that fails, and no panic.

The lines below follow these declarations:

    frame road
    frame car in road moving
    frame lidar in car fixed
    step t
    input hit: point in lidar at t
    input old_hit: point in lidar at t-1
    input est: transform lidar -> car at t-1
    input gps: transform car -> road at t
    input old_gps: transform car -> road at t-1
    input fix: transform lidar -> road at t
    input old_fix: transform lidar -> road at t-1
    input icp: transform lidar at t-1 -> lidar at t

### Bug 1: in a group with a motion, a measurement at the needed step is replaced

    let p: point in road at t = old_hit then (icp then est then gps)

**The right answer** keeps `gps`, or offers no repair. The point comes out of `icp` at t, t is
declared, and `gps` is at t. Only `est` is stale, and rule 10 of NOTES.md says that `gps` is never
replaced because of that. Without the parentheses, the repair is
`old_hit then icp then lidar_to_car then gps`.

**The program** reports four problems, says of `gps` that "this transform is only valid at t, so
replace it", and keeps `est`:

    repaired: let p: point in road at t = old_hit then lidar_to_car then car_to_road[t-1] then inverse((inverse(icp) then est then car_to_road[t-1])) then lidar_to_car then car_to_road[t]

NOTES.md lets a measurement go if its step is no longer needed once a motion is inverted. But this
one's still is. `icp` is inverted twice, and the line ends in `car_to_road[t]`, with just the frames
and step of `gps`.

### Bug 2: a line about one step is told that its steps don't match, and loses a measurement

    let a = motion(old_fix, car_to_road) then old_gps

**The right answer** reports only that `car_to_road` needs a step. All that the line uses is at t-1,
so rule 8 of NOTES.md rules out a mismatch of steps. With `car_to_road[t-1]`, it passes.

**The program** guesses t, and then also reports "time steps don't match: a transform lidar at t-1
-> car at t is followed by a transform car -> road at t-1". It replaces `old_gps` to suit its guess:

    repaired: let a = motion(old_fix, car_to_road[t]) then car_to_road[t]

### For the owner to decide

README.md or NOTES.md allows each of these, but they could hurt a user.

- **A held calibration is lost once a `let` combines it with a pose.** After
  `let both = hold(est) then old_gps`, `hit then both` becomes
  `hit then lidar_to_car then car_to_road[t]`. So it's replaced because of `old_gps`'s step, which
  rule 16 seems to forbid. The note says to replace `both`, but doesn't mention the calibration.
- **A `hold` that a repair puts in can cost a fresh measurement.**
  `let p: point in road at t = hit then fix then inverse(old_gps) then gps` becomes
  `hold(hold(hit then fix) then inverse(old_gps) then car_to_road[t-1])`. The point is taken to t-1
  and back for the one stale part, and `gps` goes.
- **A frame from outside `hold(T)` can give bad advice inside it.** In
  `let p: point in road at t = hit then hold(old_fix then old_gps)`, I'm told to leave `old_gps` out,
  and then that what's left can't be held. With no declared type, `old_gps` is inverted.
- **`hold(gps)` is refused,** though the ticket lets `hold` take any ordinary transform. That's the
  first open question in NOTES.md.

### What I tried

- About 80 lines by hand, most with `hold(T)`: nested, inverted, stale, beside motions, across moving
  links, and under each kind of declared type.
- 300,000 random lines against a model of my own. Every verdict and type agreed. All 105,896 repaired
  lines passed, kept their motions and brought in no measurement. A held estimate was always repaired
  like a name with no step.
- 300,000 declared pipelines with one transform the wrong way round, which all came back as meant.
  The same ones with one stale part led to bug 1, and 100,000 lines about one step showed bug 2.
- Keywords as names, the largest step, mixed line endings, control characters, a byte-order mark, bad
  UTF-8, the same file twice, a link, a pipe, a folder, its own output as input, and a full disk.
- A line with 100,000 holds, 100,000 lines with repairs, and holds nested to the limit. Each took
  under a second.
