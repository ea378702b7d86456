// Examples of motions: their types, and the repairs of their frames and steps.
import server/scenarios
import ../main { problems, report_on, types }
import ../rig { help_for, repaired, repaired_line }

test "odometry and scan matches have types" with scenarios {
  code = """
    let ego = motion(old_gps, gps)
    let residual = hit - (old_hit then icp)
    let seed = calib then wheel then inverse(calib)
    let two = old_wheel then wheel
    let back = inverse(calib then wheel)
    let slip = wheel then inverse(ego)
    let was = bumper then wheel
    input motion: transform car at t -> car at t+1
    input same: transform car at t -> truck at t
    """
  expect report_on(code, "--types") == types([
    "ego: transform car at t-1 -> car at t",
    "residual: direction in lidar at t",
    "seed: transform lidar at t-1 -> lidar at t",
    "two: transform car at t-2 -> car at t",
    "back: transform car at t -> lidar at t-1",
    "slip: transform car -> car at t-1",
    "was: point in car at t",
    "motion: transform car at t -> car at t+1",
    "same: transform car -> truck at t",
  ])
}

test "dead reckoning gives a pose" with scenarios {
  code = """
    let reckoned = inverse(wheel) then old_gps
    let pose: transform car -> road at t = reckoned
    let view: transform road -> car at t = inverse(old_gps) then wheel
    let on_map = hit then calib then pose
    let handover = motion(calib then old_gps, truck_to_road[t])
    """
  expect report_on(code, "--types") == types([
    "reckoned: transform car at t -> road at t-1",
    "pose: transform car -> road at t",
    "view: transform road -> car at t",
    "on_map: point in road at t",
    "handover: transform lidar at t-1 -> truck at t",
  ])
}

test "`motion` only takes two poses, and `hold` takes no motion" with scenarios {
  code = """
    let a = motion(old_gps, inverse(gps))
    let b = motion(calib, calib)
    let c = motion(wheel then gps, gps)
    let d = motion(old_hit, hit)
    let e = hold(wheel)
    """
  expect report_on(code) == problems([
    "a.geo:1:9: error: `motion` needs two transforms, each at one step, to one frame on the ground",
    "  | let a = motion(old_gps, inverse(gps))",
    "  |         ^^^^^^^^^^^^^^^^^^^^^^^^^^^^^",
    "",
    "a.geo:2:9: error: `motion` needs two transforms, each at one step, to one frame on the ground",
    "  | let b = motion(calib, calib)",
    "  |         ^^^^^^^^^^^^^^^^^^^^",
    "",
    "a.geo:3:9: error: `motion` needs two transforms, each at one step, to one frame on the ground",
    "  | let c = motion(wheel then gps, gps)",
    "  |         ^^^^^^^^^^^^^^^^^^^^^^^^^^^",
    "",
    "a.geo:4:9: error: `motion` needs two transforms, each at one step, to one frame on the ground",
    "  | let d = motion(old_hit, hit)",
    "  |         ^^^^^^^^^^^^^^^^^^^^",
    "",
    "a.geo:5:9: error: `hold` needs a point, a direction or an ordinary transform, but this is a motion",
    "  | let e = hold(wheel)",
    "  |         ^^^^^^^^^^^",
    "",
    "Found 5 problems.",
  ])
}

test "chains go in before a motion at its first step, and after it at its second" with scenarios {
  code = """
    let a = old_hit then wheel
    let b: transform lidar at t-1 -> lidar at t = wheel
    let c: transform truck at t-1 -> truck at t = wheel
    """
  expect report_on(code) == problems([
    "a.geo:1:22: error: frames don't match: a point in lidar at t-1 is followed by a transform car at t-1 -> car at t",
    "  | let a = old_hit then wheel",
    "  |                      ^^^^^",
    "  chain: lidar -> car, by lidar_to_car",
    "  repaired: let a = old_hit then lidar_to_car then wheel",
    "",
    "a.geo:2:47: error: expected a transform lidar at t-1 -> lidar at t, but this is a transform car at t-1 -> car at t",
    "  | let b: transform lidar at t-1 -> lidar at t = wheel",
    "  |                                               ^^^^^",
    "  chain: lidar -> car, by lidar_to_car",
    "  chain: car -> lidar, by inverse(lidar_to_car)",
    "  repaired: let b: transform lidar at t-1 -> lidar at t = lidar_to_car then wheel then inverse(lidar_to_car)",
    "",
    "a.geo:3:47: error: expected a transform truck at t-1 -> truck at t, but this is a transform car at t-1 -> car at t",
    "  | let c: transform truck at t-1 -> truck at t = wheel",
    "  |                                               ^^^^^",
    "  chain: truck -> road -> car, by truck_to_road[t-1] then inverse(car_to_road[t-1])",
    "  chain: car -> road -> truck, by car_to_road[t] then inverse(truck_to_road[t])",
    "  repaired: let c: transform truck at t-1 -> truck at t = truck_to_road[t-1] then inverse(car_to_road[t-1]) then wheel then car_to_road[t] then inverse(truck_to_road[t])",
    "",
    "Found 3 problems.",
  ])
}

test "if only frames differ beside a motion, a chain goes in" {
  expect repaired("sign then wheel") == "sign then inverse(car_to_road[t-1]) then wheel"
  expect repaired("wheel then inverse(survey)") == "wheel then car_to_road[t] then inverse(survey)"
  expect repaired("old_wheel then (calib then wheel)")
    == "old_wheel then inverse(lidar_to_car) then (calib then wheel)"

  start = "let x: point in car at t = bumper then "
  expect repaired_line("{start}(calib then wheel)")
    == "{start}inverse(lidar_to_car) then (calib then wheel)"
}

test "a motion gets chains to a declared pose, if it would fit with that one's frames" {
  start = "let x: transform lidar -> road at t = "
  expect repaired_line("{start}inverse(wheel)")
    == "{start}lidar_to_car then inverse(wheel) then car_to_road[t-1]"
  expect repaired_line("{start}wheel") == "no repair"

  declared = each("car at t -> car at t-1", "lidar at t-1 -> car at u", "lidar -> car")
  expect repaired_line("let x: transform {declared} = wheel") == "no repair"
}

test "steps that clash beside a motion get the first repair that applies" with scenarios {
  code = """
    let a = wheel then old_wheel
    let b: transform car -> road at t = old_gps then inverse(wheel)
    let c = hit then icp
    let d = hit then wheel
    """
  expect report_on(code) == problems([
    "a.geo:1:20: error: time steps don't match: a transform car at t-1 -> car at t is followed by a transform car at t-2 -> car at t-1",
    "  | let a = wheel then old_wheel",
    "  |                    ^^^^^^^^^",
    "  help: these transforms are in the wrong order, so swap them",
    "  repaired: let a = old_wheel then wheel",
    "",
    "a.geo:2:50: error: frames don't match: a transform car -> road at t-1 is followed by a transform car at t -> car at t-1",
    "  | let b: transform car -> road at t = old_gps then inverse(wheel)",
    "  |                                                  ^^^^^^^^^^^^^^",
    "  help: these transforms are in the wrong order, so swap them",
    "  repaired: let b: transform car -> road at t = inverse(wheel) then old_gps",
    "",
    "a.geo:3:18: error: time steps don't match: a point in lidar at t is followed by a transform lidar at t-1 -> lidar at t",
    "  | let c = hit then icp",
    "  |                  ^^^",
    "  help: this transform leads the opposite way, so it needs inverting",
    "  repaired: let c = hit then inverse(icp)",
    "",
    "a.geo:4:18: error: frames don't match: a point in lidar at t is followed by a transform car at t-1 -> car at t",
    "  | let d = hit then wheel",
    "  |                  ^^^^^",
    "  help: this transform leads the opposite way, so it needs inverting",
    "  chain: lidar -> car, by lidar_to_car",
    "  repaired: let d = hit then lidar_to_car then inverse(wheel)",
    "",
    "Found 4 problems.",
  ])
}

test "a motion that's the wrong way round gains or loses an `inverse`" {
  expect repaired("old_hit then inverse(icp)") == "old_hit then icp"
  expect repaired("inverse(wheel) then gps") == "wheel then gps"
  expect repaired("old_wheel then wheel then car_to_road[t-2]")
    == "inverse(old_wheel then wheel) then car_to_road[t-2]"
}

test "a value at the declared step isn't sent back by a motion, but for inside a call" {
  start = "let x: direction in lidar at t = "
  expect repaired_line("{start}hit - (hit then icp)") == "no repair"
  expect repaired_line("{start}(hit - hit) * length(old_hit - (hit then icp))")
    == "{start}(hit - hit) * length(old_hit - (hit then inverse(icp)))"
}

test "a motion isn't inverted if my point reaches it at its first step" with scenarios {
  code = """
    let a: point in road at t = old_hit then (icp then est then gps)
    let b = hit then (est then inverse(wheel) then old_gps)
    let c = curb then (wheel then old_gps)
    """
  expect report_on(code) == problems([
    "a.geo:1:52: error: time steps don't match: a transform lidar at t-1 -> lidar at t is followed by a transform lidar -> car at t-1",
    "  | let a: point in road at t = old_hit then (icp then est then gps)",
    "  |                                                    ^^^",
    "  help: this transform is only valid at t-1, so replace it",
    "  chain: lidar -> car, by lidar_to_car",
    "  repaired: let a: point in road at t = old_hit then (icp then lidar_to_car then gps)",
    "",
    "a.geo:2:19: error: time steps don't match: a transform lidar -> car at t-1 is followed by a transform car at t -> car at t-1",
    "  | let b = hit then (est then inverse(wheel) then old_gps)",
    "  |                   ^^^",
    "  help: this transform is only valid at t-1, so replace it",
    "  chain: lidar -> car, by lidar_to_car",
    "  repaired: let b = hit then (lidar_to_car then inverse(wheel) then old_gps)",
    "",
    "a.geo:3:20: error: time steps don't match: a transform car at t-1 -> car at t is followed by a transform car -> road at t-1",
    "  | let c = curb then (wheel then old_gps)",
    "  |                    ^^^^^",
    "  help: this transform leads the opposite way, so it needs inverting",
    "  repaired: let c = curb then (inverse(wheel) then old_gps)",
    "",
    "Found 3 problems.",
  ])
}

test "a motion that my point can go through isn't inverted, inside `inverse` or by another" {
  line = "old_hit then calib then inverse(inverse(@) then inverse(wheel))"
  expect repaired(line.replace("@", "old_gps")) == line.replace("@", "car_to_road[t]")
  expect help_for("let x = old_hit then calib then (wheel then inverse(old_wheel))") == []

  // These points have no step, or have left the first one behind.
  expect repaired("bumper then (wheel then old_gps)") == "bumper then (inverse(wheel) then old_gps)"
  expect repaired("old_hit then (icp then icp)") == "old_hit then (icp then inverse(icp))"
}

test "a point with no step goes through a motion that takes it to the declared one" {
  line =
    "let x: point in road at t = bumper then (wheel then inverse(@) then camera_mount then gps)"
  expect repaired_line(line.replace("@", "old_aim")) == line.replace("@", "camera_mount")

  start = "let x: point in road at t-1 = bumper then "
  expect repaired_line("{start}(wheel then old_gps)") == "{start}(inverse(wheel) then old_gps)"
}

test "other mismatches with a motion's steps have no repair" with scenarios {
  code = """
    let a: transform lidar at t-1 -> car at t = lidar_to_car
    let b: transform car -> car at t = wheel
    let c: transform car -> road at t-1 = inverse(wheel) then old_gps
    let d = hit then calib then old_wheel
    let e: point in lidar at t = hit then icp
    """
  expect report_on(code) == problems([
    "a.geo:1:45: error: expected a transform lidar at t-1 -> car at t, but this is a transform lidar -> car",
    "  | let a: transform lidar at t-1 -> car at t = lidar_to_car",
    "  |                                             ^^^^^^^^^^^^",
    "",
    "a.geo:2:36: error: expected a transform car -> car at t, but this is a transform car at t-1 -> car at t",
    "  | let b: transform car -> car at t = wheel",
    "  |                                    ^^^^^",
    "",
    "a.geo:3:39: error: expected a transform car -> road at t-1, but this is a transform car at t -> road at t-1",
    "  | let c: transform car -> road at t-1 = inverse(wheel) then old_gps",
    "  |                                       ^^^^^^^^^^^^^^^^^^^^^^^^^^^",
    "",
    "a.geo:4:29: error: time steps don't match: a point in car at t is followed by a transform car at t-2 -> car at t-1",
    "  | let d = hit then calib then old_wheel",
    "  |                             ^^^^^^^^^",
    "",
    "a.geo:5:39: error: time steps don't match: a point in lidar at t is followed by a transform lidar at t-1 -> lidar at t",
    "  | let e: point in lidar at t = hit then icp",
    "  |                                       ^^^",
    "",
    "Found 5 problems.",
  ])
}

test "a group whose motions cancel is never left out or replaced" {
  slip = "(calib then wheel then inverse(wheel))"
  start = "let x: point in car at t-1 = bumper then "
  expect repaired_line("{start}{slip}") == "{start}inverse(lidar_to_car) then {slip}"
  expect repaired("bumper then {slip}") == "bumper then inverse({slip})"
  expect repaired("old_wheel then {slip}") == "old_wheel then inverse({slip})"
  expect repaired("old_wheel then {slip} then old_gps")
    == "old_wheel then inverse(lidar_to_car) then {slip} then old_gps"

  line = each(
    "let x = hit then {slip}",
    "let x = inverse(fix) then {slip}",
    "let x: transform lidar -> road at t = {slip} then gps",
    "let x: transform lidar -> car at t = {slip}",
    "let x: transform lidar -> car = {slip}",
  )
  expect repaired_line(line) == "no repair"
}

test "what's beside a group whose motions cancel is repaired as beside any transform" {
  slip = "wheel then inverse(wheel)"
  expect repaired("{slip} then gps") == "{slip} then car_to_road[t-1]"
}
