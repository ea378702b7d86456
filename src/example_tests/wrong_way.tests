// Examples of a transform that's inverted, swapped or left out, where its steps meet.
import server/scenarios
import ../main { problems, report_on }
import ../rig { repaired, repaired_line }

test "a transform that's the wrong way round is inverted" {
  expect repaired("lidar_to_car then camera_mount") == "lidar_to_car then inverse(camera_mount)"
  expect repaired("hit then inverse(fix)") == "hit then fix"
}

test "a pipeline that's written backward is put in order" {
  expect repaired("inverse(truck_to_road[t]) then car_to_road[t] then lidar_to_car")
    == "lidar_to_car then car_to_road[t] then inverse(truck_to_road[t])"
  expect repaired("hit then inverse(truck_to_road[t]) then car_to_road[t] then lidar_to_car")
    == "hit then lidar_to_car then car_to_road[t] then inverse(truck_to_road[t])"
}

test "a measured transform is kept, unless the value is already where it's expected" {
  expect repaired("hit then fix then fix") == "hit then fix then inverse(fix)"
  expect repaired("hit then fix then fix then lidar_to_car")
    == "hit then fix then inverse(fix) then lidar_to_car"
  expect repaired("hit then fix then fix then inverse(truck_to_road[t])")
    == "hit then fix then inverse(truck_to_road[t])"
}

test "a first transform that's the wrong way round is inverted" with scenarios {
  code = """
    let a: transform lidar -> road at t = inverse(calib) then gps
    let b = hit then (inverse(calib) then gps)
    let c = inverse(lidar_to_car) then gps
    """
  expect report_on(code) == problems([
    "a.geo:1:39: error: frames don't match: a transform car -> lidar is followed by a transform car -> road at t",
    "  | let a: transform lidar -> road at t = inverse(calib) then gps",
    "  |                                       ^^^^^^^^^^^^^^",
    "  help: this transform leads the opposite way, so it needs inverting",
    "  repaired: let a: transform lidar -> road at t = calib then gps",
    "",
    "a.geo:2:19: error: frames don't match: a transform car -> lidar is followed by a transform car -> road at t",
    "  | let b = hit then (inverse(calib) then gps)",
    "  |                   ^^^^^^^^^^^^^^",
    "  help: this transform leads the opposite way, so it needs inverting",
    "  repaired: let b = hit then (calib then gps)",
    "",
    "a.geo:3:9: error: frames don't match: a transform car -> lidar is followed by a transform car -> road at t",
    "  | let c = inverse(lidar_to_car) then gps",
    "  |         ^^^^^^^^^^^^^^^^^^^^^",
    "  help: this transform leads the opposite way, so it needs inverting",
    "  repaired: let c = lidar_to_car then gps",
    "",
    "Found 3 problems.",
  ])
}

test "with no start expected, the first is only inverted in place of a chain" {
  expect repaired("inverse(calib) then car_to_road[t]") == "calib then car_to_road[t]"
  expect repaired("calib then calib") == "calib then inverse(calib)"
  expect repaired("fix then lidar_to_car") == "fix then inverse(car_to_road[t])"
  expect repaired("calib then gps then lidar_to_car") == "calib then gps"
  expect repaired("calib then (lidar_to_car then car_to_road[t])") == "calib then car_to_road[t]"

  // A group whose motions cancel is an ordinary transform, but one that can't be left out.
  slip = "(calib then wheel then inverse(wheel))"
  expect repaired("calib then {slip} then old_gps") == "inverse(calib) then {slip} then old_gps"
  expect repaired("{slip} then icp") == "inverse({slip}) then icp"
}

test "a first transform that starts where it should still gets a chain" with scenarios {
  code = """
    let a: transform car -> road at t = inverse(calib) then gps
    let b = bumper then (inverse(calib) then gps)
    let c = icp then gps
    """
  expect report_on(code) == problems([
    "a.geo:1:57: error: frames don't match: a transform car -> lidar is followed by a transform car -> road at t",
    "  | let a: transform car -> road at t = inverse(calib) then gps",
    "  |                                                         ^^^",
    "  chain: lidar -> car, by lidar_to_car",
    "  repaired: let a: transform car -> road at t = inverse(calib) then lidar_to_car then gps",
    "",
    "a.geo:2:42: error: frames don't match: a transform car -> lidar is followed by a transform car -> road at t",
    "  | let b = bumper then (inverse(calib) then gps)",
    "  |                                          ^^^",
    "  chain: lidar -> car, by lidar_to_car",
    "  repaired: let b = bumper then (inverse(calib) then lidar_to_car then gps)",
    "",
    "a.geo:3:18: error: frames don't match: a transform lidar at t-1 -> lidar at t is followed by a transform car -> road at t",
    "  | let c = icp then gps",
    "  |                  ^^^",
    "  chain: lidar -> car, by lidar_to_car",
    "  repaired: let c = icp then lidar_to_car then gps",
    "",
    "Found 3 problems.",
  ])
}

test "inverting the first comes before a swap only if its start is expected" with scenarios {
  code = """
    input nudge: transform car -> car at t
    let a: transform lidar -> lidar at t = inverse(calib) then nudge then calib
    let b = inverse(calib) then nudge
    """
  expect report_on(code) == problems([
    "a.geo:2:40: error: frames don't match: a transform car -> lidar is followed by a transform car -> car at t",
    "  | let a: transform lidar -> lidar at t = inverse(calib) then nudge then calib",
    "  |                                        ^^^^^^^^^^^^^^",
    "  help: this transform leads the opposite way, so it needs inverting",
    "a.geo:2:71: error: frames don't match: a transform lidar -> car at t is followed by a transform lidar -> car",
    "  | let a: transform lidar -> lidar at t = inverse(calib) then nudge then calib",
    "  |                                                                       ^^^^^",
    "  help: this transform leads the opposite way, so it needs inverting",
    "  repaired: let a: transform lidar -> lidar at t = calib then nudge then inverse(calib)",
    "",
    "a.geo:3:29: error: frames don't match: a transform car -> lidar is followed by a transform car -> car at t",
    "  | let b = inverse(calib) then nudge",
    "  |                             ^^^^^",
    "  help: these transforms are in the wrong order, so swap them",
    "  repaired: let b = nudge then inverse(calib)",
    "",
    "Found 3 problems.",
  ])
}

test "the first transform is inverted as a whole, before a motion or inside `motion`"
    with scenarios {
  code = """
    let a: transform road -> car at t = old_gps then wheel
    let b = calib then old_gps then icp
    let c = motion(inverse(calib) then old_gps, gps)
    """
  expect report_on(code) == problems([
    "a.geo:1:37: error: frames don't match: a transform car -> road at t-1 is followed by a transform car at t-1 -> car at t",
    "  | let a: transform road -> car at t = old_gps then wheel",
    "  |                                     ^^^^^^^",
    "  help: this transform leads the opposite way, so it needs inverting",
    "  repaired: let a: transform road -> car at t = inverse(old_gps) then wheel",
    "",
    "a.geo:2:9: error: frames don't match: a transform lidar -> road at t-1 is followed by a transform lidar at t-1 -> lidar at t",
    "  | let b = calib then old_gps then icp",
    "  |         ^^^^^^^^^^^^^^^^^^",
    "  help: this transform leads the opposite way, so it needs inverting",
    "  repaired: let b = inverse(calib then old_gps) then icp",
    "",
    "a.geo:3:16: error: frames don't match: a transform car -> lidar is followed by a transform car -> road at t-1",
    "  | let c = motion(inverse(calib) then old_gps, gps)",
    "  |                ^^^^^^^^^^^^^^",
    "  help: this transform leads the opposite way, so it needs inverting",
    "  repaired: let c = motion(calib then old_gps, gps)",
    "",
    "Found 3 problems.",
  ])
}

test "an ordinary transform that's the wrong way round after a motion is inverted" {
  expect repaired("wheel then calib") == "wheel then inverse(calib)"
}

test "a transform that's the wrong way round after a motion is inverted or left out"
    with scenarios {
  code = """
    let a = calib then wheel then calib
    let b: transform car -> road at t = inverse(wheel) then inverse(old_gps)
    let c = wheel then lidar_to_car then gps
    """
  expect report_on(code) == problems([
    "a.geo:1:31: error: frames don't match: a transform lidar at t-1 -> car at t is followed by a transform lidar -> car",
    "  | let a = calib then wheel then calib",
    "  |                               ^^^^^",
    "  help: this transform leads the opposite way, so it needs inverting",
    "  repaired: let a = calib then wheel then inverse(calib)",
    "",
    "a.geo:2:57: error: frames don't match: a transform car at t -> car at t-1 is followed by a transform road -> car at t-1",
    "  | let b: transform car -> road at t = inverse(wheel) then inverse(old_gps)",
    "  |                                                         ^^^^^^^^^^^^^^^^",
    "  help: this transform leads the opposite way, so it needs inverting",
    "  repaired: let b: transform car -> road at t = inverse(wheel) then old_gps",
    "",
    "a.geo:3:20: error: frames don't match: a transform car at t-1 -> car at t is followed by a transform lidar -> car",
    "  | let c = wheel then lidar_to_car then gps",
    "  |                    ^^^^^^^^^^^^",
    "  help: it's already in car, so leave this transform out",
    "  repaired: let c = wheel then gps",
    "",
    "Found 3 problems.",
  ])
}

test "a slip on each side of a motion adds no transform" with scenarios {
  code = """
    let a: transform lidar at t-1 -> lidar at t = inverse(calib) then wheel then calib
    let b = lidar_to_car then icp then inverse(lidar_to_car)
    """
  expect report_on(code) == problems([
    "a.geo:1:47: error: frames don't match: a transform car -> lidar is followed by a transform car at t-1 -> car at t",
    "  | let a: transform lidar at t-1 -> lidar at t = inverse(calib) then wheel then calib",
    "  |                                               ^^^^^^^^^^^^^^",
    "  help: this transform leads the opposite way, so it needs inverting",
    "a.geo:1:78: error: frames don't match: a transform lidar at t-1 -> car at t is followed by a transform lidar -> car",
    "  | let a: transform lidar at t-1 -> lidar at t = inverse(calib) then wheel then calib",
    "  |                                                                              ^^^^^",
    "  help: this transform leads the opposite way, so it needs inverting",
    "  repaired: let a: transform lidar at t-1 -> lidar at t = calib then wheel then inverse(calib)",
    "",
    "a.geo:2:9: error: frames don't match: a transform lidar -> car is followed by a transform lidar at t-1 -> lidar at t",
    "  | let b = lidar_to_car then icp then inverse(lidar_to_car)",
    "  |         ^^^^^^^^^^^^",
    "  help: this transform leads the opposite way, so it needs inverting",
    "a.geo:2:36: error: frames don't match: a transform car at t-1 -> lidar at t is followed by a transform car -> lidar",
    "  | let b = lidar_to_car then icp then inverse(lidar_to_car)",
    "  |                                    ^^^^^^^^^^^^^^^^^^^^^",
    "  help: this transform leads the opposite way, so it needs inverting",
    "  repaired: let b = inverse(lidar_to_car) then icp then lidar_to_car",
    "",
    "Found 4 problems.",
  ])
}

test "a pair whose steps clash gets a chain, even if one of them is the wrong way round" {
  expect repaired("old_wheel then (calib then gps then inverse(gps))")
    == "old_wheel then inverse(lidar_to_car) then (calib then car_to_road[t-1] then inverse(car_to_road[t-1]))"

  start = "let x: transform lidar -> road at t = "
  expect repaired_line("{start}old_sway then inverse(calib) then gps")
    == "{start}lidar_to_car then inverse(calib) then lidar_to_car then gps"
}

test "I'm told of each transform that's replaced, swapped or left out" with scenarios {
  code = """
    let a = hit then mount
    let b = gps then calib
    let c = (wind then gps) + (wind then gps) + wind
    let d: transform lidar -> car = calib then gps
    """
  expect report_on(code) == problems([
    "a.geo:1:18: error: frames don't match: a point in lidar at t is followed by a transform radar -> car",
    "  | let a = hit then mount",
    "  |                  ^^^^^",
    "  help: this transform isn't on the way to car, so replace it",
    "  chain: lidar -> car, by lidar_to_car",
    "  repaired: let a = hit then lidar_to_car",
    "",
    "a.geo:2:18: error: frames don't match: a transform car -> road at t is followed by a transform lidar -> car",
    "  | let b = gps then calib",
    "  |                  ^^^^^",
    "  help: these transforms are in the wrong order, so swap them",
    "  repaired: let b = calib then gps",
    "",
    "a.geo:3:20: error: frames don't match: a direction in road is followed by a transform car -> road at t",
    "  | let c = (wind then gps) + (wind then gps) + wind",
    "  |                    ^^^",
    "  help: it's already in road, so leave this transform out",
    "a.geo:3:38: error: frames don't match: a direction in road is followed by a transform car -> road at t",
    "  | let c = (wind then gps) + (wind then gps) + wind",
    "  |                                      ^^^",
    "  help: it's already in road, so leave this transform out",
    "  repaired: let c = (wind) + (wind) + wind",
    "",
    "a.geo:4:33: error: expected a transform lidar -> car, but this is a transform lidar -> road at t",
    "  | let d: transform lidar -> car = calib then gps",
    "  |                                 ^^^^^^^^^^^^^^",
    "  help: `gps` is only valid at t, so leave it out",
    "  repaired: let d: transform lidar -> car = calib",
    "",
    "Found 5 problems.",
  ])
}
