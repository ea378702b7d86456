// Examples of `hold(T)`, and of the repairs inside it and around it.
import server/scenarios
import ../main { problems, report_on, types }
import ../rig { checker_for_rig, repaired, repaired_line }

test "a held calibration has no step" with scenarios {
  code = """
    let held = hold(est)
    let on_map = hit then held then gps
    let found: transform lidar -> car = hold(old_fix then inverse(old_gps))
    let back = hold(inverse(est))
    let same = hold(calib)
    let now: transform lidar -> car at t = hold(est)
    let seed = hold(est) then wheel then inverse(hold(est))
    """
  expect report_on(code, "--types") == types([
    "held: transform lidar -> car",
    "on_map: point in road at t",
    "found: transform lidar -> car",
    "back: transform car -> lidar",
    "same: transform lidar -> car",
    "now: transform lidar -> car at t",
    "seed: transform lidar at t-1 -> lidar at t",
  ])
}

test "a repair holds no transform, and `hold` takes no number or motion" with scenarios {
  code = """
    let a = hit then est
    let b = hold(3)
    let c = hold(est then wheel)
    """
  expect report_on(code) == problems([
    "a.geo:1:18: error: time steps don't match: a point in lidar at t is followed by a transform lidar -> car at t-1",
    "  | let a = hit then est",
    "  |                  ^^^",
    "  help: this transform is only valid at t-1, so replace it",
    "  chain: lidar -> car, by lidar_to_car",
    "  repaired: let a = hit then lidar_to_car",
    "",
    "a.geo:2:9: error: `hold` needs a point, a direction or an ordinary transform, but this is a number",
    "  | let b = hold(3)",
    "  |         ^^^^^^^",
    "",
    "a.geo:3:9: error: `hold` needs a point, a direction or an ordinary transform, but this is a motion",
    "  | let c = hold(est then wheel)",
    "  |         ^^^^^^^^^^^^^^^^^^^^",
    "",
    "Found 3 problems.",
  ])
}

test "a pose can't be held, so it never places a point from another step" {
  expect repaired(each("hold(old_gps)", "hit then hold(calib then old_gps)")) == "no repair"
  expect repaired("hold(old_aim then inverse(old_gps))") == "no repair"
}

test "a held calibration is inverted or left out as a whole" with scenarios {
  code = """
    let a = bumper then hold(est)
    let b: transform lidar -> road at t = inverse(hold(est)) then gps
    let c: point in car = bumper then hold(est)
    """
  expect report_on(code) == problems([
    "a.geo:1:21: error: frames don't match: a point in car is followed by a transform lidar -> car",
    "  | let a = bumper then hold(est)",
    "  |                     ^^^^^^^^^",
    "  help: this transform leads the opposite way, so it needs inverting",
    "  repaired: let a = bumper then inverse(hold(est))",
    "",
    "a.geo:2:39: error: frames don't match: a transform car -> lidar is followed by a transform car -> road at t",
    "  | let b: transform lidar -> road at t = inverse(hold(est)) then gps",
    "  |                                       ^^^^^^^^^^^^^^^^^^",
    "  help: this transform leads the opposite way, so it needs inverting",
    "  repaired: let b: transform lidar -> road at t = hold(est) then gps",
    "",
    "a.geo:3:35: error: frames don't match: a point in car is followed by a transform lidar -> car",
    "  | let c: point in car = bumper then hold(est)",
    "  |                                   ^^^^^^^^^",
    "  help: it's already in car, so leave this transform out",
    "  repaired: let c: point in car = bumper",
    "",
    "Found 3 problems.",
  ])
}

test "a stale pose doesn't take a held calibration with it" with scenarios {
  code = """
    let a = hit then (hold(est) then old_gps)
    let b: transform lidar -> road at t = hold(est) then old_gps
    """
  expect report_on(code) == problems([
    "a.geo:1:18: error: time steps don't match: a point in lidar at t is followed by a transform lidar -> road at t-1",
    "  | let a = hit then (hold(est) then old_gps)",
    "  |                  ^^^^^^^^^^^^^^^^^^^^^^^^",
    "  help: `old_gps` is only valid at t-1, so replace it",
    "  chain: car -> road, by car_to_road[t]",
    "  repaired: let a = hit then (hold(est) then car_to_road[t])",
    "",
    "a.geo:2:39: error: expected a transform lidar -> road at t, but this is a transform lidar -> road at t-1",
    "  | let b: transform lidar -> road at t = hold(est) then old_gps",
    "  |                                       ^^^^^^^^^^^^^^^^^^^^^^",
    "  help: `old_gps` is only valid at t-1, so replace it",
    "  chain: car -> road, by car_to_road[t]",
    "  repaired: let b: transform lidar -> road at t = hold(est) then car_to_road[t]",
    "",
    "Found 2 problems.",
  ])
}

test "a held transform expects its source, as a name does" {
  expect repaired("bumper then calib then hold(inverse(old_aim))")
    == "bumper then hold(inverse(old_aim))"
}

test "a repair doesn't reach into a held transform from outside" {
  expect repaired("seen then hold(inverse(old_aim))") == "seen then inverse(hold(inverse(old_aim)))"
  expect repaired("hit then (hold(calib then old_sway) then old_gps)")
    == "hit then (hold(calib then old_sway) then car_to_road[t])"
}

test "a held transform is measured unless it's made of links alone" {
  links = "hold(lidar_to_car then car_to_road[u] then inverse(car_to_road[u]))"
  expect repaired("hit then ({links} then old_gps)") == "hit then lidar_to_car then car_to_road[t]"
  expect repaired("seen then hold(lidar_to_car)") == "seen then camera_mount"
  expect repaired("seen then hold(calib)")
    == "seen then camera_mount then inverse(lidar_to_car) then hold(calib)"
}

test "mistakes in a held transform are repaired, but not by `motion`" with scenarios {
  code = """
    let a = hold(est then camera_mount)
    let b = hold(old_fix then inverse(gps))
    """
  expect report_on(code) == problems([
    "a.geo:1:23: error: frames don't match: a transform lidar -> car at t-1 is followed by a transform camera -> car",
    "  | let a = hold(est then camera_mount)",
    "  |                       ^^^^^^^^^^^^",
    "  help: this transform leads the opposite way, so it needs inverting",
    "  repaired: let a = hold(est then inverse(camera_mount))",
    "",
    "a.geo:2:27: error: time steps don't match: a transform lidar -> road at t-1 is followed by a transform road -> car at t",
    "  | let b = hold(old_fix then inverse(gps))",
    "  |                           ^^^^^^^^^^^^",
    "  help: this transform is only valid at t, so replace it",
    "  chain: road -> car, by inverse(car_to_road[t-1])",
    "  repaired: let b = hold(old_fix then inverse(car_to_road[t-1]))",
    "",
    "Found 2 problems.",
  ])
}

test "the parts of a held transform aren't joined, however deep they are" {
  shape = each(
    "hold(@)",
    "hold(inverse(calib then (@)))",
    "hold(hold(calib) then (@))",
    "hold(motion((@) then old_gps, old_gps))",
    "hold(bumper then hold(@) then gps)",
  )

  expect repaired(shape.replace("@", "old_gps then inverse(gps)"))
    == shape.replace("@", "old_gps then inverse(car_to_road[t-1])")
}

fn is_joined(code: Str) -> Bool {
  var checker = checker_for_rig()
  checker.check_line("let x = {code}").problems[0].notes.any(note => note is :assumption(_))
}

test "a misspelled name doesn't stop a transform from being one, but arithmetic does" {
  expect not is_joined("hold(old_gps then inverse(gps) then inverse(calb))")
  expect is_joined("hold((old_gps then inverse(gps)) - bumper)")
}

test "poses are still joined around a held transform, and inside a held point" {
  assumed = "# what goes through them stands still in road between t-1 and t"
  expect repaired("hold(calib) then old_gps then inverse(gps)")
    == "motion(hold(calib) then old_gps, gps) {assumed}"
  expect repaired("hold(bumper then (old_gps then inverse(gps)) then gps)")
    == "hold(bumper then (motion(old_gps, gps)) then gps) {assumed}"
}

test "no step is needed inside a held transform, so the second of two parts gives way" {
  start = each("let x = hit then calib then ", "let x: transform car -> lidar at t = ")
  expect repaired_line("{start}hold(old_gps then inverse(fix))")
    == "{start}hold(old_gps then inverse(car_to_road[t-1]) then inverse(lidar_to_car))"
}

fn any_held_motion() -> Str {
  each(
    "hold(old_aim then wheel then inverse(wheel))",
    "hold(hold(old_aim then motion(old_gps, gps) then inverse(wheel)))",
  )
}

test "a held transform whose motions cancel is used like any other" {
  held = any_held_motion()
  expect repaired("bumper then {held}") == "bumper then inverse({held})"
  expect repaired("seen then ({held} then old_gps)") == "seen then ({held} then car_to_road[t])"
  expect repaired("seen then ({held} then old_sway then gps)") == "seen then ({held} then gps)"
  start = "let x: transform camera -> road at t = "
  expect repaired_line("{start}{held} then old_gps") == "{start}{held} then car_to_road[t]"
}

test "a held transform whose motions cancel is never given up" {
  held = any_held_motion()
  expect repaired_line("let x: point in car = bumper then {held}")
    == "let x: point in car = bumper then inverse(camera_mount) then {held}"
  start = "let x: point in car at t = hit then calib then "
  expect repaired_line("{start}({held} then old_sway)")
    == "{start}inverse(camera_mount) then ({held})"

  // No fixed link leads from the mast to the camera.
  expect repaired_line("let x: transform mast -> road = {held}") == "no repair"
  expect repaired_line("let x: transform mast -> road = survey then inverse({held} then gps)")
    == "no repair"
}
