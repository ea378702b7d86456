// Examples of rule 10 in NOTES.md, which says which of two clashing transforms is kept.
import server/scenarios
import ../main { problems, report_on }
import ../rig { help_for, repaired, repaired_line }

test "of two transforms that clash, the one at the declared step is kept" with scenarios {
  code = "let x: transform car -> truck at t = car_to_road[t-1] then inverse(truck_gps)"
  expect report_on(code) == problems([
    "a.geo:1:38: error: time steps don't match: a transform car -> road at t-1 is followed by a transform road -> truck at t",
    "  | let x: transform car -> truck at t = car_to_road[t-1] then inverse(truck_gps)",
    "  |                                      ^^^^^^^^^^^^^^^^",
    "  help: this transform is only valid at t-1, so replace it",
    "  chain: car -> road, by car_to_road[t]",
    "  repaired: let x: transform car -> truck at t = car_to_road[t] then inverse(truck_gps)",
    "",
    "Found 1 problem.",
  ])
}

test "of two transforms that clash, the one at my point's step is kept" with scenarios {
  code = "let x = hit then (calib then old_gps then inverse(truck_gps))"
  expect report_on(code) == problems([
    "a.geo:1:19: error: time steps don't match: a transform lidar -> road at t-1 is followed by a transform road -> truck at t",
    "  | let x = hit then (calib then old_gps then inverse(truck_gps))",
    "  |                   ^^^^^^^^^^^^^^^^^^",
    "  help: `old_gps` is only valid at t-1, so replace it",
    "  chain: car -> road, by car_to_road[t]",
    "  repaired: let x = hit then (calib then car_to_road[t] then inverse(truck_gps))",
    "",
    "Found 1 problem.",
  ])
}

test "the step of what goes through two transforms is needed, or else the declared one" {
  start = "let x: point in truck at t = "
  both = "(old_gps then inverse(truck_gps))"
  expect repaired_line("{start}bumper then {both}")
    == "{start}bumper then (car_to_road[t] then inverse(truck_gps))"
  expect repaired("hit then calib then inverse(truck_to_road[t-1] then inverse(gps))")
    == "hit then calib then inverse(truck_to_road[t] then inverse(gps))"

  // In these, no step is needed, or the second transform isn't at it.
  line = each(
    "{start}old_hit then calib then {both}",
    "let x = {both}",
    "let x: transform car -> truck at u = {both}",
    "let x: direction in car at t = forward * length(forward then {both})",
  )
  expect help_for(line).first() == "this transform is only valid at t, so replace it"
}

test "the second transform is kept when the first has frames to mend too" {
  gap = "let x: transform car -> truck at t = "
  expect repaired_line("{gap}old_gps then truck_gps")
    == "{gap}car_to_road[t] then inverse(truck_gps)"
  expect help_for("{gap}old_gps then truck_gps") == [
    "this transform is only valid at t-1, so replace it",
    "the next transform leads the opposite way, so it needs inverting",
  ]
  expect repaired_line("{gap}inverse(truck_to_road[t-1]) then gps")
    == "{gap}gps then inverse(truck_to_road[t])"

  pose = "let x: transform lidar -> road at t = "
  expect repaired_line("{pose}lidar_to_car then old_gps then gps") == "{pose}lidar_to_car then gps"
}

test "a stale first transform is left out if the second starts where it does" {
  start = "let x: transform car -> road at t = "
  line = "{start}{each("old_sway", "old_gps")} then gps"
  expect repaired_line(line) == "{start}gps"
  expect help_for(line) == ["this transform is only valid at t-1, so leave it out"]
}

test "an earlier operand's step doesn't cost me a measurement at the declared one" with scenarios {
  code = """
    let b: direction in road at t = old_post - (origin then (est then gps))
    """
  expect report_on(code) == problems([
    "a.geo:1:58: error: time steps don't match: a transform lidar -> car at t-1 is followed by a transform car -> road at t",
    "  | let b: direction in road at t = old_post - (origin then (est then gps))",
    "  |                                                          ^^^",
    "  help: this transform is only valid at t-1, so replace it",
    "  chain: lidar -> car, by lidar_to_car",
    "a.geo:1:33: error: time steps don't match: `-` has a point in road at t-1 and a point in road at t",
    "  | let b: direction in road at t = old_post - (origin then (est then gps))",
    "  |                                 ^^^^^^^^^^^^^^^^^^^^^^^^^^^^^^^^^^^^^^^",
    "  assumes: it stands still in road between t-1 and t",
    "  repaired: let b: direction in road at t = hold(old_post) - (origin then (lidar_to_car then gps))",
    "",
    "Found 2 problems.",
  ])
}

test "an earlier operand's step doesn't get to a needed measurement by way of a missing link" {
  start = "let x: direction in road at t = "
  post = "(bumper then old_gps)"
  rest = "inverse(calib) then fix"
  expect repaired_line("{start}{post} - (sign then {rest})")
    == "{start}hold({post}) - (sign then inverse(car_to_road[t]) then {rest}) # it stands still in road between t-1 and t"

  // With no measurement at stake, the earlier operand still comes before the declared step.
  expect repaired_line("{start}{post} - (bumper then car_to_road)").contains("car_to_road[t-1]")
}

test "a measurement at my point's step doesn't give way to a motion" {
  expect help_for("let x = hit then calib then (gps then drift)") == []
  expect help_for("let x = hit then calib then (car_to_road[t] then drift)")
    == ["this transform is only valid at t, so replace it"]
}

test "nor does it inside `inverse`, where it's written after the motion" {
  expect help_for("let x = hit then calib then inverse(inverse(drift) then inverse(gps))") == []
  expect repaired("hit then inverse(inverse(wheel) then old_gps then inverse(fix))") == "no repair"
}

test "of two transforms that clash, the one that's needed beyond a motion is kept" {
  (line, stale, fresh) = each(
    ("let x = old_hit then (icp then calib then (@ then inverse(truck_gps)))", "old_gps", "t"),
    (
      "let x: transform car at t-2 -> truck at t = old_wheel then wheel then (@ then inverse(truck_gps))",
      "old_gps",
      "t",
    ),
    (
      "let x: point in truck at t = sign then (inverse(@) then old_gap) then truck_wheel",
      "gps",
      "t-1",
    ),
    ("let x = hit then calib then inverse(inverse(@) then old_sway then wheel)", "gps", "t-1"),
  )
  expect repaired_line(line.replace("@", stale)) == line.replace("@", "car_to_road[{fresh}]")
}

test "a step is needed beyond motions that cancel, as beyond any other" {
  start = each("let x = bumper", "let x: point in car at t-1 = hit then calib")
  expect repaired_line("{start} then (wheel then inverse(wheel) then (gps then inverse(old_gps)))")
    .contains("(car_to_road[t-1] then inverse(old_gps))")
}

test "a stale transform that a point with no step goes through doesn't change the needed step" {
  line =
    "let x: point in truck at t = bumper then (@ then (inverse(@) then old_gap then truck_wheel))"
  expect repaired_line(line.replace("@", "car_to_road[u]")) == line.replace("@", "car_to_road[t-1]")
}

test "with no step declared, such a point needs the one that it has picked up" {
  line = "bumper then (old_gps then (inverse(@) then old_gap then inverse(truck_wheel)))"
  expect repaired(line.replace("@", "car_to_road[u]"))
    == "bumper then (old_gps then (inverse(car_to_road[t-1]) then old_gap then truck_wheel))"
}

test "a declared motion's first step is needed before its motions, inside any `inverse`" {
  start = "let x: transform truck at t-1 -> car at t-2 = "
  line = "{start}inverse(old_wheel then wheel then inverse((@ then inverse(old_gps)) then wheel))"
  expect repaired_line(line.replace("@", "truck_gps")) == line.replace("@", "truck_to_road[t-1]")
}

test "a point keeps a step that it picks up outside parentheses, and with none it follows the declared one"
    with scenarios {
  code = """
    let a: point in road at t = origin then est then gps
    let b: point in road at t = origin then (icp then est then gps)
    let c = origin then (icp then est then gps)
    """
  expect report_on(code) == problems([
    "a.geo:1:50: error: time steps don't match: a point in car at t-1 is followed by a transform car -> road at t",
    "  | let a: point in road at t = origin then est then gps",
    "  |                                                  ^^^",
    "  help: this transform is only valid at t, so replace it",
    "  chain: car -> road, by car_to_road[t-1]",
    "  assumes: it stands still in road between t-1 and t",
    "  repaired: let a: point in road at t = hold(origin then est then car_to_road[t-1])",
    "",
    "a.geo:2:51: error: time steps don't match: a transform lidar at t-1 -> lidar at t is followed by a transform lidar -> car at t-1",
    "  | let b: point in road at t = origin then (icp then est then gps)",
    "  |                                                   ^^^",
    "  help: this transform is only valid at t-1, so replace it",
    "  chain: lidar -> car, by lidar_to_car",
    "  repaired: let b: point in road at t = origin then (icp then lidar_to_car then gps)",
    "",
    "a.geo:3:22: error: time steps don't match: a transform lidar at t-1 -> lidar at t is followed by a transform lidar -> car at t-1",
    "  | let c = origin then (icp then est then gps)",
    "  |                      ^^^",
    "  help: this transform leads the opposite way, so it needs inverting",
    "a.geo:3:40: error: time steps don't match: a transform lidar at t -> car at t-1 is followed by a transform car -> road at t",
    "  | let c = origin then (icp then est then gps)",
    "  |                                        ^^^",
    "  help: this transform is only valid at t, so replace it",
    "  chain: car -> road, by car_to_road[t-1]",
    "  repaired: let c = origin then (inverse(icp) then est then car_to_road[t-1])",
    "",
    "Found 4 problems.",
  ])
}
