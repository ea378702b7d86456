// Examples of two poses from different steps that a repair joins with `motion`, or doesn't.
import server/scenarios
import ../main { problems, report_on }
import ../rig { help_for, repaired, repaired_line }

test "poses at two steps are joined by `motion`" with scenarios {
  code = """
    let a = old_gps then inverse(gps)
    let b = calib then old_gps then inverse(gps) then inverse(calib)
    let c: transform car at t-1 -> truck at t = old_gps then inverse(truck_to_road[t])
    """
  expect report_on(code) == problems([
    "a.geo:1:22: error: time steps don't match: a transform car -> road at t-1 is followed by a transform road -> car at t",
    "  | let a = old_gps then inverse(gps)",
    "  |                      ^^^^^^^^^^^^",
    "  help: these transforms lead from t-1 to t, so join them with `motion`",
    "  assumes: what goes through them stands still in road between t-1 and t",
    "  repaired: let a = motion(old_gps, gps)",
    "",
    "a.geo:2:33: error: time steps don't match: a transform lidar -> road at t-1 is followed by a transform road -> car at t",
    "  | let b = calib then old_gps then inverse(gps) then inverse(calib)",
    "  |                                 ^^^^^^^^^^^^",
    "  help: these transforms lead from t-1 to t, so join them with `motion`",
    "  assumes: what goes through them stands still in road between t-1 and t",
    "  repaired: let b = motion(calib then old_gps, gps) then inverse(calib)",
    "",
    "a.geo:3:58: error: time steps don't match: a transform car -> road at t-1 is followed by a transform road -> truck at t",
    "  | let c: transform car at t-1 -> truck at t = old_gps then inverse(truck_to_road[t])",
    "  |                                                          ^^^^^^^^^^^^^^^^^^^^^^^^^",
    "  help: these transforms lead from t-1 to t, so join them with `motion`",
    "  assumes: what goes through them stands still in road between t-1 and t",
    "  repaired: let c: transform car at t-1 -> truck at t = motion(old_gps, truck_to_road[t])",
    "",
    "Found 3 problems.",
  ])
}

const stands_still = "# what goes through them stands still in road between t-1 and t"

test "poses are joined if what goes through them has the first one's step, or none" {
  start =
    each("old_hit then calib then", "bumper then", "hit then calib then inverse", "old_wheel then")
  expect repaired("{start} (old_gps then inverse(gps))")
    .ends_with("(motion(old_gps, gps)) {stands_still}")
  expect repaired("(hit then calib) - (bumper then (old_gps then inverse(gps)))")
    == "(hit then calib) - (bumper then (motion(old_gps, gps))) {stands_still}"
  expect repaired("old_gps then (inverse(gps) then inverse(calib))")
    == "motion(old_gps, inverse((inverse(gps) then inverse(calib)))) {stands_still}"
}

test "a declared motion's steps count backward inside `inverse`" {
  start = "let x: transform truck at t -> car at t-1 = "
  expect repaired_line("{start}inverse(old_gps then inverse(truck_gps))")
    == "{start}inverse(motion(old_gps, truck_gps)) {stands_still}"
}

test "other poses that clash aren't joined" {
  line = each(
    "let x = old_gps then inverse(truck_gps)",
    "let x = old_gps then gps",
    "let x = old_gap then (truck_gps then inverse(gps))",
    "let x = inverse(old_gps) then old_gps then (inverse(gps) then gps)",
    "let x = old_gps then inverse(survey) then inverse(gps)",
    "let x = hit then calib then (old_gps then inverse(gps))",
    "let x = bumper then (wheel then (old_gps then inverse(gps)))",
    "let x = old_hit then calib then inverse(old_gps then inverse(gps))",
    "let x: transform car -> car at t = old_gps then inverse(gps)",
    "let x: transform lidar -> car = calib then old_gps then inverse(gps)",
    "let x: transform car at t-1 -> truck at u = old_gps then inverse(truck_gps)",
  )
  help = help_for(line)
  expect not help.is_empty() and not help.any(text => text.contains("motion"))
}
