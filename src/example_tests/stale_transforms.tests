// Examples of a transform from the wrong step, and of which of its parts are replaced.
import server/scenarios
import ../main { problems, report_on }
import ../rig { checker_for_rig, help_for, repaired, repaired_line }

test "a moving link is taken at the step of what goes through it" {
  expect repaired("old_hit then lidar_to_car then car_to_road[t]")
    == "old_hit then lidar_to_car then car_to_road[t-1]"
  expect repaired("old_hit then car_to_road") == "old_hit then lidar_to_car then car_to_road[t-1]"
  expect repaired("old_hit then fix") == "old_hit then lidar_to_car then car_to_road[t-1]"
  expect repaired("hit then fix then inverse(truck_to_road[u])")
    == "hit then fix then inverse(truck_to_road[t])"
  expect repaired("fix then truck_to_road[u]") == "fix then inverse(truck_to_road[t])"
  expect repaired_line("let x: point in road at t = hold(old_hit then fix)")
    == "let x: point in road at t = hold(old_hit then lidar_to_car then car_to_road[t-1])"
  expect repaired("car_to_road") == "car_to_road[t] # step t is the one that's meant"
}

test "I'm only told to replace a transform if something else takes its place" {
  old_place = "old_hit then lidar_to_car then car_to_road[t-1]"
  expect help_for("let x: point in road at {each("t-1", "t")} = {old_place} then fix")
    == ["it's already in road, so leave this transform out"]
  expect help_for("let x = {old_place} then inverse(car_to_road[t])") == []
}

test "a stale pose doesn't take my calibration with it" with scenarios {
  code = """
    let x = hit then (calib then old_gps)
    let y = cone then inverse(calib then old_gps)
    """
  expect report_on(code) == problems([
    "a.geo:1:18: error: time steps don't match: a point in lidar at t is followed by a transform lidar -> road at t-1",
    "  | let x = hit then (calib then old_gps)",
    "  |                  ^^^^^^^^^^^^^^^^^^^^",
    "  help: `old_gps` is only valid at t-1, so replace it",
    "  chain: car -> road, by car_to_road[t]",
    "  repaired: let x = hit then (calib then car_to_road[t])",
    "",
    "a.geo:2:19: error: time steps don't match: a point in road at t is followed by a transform road -> lidar at t-1",
    "  | let y = cone then inverse(calib then old_gps)",
    "  |                   ^^^^^^^^^^^^^^^^^^^^^^^^^^^",
    "  help: `old_gps` is only valid at t-1, so replace it",
    "  chain: car -> road, by car_to_road[t]",
    "  repaired: let y = cone then inverse(calib then car_to_road[t])",
    "",
    "Found 2 problems.",
  ])
}

test "my calibration is kept in a transform that's declared at another step" with scenarios {
  code = "let x: transform lidar -> road at t = calib then old_gps"
  expect report_on(code) == problems([
    "a.geo:1:39: error: expected a transform lidar -> road at t, but this is a transform lidar -> road at t-1",
    "  | let x: transform lidar -> road at t = calib then old_gps",
    "  |                                       ^^^^^^^^^^^^^^^^^^",
    "  help: `old_gps` is only valid at t-1, so replace it",
    "  chain: car -> road, by car_to_road[t]",
    "  repaired: let x: transform lidar -> road at t = calib then car_to_road[t]",
    "",
    "Found 1 problem.",
  ])
}

test "each stale part gets a note, if there's a measured one to keep" with scenarios {
  code = """
    let x = hit then (calib then old_gps then inverse(truck_to_road[t-1]))
    let y = hit then (lidar_to_car then car_to_road[t-1])
    """
  expect report_on(code) == problems([
    "a.geo:1:18: error: time steps don't match: a point in lidar at t is followed by a transform lidar -> truck at t-1",
    "  | let x = hit then (calib then old_gps then inverse(truck_to_road[t-1]))",
    "  |                  ^^^^^^^^^^^^^^^^^^^^^^^^^^^^^^^^^^^^^^^^^^^^^^^^^^^^^",
    "  help: `old_gps` is only valid at t-1, so replace it",
    "  chain: car -> road, by car_to_road[t]",
    "  help: `truck_to_road[t-1]` is only valid at t-1, so replace it",
    "  chain: truck -> road, by truck_to_road[t]",
    "  repaired: let x = hit then (calib then car_to_road[t] then inverse(truck_to_road[t]))",
    "",
    "a.geo:2:18: error: time steps don't match: a point in lidar at t is followed by a transform lidar -> road at t-1",
    "  | let y = hit then (lidar_to_car then car_to_road[t-1])",
    "  |                  ^^^^^^^^^^^^^^^^^^^^^^^^^^^^^^^^^^^^",
    "  help: this transform is only valid at t-1, so replace it",
    "  chain: lidar -> car -> road, by lidar_to_car then car_to_road[t]",
    "  repaired: let y = hit then lidar_to_car then car_to_road[t]",
    "",
    "Found 2 problems.",
  ])
}

test "stale parts are replaced where they stand" {
  expect repaired("seen then inverse(calib then inverse((old_aim)))")
    == "seen then inverse(calib then inverse((camera_mount)))"
  expect repaired("hit then (calib then old_gap)")
    == "hit then (calib then car_to_road[t] then inverse(truck_to_road[t]))"
  expect repaired("truck_gps then inverse(calib then old_gps)")
    == "truck_gps then inverse(calib then car_to_road[t])"
}

test "a stale part that ends where it starts is left out" {
  code = "hit then (calib then inverse(old_sway))"
  expect repaired(code) == "hit then (calib)"
  expect help_for("let x = {code}") == ["`old_sway` is only valid at t-1, so leave it out"]
}

test "a link that an earlier repair put in is a part too" {
  expect help_for("let x = hit then (calib then survey then inverse(old_gps))") == [
    "`car_to_road[t-1]` is only valid at t-1, so replace it",
    "`old_gps` is only valid at t-1, so replace it",
  ]
}

test "a name that a `let` gave is one part" {
  var checker = checker_for_rig()
  _ = checker.check_line("let both = calib then old_gps")
  expect checker.check_line("let x = hit then both").repaired
    == "let x = hit then lidar_to_car then car_to_road[t]"
}

test "usable parts are kept when the repair adds a `hold`" {
  start = "let x: point in road at t = "
  expect repaired_line("{start}old_hit then (calib then gps)")
    == "{start}hold(old_hit then (calib then car_to_road[t-1])) # it stands still in road between t-1 and t"
}

test "usable parts are kept when there are frames to mend too" {
  stale = "calib then old_gps"
  fresh = "calib then car_to_road[t]"
  expect repaired("seen then ({stale})")
    == "seen then camera_mount then inverse(lidar_to_car) then ({fresh})"
  expect repaired("(hit then fix) - sign then ({stale})")
    == "((hit then fix) - sign) then inverse(({fresh}))"
  expect repaired("inverse(truck_gps) then ({stale})") == "({fresh}) then inverse(truck_gps)"
  expect repaired_line("let x: transform road -> lidar at t = {stale}")
    == "let x: transform road -> lidar at t = inverse({fresh})"
  expect repaired_line("let x: transform lidar -> mast at t = {stale}")
    == "let x: transform lidar -> mast at t = {fresh} then inverse(mast_to_road)"
}

test "where no step is declared, only the parts that would bring one go" {
  start = "let x: transform lidar -> camera = calib then "
  rest = each("inverse(old_aim)", "gps", "gps then inverse(camera_mount then gps)")
  expect repaired_line("{start}{rest}") == "{start}inverse(camera_mount)"
  expect repaired_line(
    "let x: transform car -> camera = inverse(camera_mount then gps then inverse(fix) then calib)"
  )
    == "let x: transform car -> camera = inverse(camera_mount then inverse(lidar_to_car) then calib)"
  expect help_for("{start}gps then inverse(survey)") == [
    "`gps` is only valid at t, so leave it out",
    "`survey` is on the other side of a moving link, so leave it out",
  ]
}

test "a `motion` at one step is an ordinary transform, so its stale parts are replaced" {
  expect repaired("hit then calib then motion(old_gps, truck_to_road[t-1])")
    == "hit then calib then car_to_road[t] then inverse(truck_to_road[t])"
  expect repaired("hit then motion(calib then old_gps, truck_to_road[t-1])")
    == "hit then motion(calib then car_to_road[t], truck_to_road[t])"

  start = "let x: transform lidar -> camera = "
  line = "{start}motion(calib then gps, camera_mount then gps)"
  expect repaired_line(line) == "{start}calib then inverse(camera_mount)"
  expect help_for(line).last()
    == "that leaves `motion` without its two steps, so use `then` and `inverse`"
}

test "a stale transform is replaced on either side of a motion, and its usable parts are kept" {
  expect repaired("calib then car_to_road[u] then drift")
    == "calib then car_to_road[t-2] then drift"
  expect repaired("icp then (calib then car_to_road[u])") == "icp then (calib then car_to_road[t])"
  expect repaired("inverse(fix) then old_wheel") == "inverse(car_to_road[t-2]) then old_wheel"
  expect repaired("gps then old_wheel") == "old_wheel"
  expect repaired("old_wheel then (inverse(wheel) then wheel then gps)") == "no repair"
}
